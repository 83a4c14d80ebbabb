2027-01-05 ann: call 1 opened for 75,000 yen, due 2027-01-07
2027-01-06 ann: call 2 opened for 35,000 yen, due 2027-01-08
2027-01-07 ann: pledge 100 x BANK: 40,000 yen to call 1 (35,000 yen left)
2027-01-08 ann: deposit 50,000 yen: 35,000 yen to call 1 (met), 15,000 yen to call 2 (20,000 yen left)

Accounts on 2027-01-08
ann: not restricted
  collateral 391,000 yen, positions 900,000 yen
  recent late calls: 1
  call 2 of 2027-01-06: 20,000 yen left of 35,000 yen, due 2027-01-08
    forced selling may begin 2027-01-12
    to meet it, do one of these:
      deposit 20,000 yen
      pledge 49 x BANK
      sell 75 x AUTO at 900
      sell pledged 100 x BANK at 512.5 and deposit 9,750 yen
