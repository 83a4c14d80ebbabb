{"date":"2027-01-04","close":{"AUTO":1000,"BANK":500}}
{"date":"2027-01-05","client":"ann","action":{"deposit":400000}}
{"date":"2027-01-05","client":"ann","action":{"buy":{"symbol":"AUTO","shares":1000,"price":1000}}}
{"date":"2027-01-05","close":{"AUTO":750,"BANK":500}}
{"date":"2027-01-06","close":{"AUTO":700,"BANK":500}}
{"date":"2027-01-07","client":"ann","action":{"pledge":{"symbol":"BANK","shares":100}}}
{"date":"2027-01-07","close":{"AUTO":700,"BANK":500}}
{"date":"2027-01-08","client":"ann","action":{"deposit":50000}}
{"date":"2027-01-08","close":{"AUTO":900,"BANK":512.5}}
