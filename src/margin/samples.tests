// Values that the tests share.
import time { Date }

// A day in January 2027. The 4th is a Monday.
pub fn january(day: Int) -> Date { Date.of(2027, 1, day) else panic("January has 31 days") }
