// The rules count in whole days. A night has the number of the day on which it begins, so a stay
// from day 10 until day 12 takes nights 10 and 11.
import time

pub type Day = time.DayNumber

// A stay is at least one night long. `until` is the day on which the boat leaves.
pub data Stay { from: Day, until: Day } where from < until

pub fn Stay.nights(self) -> Int { @until - @from }
