// The rules count in whole days. A night has the number of the day on which it begins, so a stay
// from day 10 until day 12 takes nights 10 and 11.
import time
import zone

pub const a_month = 30
pub const half_a_year = 182

// Anyone who stays for over a year isn't a visitor.
pub const max_nights = 365

pub type Day = time.DayNumber

// A stay is at least one night long. `until` is the day on which the boat leaves.
pub data Stay { from: Day, until: Day } where from < until

pub fn Stay.nights(self) -> Int { @until - @from }

pub fn Stay.overlaps(self, other: Stay) -> Bool { @from < other.until and other.from < @until }

pub fn date(day: Day) -> time.Date { time.Date.from_day_number(day) }

// A day that's over half a year off shows its year, so that a mistyped one stands out. So does one
// that's over a month past, or it would be taken for next year's.
pub fn label(day: Day, today: Day) -> Text {
  match day - today {
    -1 => "yesterday"
    0 => "today"
    1 => "tomorrow"
    gap if -a_month <= gap <= half_a_year => format("%a %b %-d", day)
    else => format("%b %-d, %Y", day)
  }
}

pub fn format(pattern: Str, day: Day) -> Text { zone.format(pattern, date(day).start_of_day()) }

pub fn initial(day: Day) -> Text { format("%a", day).first_bytes(1) }
