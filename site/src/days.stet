// The rules count in whole days. A night has the number of the day on which it begins, so a stay
// from day 10 until day 12 takes nights 10 and 11.
import time
import zone

pub type Day = time.DayNumber

// A stay is at least one night long. `until` is the day on which the boat leaves.
pub data Stay { from: Day, until: Day } where from < until

pub fn Stay.nights(self) -> Int { @until - @from }

pub fn date(day: Day) -> time.Date { time.Date.from_day_number(day) }

// A day that's over half a year off shows its year, so that a mistyped one stands out.
pub fn label(day: Day, today: Day) -> Text {
  match day - today {
    -1 => "yesterday"
    0 => "today"
    1 => "tomorrow"
    -180..=180 => format("%a %b %-d", day)
    else => format("%b %-d, %Y", day)
  }
}

pub fn format(pattern: Str, day: Day) -> Text { zone.format(pattern, date(day).start_of_day()) }

expect [9, 10, 11, 12].map(day => label(day, 10))
  == ["yesterday", "today", "tomorrow", "Tue Jan 13"]

expect label(377, 10) == "Jan 13, 1971"
