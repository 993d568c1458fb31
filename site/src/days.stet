// The rules count in whole days. A night has the number of the day on which it begins, so a stay
// from day 10 until day 12 takes nights 10 and 11.
import time
import zone

const half_a_year = 182

pub type Day = time.DayNumber

// A stay is at least one night long. `until` is the day on which the boat leaves.
pub data Stay { from: Day, until: Day } where from < until

pub fn Stay.nights(self) -> Int { @until - @from }

pub fn date(day: Day) -> time.Date { time.Date.from_day_number(day) }

// A day that's over half a year off shows its year, so that a mistyped one stands out.
pub fn label(day: Day, today: Day) -> Text {
  match day - today {
    -1 => "yesterday"
    0 => "today"
    1 => "tomorrow"
    gap if gap.abs() <= half_a_year => format("%a %b %-d", day)
    else => format("%b %-d, %Y", day)
  }
}

pub fn format(pattern: Str, day: Day) -> Text { zone.format(pattern, date(day).start_of_day()) }

pub fn initial(day: Day) -> Text { format("%a", day).first_bytes(1) }

// Reads a day that's given without a year. A weekday is the next one, counting today, and a date
// such as Mar 4 is the nearest one.
pub fn read(typed: Str, today: Day) -> Day? {
  text = typed.trim().lower_ascii()
  if text is "today" | "tonight" { return today }
  if text == "tomorrow" { return today + 1 }

  for day in today..today + 7 {
    if is_written(day, text, ["%a", "%A"]) { return day }
  }

  for day in today - half_a_year..=today + half_a_year {
    if is_written(day, text, ["%b %-d", "%B %-d", "%-d %b", "%-d %B", "%a %b %-d"]) { return day }
  }

  none
}

fn is_written(day: Day, text: Str, patterns: [Str]) -> Bool {
  patterns.any(pattern => format(pattern, day).equals_no_case_ascii(text))
}
