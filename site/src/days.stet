// The rules count in whole days. A night has the number of the day on which it begins, so a stay
// from day 10 until day 12 takes nights 10 and 11.
import time
import zone

const a_month = 30
const half_a_year = 182
const a_year = 365

const weekday_patterns: [Str] = ["%a", "%A"]
const date_patterns: [Str] = ["%b %-d", "%B %-d", "%-d %b", "%-d %B"]

// Anyone who stays for over a year isn't a visitor.
pub const max_nights = 365

pub type Day = time.DayNumber

// A stay is at least one night long. `until` is the day on which the boat leaves.
pub data Stay { from: Day, until: Day } where from < until

pub fn Stay.nights(self) -> Int { @until - @from }

pub fn date(day: Day) -> time.Date { time.Date.from_day_number(day) }

// A day that's over half a year off shows its year, so that a mistyped one stands out. So does one
// that's over a month past, or it would be taken for next year's.
pub fn label(day: Day, today: Day) -> Text {
  match day - today {
    -1 => "yesterday"
    0 => "today"
    1 => "tomorrow"
    gap if -a_month <= gap <= half_a_year => format("%a %b %-d", day)
    else => format("%b %-d, %Y", day)
  }
}

pub fn format(pattern: Str, day: Day) -> Text { zone.format(pattern, date(day).start_of_day()) }

pub fn initial(day: Day) -> Text { format("%a", day).first_bytes(1) }

// Reads a day that's given without a year. A weekday is the next one, counting today. So is a date
// such as Mar 4, unless it fell in the past month: a holder who came home last week isn't away for
// another year.
pub fn read(typed: Str, today: Day) -> Day? {
  text = plain_words(typed).join(" ")
  if text == "yesterday" { return today - 1 }
  if text is "today" | "tonight" { return today }
  if text == "tomorrow" { return today + 1 }
  if next_weekday(text, today) is some(day) { return day }

  (weekday, rest) = cut_weekday(text)
  for day in today - a_month..=today + a_year {
    if not is_written(day, rest, date_patterns) { continue }
    if weekday is some(name) and not is_written(day, name, weekday_patterns) { return none }
    return day
  }

  none
}

// Parts "Thu, Mar 4" into its weekday, if it has one, and the rest.
pub fn cut_weekday(text: Str) -> (Text?, Text) {
  words = plain_words(text)
  if words.first() is some(first) and next_weekday(first, 0) is not none {
    return (first, words[1..].join(" "))
  }

  (none, text)
}

// Turns "Sept. 05th," into "sep" and "5".
fn plain_words(text: Str) -> List<Text> {
  spaced = text.lower_ascii().replace(",", " ").replace(".", " ")
  spaced.split(' ').list().filter(word => not word.is_empty()).map(plain_word)
}

fn plain_word(word: Str) -> Text {
  for ending in ["", "st", "nd", "rd", "th"] {
    if word.strip_suffix(ending)?.parse_digits(10) is some(number) { return "{number}" }
  }

  if word == "sept" { "sep" } else { word }
}

fn next_weekday(name: Str, from: Day) -> Day? {
  for day in from..from + 7 {
    if is_written(day, name, weekday_patterns) { return day }
  }

  none
}

fn is_written(day: Day, text: Str, patterns: [Str]) -> Bool {
  patterns.any(pattern => format(pattern, day).equals_no_case_ascii(text))
}
