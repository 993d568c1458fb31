// The rules count in whole days. A night has the number of the day on which it begins, so a stay
// from day 10 until day 12 takes nights 10 and 11.
import time
import unicode
import zone

const a_month = 30
const half_a_year = 182
const a_year = 365

const weekday_patterns: [Str] = ["%a"]
const date_patterns: [Str] = ["%b %-d", "%-d %b"]

// These may be cut short anywhere after their third letter, as in Tues or Sept.
const long_names: [Str] = [
  "monday", "tuesday", "wednesday", "thursday", "friday", "saturday", "sunday", "january",
  "february", "march", "april", "june", "july", "august", "september", "october", "november",
  "december",
]

// Anyone who stays for over a year isn't a visitor.
pub const max_nights = 365

pub type Day = time.DayNumber

// A stay is at least one night long. `until` is the day on which the boat leaves.
pub data Stay { from: Day, until: Day } where from < until

pub fn Stay.nights(self) -> Int { @until - @from }

pub fn date(day: Day) -> time.Date { time.Date.from_day_number(day) }

// A day that's over half a year off shows its year, so that a mistyped one stands out. So does one
// that's over a month past, or it would be taken for next year's.
pub fn label(day: Day, today: Day) -> Text {
  match day - today {
    -1 => "yesterday"
    0 => "today"
    1 => "tomorrow"
    gap if -a_month <= gap <= half_a_year => format("%a %b %-d", day)
    else => format("%b %-d, %Y", day)
  }
}

pub fn format(pattern: Str, day: Day) -> Text { zone.format(pattern, date(day).start_of_day()) }

pub fn initial(day: Day) -> Text { format("%a", day).first_bytes(1) }

// Reads a day that's given without a year. A weekday is the next one, counting today. So is a date
// such as Mar 4, unless it fell in the past month: a holder who came home last week isn't away for
// another year.
pub fn read(typed: Str, today: Day) -> Day? {
  text = plain_words(typed).join(" ")
  if text == "yesterday" { return today - 1 }
  if text is "today" | "tonight" { return today }
  if text == "tomorrow" { return today + 1 }
  if next_weekday(text, today) is some(day) { return day }

  (weekday, rest) = cut_weekday(text)
  for day in today - a_month..=today + a_year {
    if not is_written(day, rest, date_patterns) { continue }
    if weekday is some(name) and not is_written(day, name, weekday_patterns) { return none }
    return day
  }

  none
}

pub fn count_numbers(text: Str) -> Int {
  unicode.split_where(text, c => not c.is_digit()).count(digits => not digits.is_empty())
}

// Parts "Thu, Mar 4" into its weekday, if it has one, and the rest.
fn cut_weekday(text: Str) -> (Text?, Text) {
  var words = plain_words(text)
  at = words.find_where(word => next_weekday(word, 0) is not none) else return (none, text)
  weekday = words.remove(at)
  (weekday, words.join(" "))
}

// Turns "Sept. 05th," or "Sep5" into "sep" and "5".
fn plain_words(text: Str) -> List<Text> {
  lowered = text.lower_ascii()
  var words = List<Text>()
  for piece in unicode.split_where(
    lowered,
    c => c.is_space() or c is ',' | '.' | '-' | '/' | '(' | ')',
  ) {
    (before, rest) = unicode.split_prefix_where(piece, c => not c.is_digit())
    (digits, after) = unicode.split_prefix_where(rest, c => c.is_digit())
    words.push(before)
    words.push(digits)
    if after is not "st" | "nd" | "rd" | "th" { words.push(after) }
  }

  words.filter(word => word is not "" | "the" | "of").map(plain_word)
}

fn plain_word(word: Str) -> Text {
  if word.parse_digits(10) is some(number) { return "{number}" }
  if long_names.any(name => name.starts_with(word)) { word.first_bytes(3) } else { word }
}

fn next_weekday(name: Str, from: Day) -> Day? {
  for day in from..from + 7 {
    if is_written(day, name, weekday_patterns) { return day }
  }

  none
}

fn is_written(day: Day, text: Str, patterns: [Str]) -> Bool {
  patterns.any(pattern => format(pattern, day).equals_no_case_ascii(text))
}
