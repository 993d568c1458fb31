// Reads a day that was typed or pasted, and writes one for a field in which it can be retyped.
import time
import unicode
import ./days { Day, a_month, half_a_year }

const a_year = 365

// A year that's written with two digits is at most this far ahead, so 99 is 1999.
const short_years_ahead = 20

const weekday_patterns: [Str] = ["%a"]
const date_patterns: [Str] = ["%b %-d", "%-d %b"]

// These may be cut short anywhere after their third letter, as in Tues or Sept.
const long_names: [Str] = [
  "monday", "tuesday", "wednesday", "thursday", "friday", "saturday", "sunday", "january",
  "february", "march", "april", "june", "july", "august", "september", "october", "november",
  "december",
]

// Reads a day, in the same way whatever the browser's language. A weekday alone is the next one,
// counting today, and one that's given with a date has to match it.
pub fn read(typed: Str, today: Day) -> Day? {
  text = plain_words(typed).join(" ")
  if text == "yesterday" { return today - 1 }
  if text is "today" | "tonight" { return today }
  if text == "tomorrow" { return today + 1 }
  if next_weekday(text, today) is some(day) { return day }

  (weekday, rest) = cut_weekday(text)
  day = try match count_numbers(typed) {
    1 => read_without_year(rest, today)
    2 => read_with_year(rest, try find_year(typed, rest), today)
    3 if rest.size == 3 => read_figures(typed)
    else => none
  }

  if weekday is some(name) and not is_written(day, name, weekday_patterns) { return none }
  day
}

// Why a cell's text wasn't taken as a day.
pub table Misreading | advice: Str {
  in_figures         | "Write the month as a word, or the year first, as in Mar 4 or 2027-03-04."
  needs_year         | "Add the year. Without one, that date is over half a year ahead."
  two_days           | "Give one day, such as Mar 4. If you meant a year, write it as in Mar 4, 2027."
  unknown            | "Write a day such as tomorrow, Mar 4 or 2027-03-04, and check any weekday."
}

pub fn why_unread(text: Str) -> Misreading {
  is_blank = unicode.trim(text).is_empty()
  if not is_blank and plain_words(text).all(is_number) { return :in_figures }

  (_, rest) = cut_weekday(text)
  has_two_days =
    count_numbers(text) == 2 and not rest.all(is_number) and find_year(text, rest) is none
  if has_two_days { :two_days } else { :unknown }
}

// A pasted day is the one that it would be typed, and a blank is none. But the list that it came
// from may be stale, so a date that would fall far ahead has to give its year.
pub fn read_pasted(text: Str, today: Day) -> Day? {
  spec is_blank = unicode.trim(text).is_empty()
  claim if succeeds {
    result == if is_blank { none } else { read(text, today) }
  }

  claim if read(text, today) is some(typed) and typed <= today + 182 { succeeds }

  if unicode.trim(text).is_empty() { return none }

  day = read(text, today) else fail why_unread(text)
  has_year = count_numbers(text) > 1
  if not has_year and day - today > half_a_year { fail Misreading.needs_year }
  day
}

// Mar 11 is quicker to change than 2027-03-11, so the year is left off wherever that reads back.
pub fn write(day: Day, today: Day) -> Text {
  short = days.format("%b %-d", day)
  if read(short, today) == day { short } else { "{days.date(day)}" }
}

// A date such as Mar 4 is the next one, unless it fell in the past month: a holder who came home
// last week isn't away for another year.
fn read_without_year(words: [Text], today: Day) -> Day? {
  find_date(words, today - a_month, today + a_year)
}

// Finds which of a date's `words` is its year. A number that hasn't four digits may be a second
// day, as in 27/28 March, so it counts only after an apostrophe, or after the day and then the
// month.
fn find_year(typed: Str, words: [Text]) -> Size? {
  if words.find_where(word => word.size == 4 and is_number(word)) is some(at) { return at }

  at = try words.find_last_where(is_number)
  if at == 0 or ends_with_ordinal(typed) { return none }

  is_after_month = at == 2 and is_number(words[0]) and not is_number(words[1])
  if is_after_month or is_apostrophe(words[at - 1]) { at } else { none }
}

fn is_apostrophe(word: Str) -> Bool { word is "'" | "’" }

// Whether the last number is written as in 28th, which no year is.
fn ends_with_ordinal(typed: Str) -> Bool {
  after = unicode.split_where(typed, c => c.is_digit()).last() else return false
  (letters, _) = unicode.split_prefix_where(after.lower_ascii(), c => c is 'a'..='z')
  is_ordinal_ending(letters)
}

fn is_ordinal_ending(letters: Str) -> Bool { letters is "st" | "nd" | "rd" | "th" }

fn read_with_year(take words: List<Text>, at: Size, today: Day) -> Day? {
  year = try read_year(words.remove(at), today)
  if at > 0 and is_apostrophe(words[at - 1]) { words.remove(at - 1) }

  (first, last) = (try time.Date.of(year, 1, 1), try time.Date.of(year, 12, 31))
  find_date(words, first.day_number(), last.day_number())
}

fn read_year(digits: Str, today: Day) -> Int? {
  number = try digits.to_int()
  latest = days.date(today).year + short_years_ahead
  match digits.size {
    4 => number
    2 => latest - (latest - number).floor_mod(100)
    else => none
  }
}

// Only 2027-03-04 means the same day to everyone. The trim takes off any weekday.
fn read_figures(typed: Str) -> Day? {
  time.Date.parse(unicode.trim_where(typed, c => not c.is_digit()))?.day_number()
}

// `words` are a month and a day of it, in either order.
fn find_date(words: [Text], first: Day, last: Day) -> Day? {
  text = words.map(without_leading_zeros).join(" ")
  for day in first..=last {
    if is_written(day, text, date_patterns) { return day }
  }

  none
}

fn without_leading_zeros(word: Str) -> Text { "{word.parse_digits(10) else return word}" }

fn is_number(word: Str) -> Bool { word.parse_digits(10) is not none }

fn count_numbers(text: Str) -> Int {
  unicode.split_where(text, c => not c.is_digit()).count(digits => not digits.is_empty())
}

// Parts "Thu, Mar 4" into its weekday, if it has one, and the other words.
fn cut_weekday(text: Str) -> (Text?, List<Text>) {
  var words = plain_words(text)
  at = words.find_where(word => next_weekday(word, 0) is not none) else return (none, words)
  weekday = words.remove(at)
  (weekday, words)
}

// Turns "Sept. 5th," or "Sep5" into "sep" and "5".
fn plain_words(text: Str) -> List<Text> {
  lowered = text.lower_ascii()
  var words = List<Text>()
  for piece in unicode.split_where(
    lowered,
    c => c.is_space() or c is ',' | '.' | '-' | '/' | '(' | ')',
  ) {
    (before, rest) = unicode.split_prefix_where(piece, c => not c.is_digit())
    (digits, after) = unicode.split_prefix_where(rest, c => c.is_digit())
    words.push(before)
    words.push(digits)
    if not is_ordinal_ending(after) { words.push(after) }
  }

  words.filter(word => word is not "" | "the" | "of").map(plain_word)
}

fn plain_word(word: Str) -> Text {
  if long_names.any(name => name.starts_with(word)) { word.first_bytes(3) } else { word }
}

fn next_weekday(name: Str, from: Day) -> Day? {
  for day in from..from + 7 {
    if is_written(day, name, weekday_patterns) { return day }
  }

  none
}

fn is_written(day: Day, text: Str, patterns: [Str]) -> Bool {
  patterns.any(pattern => days.format(pattern, day).equals_no_case_ascii(text))
}
