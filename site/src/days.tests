// Day 10 is Sunday, January 11, 1970.
expect [9, 10, 11, 12].map(day => label(day, 10))
  == ["yesterday", "today", "tomorrow", "Tue Jan 13"]

expect label(377, 10) == "Jan 13, 1971"

test "a day is read as a holder would say it" {
  expect read(each("today", "Tonight", "sun"), 10) == 10
  expect read(each("tomorrow", " Monday ", "Jan 12", "12 january", "Mon Jan 12"), 10) == 11
  expect read("sat", 10) == 16
  expect read(each("", "soon", "Feb 30", "Tue Jan 12"), 10) is none
}

test "a day with no year may lie across New Year" {
  expect read("Dec 28", 10) == -4
  expect read("Jan 3", 360) == 367
}

fn on(text: Str) -> Day { time.Date.parse(text)?.day_number() else panic("not a date") }

test "a date with no year is the next one, unless it fell in the past 30 days" {
  today = on("2027-03-01")
  expect read(each("Sep 15", "15 September", "Wednesday, Sep 15"), today) == on("2027-09-15")
  expect read(each("Sept. 5", "Sep  05", "5th Sep"), today) == on("2027-09-05")
  expect read("Mar 1", today) == today
  expect read("Jan 30", today) == on("2027-01-30")
  expect read("Jan 29", today) == on("2028-01-29")
  expect read("Feb 29", today) == on("2028-02-29")
  expect read("Feb 29", on("2026-03-01")) is none
}

test "a weekday that doesn't match its date never picks another year" {
  expect read(each("Tue Sep 15", "Thu Mar 9", "Mon Feb 28"), on("2027-03-01")) is none
}

test "a day is shown with its year, or else in words that read back as that day" {
  today = on(each("2027-03-01", "2027-12-31", "2028-02-29"))
  for day in today - 370..today + 370 {
    shown = label(day, today)
    expect shown.ends_with(", {date(day).year}") or read(shown, today) == day
  }
}

type DaysAway = Int where -30 <= it < 335
type NameLength = Int where 3 <= it <= 9

test "a date in words means the same day in every spelling, and a wrong weekday is refused" (
  away: DaysAway,
  length: NameLength,
) {
  today = on("2027-03-01")
  day = today + away
  gap = each(" ", "", "-", "/", ". ", ", ", "\u{a0}")
  (month, number) = (format("%B", day).first_bytes(length), date(day).day)
  (weekday, wrong) =
    (format("%A", day).first_bytes(length), format("%A", day - 1).first_bytes(length))
  for text in ["{month}{gap}{number}", "{number}{gap}{month}", "the {number}th of {month}"] {
    for said in ["{text}", "{weekday} {text}", "{text}, {weekday}", "{text} ({weekday})"] {
      expect read(said, today) == day
    }

    for said in ["{wrong} {text}", "{text}, {wrong}"] { expect read(said, today) is none }
  }
}
