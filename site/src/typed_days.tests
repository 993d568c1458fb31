import ./days { date, format, label }

// Day 10 is Sunday, January 11, 1970.
test "a day is read as a holder would say it" {
  expect read(each("today", "Tonight", "sun"), 10) == 10
  expect read(each("tomorrow", " Monday ", "Jan 12", "12 january", "Mon Jan 12"), 10) == 11
  expect read("sat", 10) == 16
  expect read(each("", "soon", "Feb 30", "Tue Jan 12"), 10) is none
}

test "a day with no year may lie across New Year" {
  expect read("Dec 28", 10) == -4
  expect read("Jan 3", 360) == 367
}

fn on(text: Str) -> Day { time.Date.parse(text)?.day_number() else panic("not a date") }

test "a date with no year is the next one, unless it fell in the past 30 days" {
  today = on("2027-03-01")
  expect read(each("Sep 15", "15 September", "Wednesday, Sep 15"), today) == on("2027-09-15")
  expect read(each("Sept. 5", "Sep  05", "5th Sep"), today) == on("2027-09-05")
  expect read("Mar 1", today) == today
  expect read("Jan 30", today) == on("2027-01-30")
  expect read("Jan 29", today) == on("2028-01-29")
  expect read("Feb 29", today) == on("2028-02-29")
  expect read("Feb 29", on("2026-03-01")) is none
}

test "a weekday that doesn't match its date never picks another year" {
  expect read(each("Tue Sep 15", "Thu Mar 9", "Mon Feb 28"), on("2027-03-01")) is none
}

test "a day is shown with its year, or else in words that read back as that day" {
  today = on(each("2027-03-01", "2027-12-31", "2028-02-29"))
  for day in today - 370..today + 370 {
    shown = label(day, today)
    expect shown.ends_with(", {date(day).year}") or read(shown, today) == day
  }
}

type DaysAway = Int where -30 <= it < 335
type NameLength = Int where 3 <= it <= 9

test "a date in words means the same day in every spelling, and a wrong weekday is refused" (
  away: DaysAway,
  length: NameLength,
) {
  today = on("2027-03-01")
  day = today + away
  gap = each(" ", "", "-", "/", ". ", ", ", "\u{a0}")
  (month, number) = (format("%B", day).first_bytes(length), date(day).day)
  (weekday, wrong) =
    (format("%A", day).first_bytes(length), format("%A", day - 1).first_bytes(length))
  for text in ["{month}{gap}{number}", "{number}{gap}{month}", "the {number}th of {month}"] {
    for said in ["{text}", "{weekday} {text}", "{text}, {weekday}", "{text} ({weekday})"] {
      expect read(said, today) == day
    }

    for said in ["{wrong} {text}", "{text}, {wrong}"] { expect read(said, today) is none }
  }
}

test "a date in words is read with its year, which may have two digits" {
  today = on("2027-03-01")
  for text in [
    "4 Mar 2027", "Mar 4, 2027", "Thursday, the 4th of March 2027", "2027-Mar-04", "04Mar2027",
    "4-Mar-27", "Mar 4, '27", "4 Mar ’27",
  ] {
    expect read(text, today) == on("2027-03-04")
  }

  expect read("27 Mar 04", today) == on("2004-03-27")
  expect read("4 Mar 99", today) == on("1999-03-04")
  expect read("31 Dec 9999", today) == on("9999-12-31")
  for text in [
    "Tue Mar 4 2027", "Feb 29 2027", "March 2027", "Mar '27", "'27 Mar 04", "4 Mar 202",
  ] {
    expect read(text, today) is none
  }
}

test "a date in figures is read only in the form 2027-03-04" {
  today = on("2027-03-01")
  for text in ["2027-03-04", "\u{a0}2027-03-04 ", "Thu 2027-03-04", "2027-03-04 (Thu)"] {
    expect read(text, today) == on("2027-03-04")
  }

  for text in [
    "4", "4/3", "20/1", "Thu 4/3", "3/2027", "4.3.27", "04-03-2027", "27-03-04", "2027-3-4",
    "2027/03/04", "20270304", "2027-02-29", "Fri 2027-03-04", "after 2027-03-04",
    "2027-03-04 10:00",
  ] {
    expect read(text, today) is none
  }
}

test "any day reads back as the table shows it, and as it copies it" (day: Day) {
  today = on("2027-03-01")
  expect read(label(day, today), today) == day
  expect read("{date(day)}", today) == day
}

test "a pasted date needs its year just when it's over 182 days ahead" (away: DaysAway) {
  today = on(each("2027-03-01", "2027-12-31"))
  day = today + away
  for pattern in ["%b %-d, %Y", "%-d %B %Y", "%Y-%m-%d", "%-d-%b-%y"] {
    expect read_pasted(format(pattern, day), today) == day
  }

  for pattern in ["%b %-d", "%-d %B", "%a %b %-d", "%-d-%b"] {
    if away > 182 {
      expect read_pasted(format(pattern, day), today) fails Misreading.needs_year
    } else {
      expect read_pasted(format(pattern, day), today) == day
    }
  }

  for pattern in ["%-m/%-d/%Y", "%d.%m.%Y", "%Y/%m/%d", "%-d/%-m"] {
    expect read_pasted(format(pattern, day), today) fails Misreading.in_figures
  }
}

type DayOfMonth = Int where 1 <= it <= 28
type Month = Int where 1 <= it <= 12
type TwoDigits = Int where 0 <= it <= 99

const gaps: [Str] = [" ", "-", "/", ", ", ".", " - ", "\u{a0}"]

fn month_name(month: Month) -> Text { format("%B", on("2027-{month.zero_pad(2)}-01")) }

test "two days of a month are never a day and a year" (
  first: DayOfMonth,
  second: DayOfMonth,
  month: Month,
) {
  today = on("2027-03-01")
  name = month_name(month)
  for gap in gaps + ["–", " or ", " to ", "&"] {
    for pair in [
      "{first}{gap}{second}",
      "{first.zero_pad(2)}{gap}{second.zero_pad(2)}",
      "{first}th{gap}{second}th",
    ] {
      for text in ["{pair} {name}", "{name} {pair}", "the {pair} of {name}", "{pair} {name} '27"] {
        expect read(text, today) is none
      }
    }

    expect read("{first}th {name}{gap}{second}th", today) is none
  }
}

test "a two-digit year counts after the day and then the month, or after an apostrophe" (
  day: DayOfMonth,
  month: Month,
  year: TwoDigits,
) {
  today = on("2027-03-01")
  (name, short) = (month_name(month), year.zero_pad(2))
  full = if year <= 47 { 2000 + year } else { 1900 + year }
  meant = on("{full}-{month.zero_pad(2)}-{day.zero_pad(2)}")
  gap = gaps[each(0..gaps.size)]
  for text in [
    "{day}{gap}{name}{gap}{short}",
    "{name}{gap}{day}{gap}'{short}",
    "{day}{gap}{name}{gap}’{short}",
    "{name}{gap}{day}{gap}{full}",
    "{day}{gap}{full}{gap}{name}",
  ] {
    expect read(text, today) == meant and read_pasted(text, today) == meant
  }

  for text in ["{name}{gap}{day}{gap}{short}", "{day}{gap}{short}{gap}{name}"] {
    expect read(text, today) is none and why_unread(text).advice.starts_with("Give one day")
  }
}

test "a day is written without its year only if it reads back as the same day" {
  today = on("2027-03-01")
  expect ["2027-03-11", "2027-01-30", "2028-01-29"].map(it => write(on(it), today))
    == ["Mar 11", "Jan 30", "Jan 29"]
  for text in ["2027-01-29", "2028-01-30"] { expect write(on(text), today) == text }
}
