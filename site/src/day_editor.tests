// Days that are typed or pasted on the page.
import test_tabs { css, role }
import time { Date }
import ./days
import ./helpers/opening { open_office }
import ./helpers/reading { berth_order, booked, cell, cell_text, has_announced, offered }
import ./helpers/typing {
  book_tern, edit_cell, leave_open, paste_at, set_dates, take_later_call, tern,
}

with test_tabs

const advice = "Write the month as a word, or the year first"

test "a date in figures is refused unless its year comes first, in every browser language" {
  set_time_limit(180s)
  tab = open_office(language: each("en-US", "en-GB", "de"))
  for attempt in [
    ("B2", "returns", "4/3"), ("B2", "returns", "4/3/2027"), ("B2", "returns", "1/20"),
    ("B3", "leaves", "3/4"),
  ] {
    (berth, field, text) = attempt
    before = cell_text(tab, berth, field)
    paste_at(tab, berth, field, text)
    expect cell_text(tab, berth, field) == before and has_announced(tab, advice)

    tab.reload()
    edit_cell(tab, berth, field, text)
    expect has_announced(tab, advice)
    tab.reload()
    expect cell_text(tab, berth, field) == before
  }

  for text in ["2027-03-04", "4 Mar 2027"] {
    edit_cell(tab, "B2", "returns", text)
    expect cell_text(tab, "B2", "returns") == "Thu Mar 4"
    tab.press("ctrl+z")
    expect cell_text(tab, "B2", "returns") == "Fri Mar 5"
    paste_at(tab, "B2", "returns", text)
    expect cell_text(tab, "B2", "returns") == "Thu Mar 4"
    tab.press("ctrl+z")
  }
}

test "a pasted day means what it would typed" {
  tab = open_office()
  for entry in [
    ("tomorrow", "tomorrow"), ("Saturday", "Sat Mar 6"), ("Aug 30", "Mon Aug 30"),
    ("Sep 15, 2027", "Sep 15, 2027"), ("Feb 27", "Sat Feb 27"),
  ] {
    paste_at(tab, "B2", "returns", entry.0)
    expect cell_text(tab, "B2", "returns") == entry.1
  }

  expect cell_text(tab, "B2", "status") == "Holder in"
}

test "a pasted date is refused if its weekday is wrong, or it's far ahead and has no year" {
  set_time_limit(120s)
  tab = open_office()
  for attempt in [
    ("Tue Sep 15", "check any weekday"), ("Aug 31", "Add the year"), ("5-Jan", "Add the year"),
    ("Jan 20", "Add the year"),
  ] {
    paste_at(tab, "B2", "returns", attempt.0)
    expect cell_text(tab, "B2", "returns") == "Fri Mar 5" and has_announced(tab, attempt.1)
    tab.reload()
  }

  edit_cell(tab, "B2", "returns", "Aug 31")
  expect cell_text(tab, "B2", "returns") == "Aug 31, 2027"
}

test "one refused day refuses the whole paste, and its berth is named" {
  tab = open_office()
  paste_at(tab, "A5", "returns", "Mar 9\n4/3")
  expect cell_text(tab, "A5", "returns") == "Wed Mar 3"
  expect cell_text(tab, "A6", "returns") == "Wed Mar 24"
  expect has_announced(tab, "Nothing was changed. In A6, Returns: {advice}")
  expect tab.is_disabled("Undo") and not tab.has_text(css(".berths"), "Changed ")
}

test "dates that are copied from the table paste back unchanged, however far off" {
  set_time_limit(120s)
  tab = open_office(language: each("en-US", "en-GB"))
  paste_at(tab, "A5", "returns", "Sep 15, 2026\nDec 4, 2027")
  tab.click(cell("A4", "returns"))
  for _ in 0..2 { tab.press("shift+down") }
  tab.press("ctrl+c")
  paste_at(tab, "C1", "returns", tab.copied() else "nothing")
  expect ["C1", "C2", "C3"].map(berth => cell_text(tab, berth, "returns"))
    == ["at home", "Sep 15, 2026", "Dec 4, 2027"]
}

test "pasting a cell's own day in other words isn't a change" {
  tab = open_office()
  paste_at(tab, "B3", "returns", "Mar 11\tKittiwake\tSaturday")
  expect tab.is_disabled("Undo") and not tab.screen().contains("Changed ")
}

test "a date that's pasted into an open editor needs its year too" {
  tab = open_office()
  tab.double_click(cell("A1", "returns"))
  tab.paste(css(".sheet input"), "Aug 31")
  tab.press("enter")
  expect has_announced(tab, "Add the year") and tab.is_disabled("Undo")
}

test "a refused day stays in its editor after Tab, and is explained after a click elsewhere" {
  tab = open_office()
  leave_open(tab, "B2", "returns", "4/3")
  tab.press("tab")
  expect tab.is_focused(css(".sheet input")) and tab.value(css(".sheet input")) == "4/3"
  tab.click(cell("A2", "dock"))
  expect has_announced(tab, "In B2, Returns: {advice}")
  expect cell_text(tab, "B2", "returns") == "Fri Mar 5"
}

test "dates are sorted by the calendar, and found by their month" {
  tab = open_office()
  paste_at(tab, "A1", "returns", "Oct 2, 2026\nSep 15, 2026")
  paste_at(tab, "Q2", "leaves", "Oct 9, 2027")
  tab.click(role(:button, "Returns"))
  expect berth_order(tab).starts_with("A2 A1 B4 A5 C6 B2")
  tab.type("Search", "oct")
  tab.press("enter")
  expect berth_order(tab) == "A1 Q2"
}

table Language | tag: Str {
  american     | "en-US"
  british      | "en-GB"
  french       | "fr"
  japanese     | "ja"
}

table Spelling | with_year: Str | without_year: Str | in_figures: Str {
  month_first  | "%b %-d, %Y"   | "%b %-d"          | "%-m/%-d/%Y"
  day_first    | "%-d %B %Y"    | "%-d %B"          | "%d.%m.%Y"
  year_first   | "%Y-%m-%d"     | "%a %b %-d"       | "%Y/%m/%d"
  short        | "%-d-%b-%y"    | "%-d-%b"          | "%-d/%-m"
}

test "typed or pasted, in any browser, a date is the day that was written, or is refused" {
  set_time_limit(180s)
  (language, spelling) = (each(0..Language.all.size), each(0..Spelling.all.size))
  tab = open_office(language: Language.all[language].tag)

  // Each language and each spelling meets every one of these days.
  away = [-30, 3, 182, 183][(language + spelling) % 4]
  today = Date.of(2027, 3, 1)?.day_number() else panic("not a date")
  day = today + away

  // A1's holder has no date, so she stays at home if the text is refused.
  (meant, refused) = (days.label(day, today), "at home")
  patterns = Spelling.all[spelling]
  entries: List<(Text, Text, Text)> = [
    (patterns.in_figures, refused, refused),
    (patterns.with_year, meant, meant),
    (patterns.without_year, meant, if away > 182 { refused } else { meant }),
  ]
  for entry in entries {
    (pattern, when_typed, when_pasted) = entry
    paste_at(tab, "A1", "returns", days.format(pattern, day))
    expect cell_text(tab, "A1", "returns") == when_pasted
    tab.press("ctrl+z")

    edit_cell(tab, "A1", "returns", days.format(pattern, day))
    tab.press("escape")
    expect cell_text(tab, "A1", "returns") == when_typed
    tab.press("ctrl+z")
    expect cell_text(tab, "A1", "returns") == refused
  }
}

test "a span of days is refused, typed or pasted, and a two-digit year counts only where it's plain" {
  set_time_limit(180s)
  tab = open_office()
  for text in ["27/28 March", "Mar 28-30", "Mar 9-12", "26-27 Mar", "Mar 27 28", "Mar 4, 27"] {
    edit_cell(tab, "B3", "returns", text)
    tab.press("escape")
    expect cell_text(tab, "B3", "returns") == "Thu Mar 11" and has_announced(tab, "Give one day")
    tab.reload()
    paste_at(tab, "B3", "returns", text)
    expect cell_text(tab, "B3", "returns") == "Thu Mar 11"
    expect has_announced(tab, "In B3, Returns: Give one day")
    tab.reload()
  }

  for (text, shown) in [
    ("4-Mar-27", "Thu Mar 4"), ("4 Mar 28", "Mar 4, 2028"), ("Mar 4 '28", "Mar 4, 2028"),
    ("Mar 4, 2028", "Mar 4, 2028"),
  ] {
    edit_cell(tab, "B2", "returns", text)
    expect cell_text(tab, "B2", "returns") == shown
    tab.press("ctrl+z")
  }
}

test "a span of days is refused in Leaves, in Arrives and on a booking's card" {
  set_time_limit(120s)
  tab = open_office()
  edit_cell(tab, "Q2", "leaves", "26-27 Mar")
  tab.press("escape")
  expect cell_text(tab, "Q2", "leaves") == "today" and has_announced(tab, "Give one day")

  take_later_call(tab, "Tern", "{tern} 2", "26-27 Mar")
  expect tab.has_text(css(".answer"), "Arrives: Give one day") and offered(tab) == ""

  book_tern(tab, "Q3", "Mar 20", 10)
  tab.click("Move or change Tern")
  set_dates(tab, "26-27 Mar", "Mar 30")
  expect has_announced(tab, "Arrives: Give one day")
  set_dates(tab, "Mar 20", "26-27 Mar")
  expect has_announced(tab, "Leaves: Give one day")
  expect booked(tab) == ["Tern Q3 Sat Mar 20 to Tue Mar 30"]
}

test "a date can be typed as the table shows it" {
  tab = open_office()
  for shown in ["tomorrow", "today", "yesterday", "Thu Mar 4", "Sep 15, 2027"] {
    edit_cell(tab, "A2", "returns", shown)
    expect cell_text(tab, "A2", "returns") == shown
  }
}

test "a holder who is away for the season is back this year, and her guest isn't flagged" {
  tab = open_office()
  edit_cell(tab, "B2", "returns", "Sep 15")
  expect cell_text(tab, "B2", "returns") == "Sep 15, 2027"
  expect cell_text(tab, "B2", "status") == "Free 198 nights"
  edit_cell(tab, "B3", "returns", "Oct 1")
  expect cell_text(tab, "B3", "returns") == "Oct 1, 2027"
  expect cell_text(tab, "B3", "status") == "Guest in"
}

test "a day that's long past keeps its year, in the cell and in the editor" {
  tab = open_office()
  edit_cell(tab, "B2", "returns", "2026-09-15")
  expect cell_text(tab, "B2", "returns") == "Sep 15, 2026"
  tab.double_click(cell("B2", "returns"))
  expect tab.value(css(".sheet input")) == "2026-09-15"
}

test "a date that's typed with last year's weekday stays in its editor" {
  tab = open_office()
  edit_cell(tab, "B2", "returns", "Tue Sep 15")
  expect tab.attribute(css(".sheet input"), "aria-invalid") == "true"
  tab.press("escape")
  expect cell_text(tab, "B2", "returns") == "Fri Mar 5"
}

test "a date in words gets the same year however it's spelled" {
  tab = open_office()
  edit_cell(tab, "B3", "returns", "20th of January")
  expect cell_text(tab, "B3", "returns") == "Jan 20, 2028"
  edit_cell(tab, "B3", "returns", each("Tues Sep 15", "Tu Sep 15", "Ja 20"))
  expect tab.attribute(css(".sheet input"), "aria-invalid") == "true"
}

test "a pasted date with no year is refused if it's far ahead" {
  tab = open_office()
  paste_at(tab, "B2", "returns", "Sep 15")
  expect cell_text(tab, "B2", "returns") == "Fri Mar 5"
  tab.paste(css("[role=grid]"), "Jan 20")
  expect cell_text(tab, "B2", "returns") == "Fri Mar 5"
}

test "typing over a date begins an edit, and clicking elsewhere keeps it" {
  tab = open_office()
  tab.click(cell("A2", "returns"))
  for key in ["f", "r", "i"] { tab.press(key) }
  tab.click(each(css("#nights"), cell("A3", "returns")))
  expect cell_text(tab, "A2", "returns") == "Fri Mar 5"
  expect cell_text(tab, "A3", "returns") == "Sun Mar 7"
}

test "Escape gives up a half-typed date" {
  tab = open_office()
  leave_open(tab, "A2", "returns", "fri")
  tab.press("escape")
  expect cell_text(tab, "A2", "returns") == "Wed Mar 10"
}
