import test_tabs { css }
import time { Date }
import ./days
import ./reading { cell_text, edit_cell, has_announced, open_office, paste_at }

with test_tabs

const advice = "Write the month as a word, or the year first"

test "a date in figures is refused unless its year comes first, in every browser language" {
  set_time_limit(180s)
  tab = open_office(language: each("en-US", "en-GB", "de"))
  for attempt in [
    ("B2", "returns", "4/3"), ("B2", "returns", "4/3/2027"), ("B2", "returns", "1/20"),
    ("B3", "leaves", "3/4"),
  ] {
    (berth, field, text) = attempt
    before = cell_text(tab, berth, field)
    paste_at(tab, berth, field, text)
    expect cell_text(tab, berth, field) == before and has_announced(tab, advice)

    tab.reload()
    edit_cell(tab, berth, field, text)
    expect has_announced(tab, advice)
    tab.reload()
    expect cell_text(tab, berth, field) == before
  }

  for text in ["2027-03-04", "4 Mar 2027"] {
    edit_cell(tab, "B2", "returns", text)
    expect cell_text(tab, "B2", "returns") == "Thu Mar 4"
    tab.press("ctrl+z")
    expect cell_text(tab, "B2", "returns") == "Fri Mar 5"
    tab.paste(css("[role=grid]"), text)
    expect cell_text(tab, "B2", "returns") == "Thu Mar 4"
    tab.press("ctrl+z")
  }
}

test "a pasted day means what it would typed" {
  tab = open_office()
  for entry in [
    ("tomorrow", "tomorrow"), ("Saturday", "Sat Mar 6"), ("Aug 30", "Mon Aug 30"),
    ("Sep 15, 2027", "Sep 15, 2027"), ("Feb 27", "Sat Feb 27"),
  ] {
    paste_at(tab, "B2", "returns", entry.0)
    expect cell_text(tab, "B2", "returns") == entry.1
  }

  expect cell_text(tab, "B2", "status") == "Holder in"
}

test "a pasted date is refused if its weekday is wrong, or it's far ahead and has no year" {
  set_time_limit(120s)
  tab = open_office()
  for attempt in [
    ("Tue Sep 15", "check any weekday"), ("Aug 31", "Add the year"), ("5-Jan", "Add the year"),
    ("Jan 20", "Add the year"),
  ] {
    paste_at(tab, "B2", "returns", attempt.0)
    expect cell_text(tab, "B2", "returns") == "Fri Mar 5" and has_announced(tab, attempt.1)
    tab.reload()
  }

  edit_cell(tab, "B2", "returns", "Aug 31")
  expect cell_text(tab, "B2", "returns") == "Aug 31, 2027"
}

test "one refused day refuses the whole paste, and its berth is named" {
  tab = open_office()
  paste_at(tab, "A5", "returns", "Mar 9\n4/3")
  expect cell_text(tab, "A5", "returns") == "Wed Mar 3"
  expect cell_text(tab, "A6", "returns") == "Wed Mar 24"
  expect has_announced(tab, "Nothing was changed. In A6, Returns: {advice}")
  expect tab.is_disabled("Undo") and not tab.has_text(css(".berths"), "Changed ")
}

type DaysAway = Int where -30 <= it < 335

table Language | tag: Str {
  american     | "en-US"
  british      | "en-GB"
  french       | "fr"
  japanese     | "ja"
}

table Spelling | with_year: Str | without_year: Str | in_figures: Str {
  month_first  | "%b %-d, %Y"   | "%b %-d"          | "%-m/%-d/%Y"
  day_first    | "%-d %B %Y"    | "%-d %B"          | "%d.%m.%Y"
  year_first   | "%Y-%m-%d"     | "%a %b %-d"       | "%Y/%m/%d"
  short        | "%-d-%b-%y"    | "%-d-%b"          | "%-d/%-m"
}

test "typed or pasted, in any browser, a date is the day that was written, or is refused" (
  away: DaysAway,
  spelling: Spelling,
  language: Language,
) {
  set_time_limit(120s)
  tab = open_office(language: language.tag)
  today = Date.of(2027, 3, 1)?.day_number() else panic("not a date")
  day = today + away

  // A1's holder has no date, so she stays at home if the text is refused.
  (meant, refused) = (days.label(day, today), "at home")
  entries: List<(Text, Text, Text)> = [
    (spelling.in_figures, refused, refused),
    (spelling.with_year, meant, meant),
    (spelling.without_year, meant, if away > 182 { refused } else { meant }),
  ]
  for entry in entries {
    (pattern, when_typed, when_pasted) = entry
    paste_at(tab, "A1", "returns", days.format(pattern, day))
    expect cell_text(tab, "A1", "returns") == when_pasted
    tab.press("ctrl+z")

    edit_cell(tab, "A1", "returns", days.format(pattern, day))
    tab.press("escape")
    expect cell_text(tab, "A1", "returns") == when_typed
    tab.press("ctrl+z")
    expect cell_text(tab, "A1", "returns") == refused
  }
}
