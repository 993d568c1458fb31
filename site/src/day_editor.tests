import test_tabs { css }
import ./reading { cell_text, edit_cell, has_announced, open_office, paste_at }

with test_tabs

const advice = "Write the month as a word, or the year first"

test "a date in figures is refused unless its year comes first, in every browser language" {
  set_time_limit(180s)
  tab = open_office(language: each("en-US", "en-GB", "de"))
  for attempt in [
    ("B2", "returns", "4/3"), ("B2", "returns", "4/3/2027"), ("B2", "returns", "1/20"),
    ("B3", "leaves", "3/4"),
  ] {
    (berth, field, text) = attempt
    before = cell_text(tab, berth, field)
    paste_at(tab, berth, field, text)
    expect cell_text(tab, berth, field) == before and has_announced(tab, advice)

    tab.reload()
    edit_cell(tab, berth, field, text)
    expect has_announced(tab, advice)
    tab.reload()
    expect cell_text(tab, berth, field) == before
  }

  for text in ["2027-03-04", "4 Mar 2027"] {
    edit_cell(tab, "B2", "returns", text)
    expect cell_text(tab, "B2", "returns") == "Thu Mar 4"
    tab.press("ctrl+z")
    expect cell_text(tab, "B2", "returns") == "Fri Mar 5"
    tab.paste(css("[role=grid]"), text)
    expect cell_text(tab, "B2", "returns") == "Thu Mar 4"
    tab.press("ctrl+z")
  }
}

test "a pasted day means what it would typed" {
  tab = open_office()
  for entry in [
    ("tomorrow", "tomorrow"), ("Saturday", "Sat Mar 6"), ("Aug 30", "Mon Aug 30"),
    ("Sep 15, 2027", "Sep 15, 2027"), ("Feb 27", "Sat Feb 27"),
  ] {
    paste_at(tab, "B2", "returns", entry.0)
    expect cell_text(tab, "B2", "returns") == entry.1
  }

  expect cell_text(tab, "B2", "status") == "Holder in"
}

test "a pasted date is refused if its weekday is wrong, or it's far ahead and has no year" {
  set_time_limit(120s)
  tab = open_office()
  for attempt in [
    ("Tue Sep 15", "check any weekday"), ("Aug 31", "Add the year"), ("5-Jan", "Add the year"),
    ("Jan 20", "Add the year"),
  ] {
    paste_at(tab, "B2", "returns", attempt.0)
    expect cell_text(tab, "B2", "returns") == "Fri Mar 5" and has_announced(tab, attempt.1)
    tab.reload()
  }

  edit_cell(tab, "B2", "returns", "Aug 31")
  expect cell_text(tab, "B2", "returns") == "Aug 31, 2027"
}

test "one refused day refuses the whole paste, and its berth is named" {
  tab = open_office()
  paste_at(tab, "A5", "returns", "Mar 9\n4/3")
  expect cell_text(tab, "A5", "returns") == "Wed Mar 3"
  expect cell_text(tab, "A6", "returns") == "Wed Mar 24"
  expect has_announced(tab, "Nothing was changed. In A6, Returns: {advice}")
  expect tab.is_disabled("Undo") and not tab.has_text(css(".berths"), "Changed ")
}
