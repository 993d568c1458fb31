import test_tabs { css }
import ./reading { cell_text, edit_cell, has_announced, open_office, paste_at }

with test_tabs

const advice = "Write the month as a word, or the year first"

test "a date in figures is refused unless its year comes first, in every browser language" {
  set_time_limit(180s)
  tab = open_office(language: each("en-US", "en-GB", "de"))
  for attempt in [
    ("B2", "returns", "4/3"), ("B2", "returns", "4/3/2027"), ("B2", "returns", "1/20"),
    ("B3", "leaves", "3/4"),
  ] {
    (berth, field, text) = attempt
    before = cell_text(tab, berth, field)
    paste_at(tab, berth, field, text)
    expect cell_text(tab, berth, field) == before and has_announced(tab, advice)

    tab.reload()
    edit_cell(tab, berth, field, text)
    expect has_announced(tab, advice)
    tab.reload()
    expect cell_text(tab, berth, field) == before
  }

  for text in ["2027-03-04", "4 Mar 2027"] {
    edit_cell(tab, "B2", "returns", text)
    expect cell_text(tab, "B2", "returns") == "Thu Mar 4"
    tab.press("ctrl+z")
    expect cell_text(tab, "B2", "returns") == "Fri Mar 5"
    tab.paste(css("[role=grid]"), text)
    expect cell_text(tab, "B2", "returns") == "Thu Mar 4"
    tab.press("ctrl+z")
  }
}
