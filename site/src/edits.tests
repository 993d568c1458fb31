import test_tabs { css, role }
import ./helpers/opening { open_office }
import ./helpers/reading { cell, cell_text, first_guests, guests, has_announced }
import ./helpers/typing { edit_cell, paste_at }

with test_tabs

test "every cell of a row can be edited in place, and is saved" {
  set_time_limit(120s)
  tab = open_office()
  tab.click(role(:button, "Holder"))
  typed = [
    ("dock", "North"), ("length", "12.25"), ("width", "4"), ("depth", "2.75"), ("holder", "Zoe"),
    ("returns", "2027-03-20"), ("guest", "Fulmar"), ("leaves", "Mar 19"), ("name", "N1"),
  ]
  for entry in typed {
    edit_cell(tab, "B3", entry.0, entry.1)
    if entry.0 == "guest" { tab.click("Make the change") }
  }

  tab.reload()
  expect typed.map(entry => cell_text(tab, "N1", entry.0)).join("|")
    == "North|12.25|4.00|2.75|Zoe|Sat Mar 20|Fulmar|Fri Mar 19|N1"
}

test "Delete over a guest's cell doesn't remove the guest" {
  tab = open_office()
  tab.click(cell("B3", "name"))
  for _ in 0..each(8, 9) { tab.press("right") }
  tab.press("delete")
  expect has_announced(tab, "Clearing a cell doesn't remove Kittiwake.")
  expect guests(tab) == first_guests and cell_text(tab, "B3", "leaves") == "Sat Mar 6"
}

test "an edit that makes no sense is refused, with a reason" {
  set_time_limit(120s)
  tab = open_office()
  for attempt in [
    ("A1", "name", "b3", "There's already a berth called B3."),
    ("Q1", "returns", "Mar 9", "Q1 has no holder to return."),
    ("A1", "guest", "Stowaway", "A1 has no guest."),
    ("B3", "leaves", "2027-02-28", "That day has passed."),
    ("B3", "leaves", "Mar 12", "B3 won't do: holder back Thu Mar 11."),
  ] {
    (berth, field, text, why) = attempt
    before = cell_text(tab, berth, field)
    edit_cell(tab, berth, field, text)
    expect has_announced(tab, why) and cell_text(tab, berth, field) == before
  }
}

test "the Leaves cell holds a stay to 365 nights, even where no holder is coming back" {
  tab = open_office()
  for text in ["2030-01-01", "9999-12-31", "2028-02-29"] {
    edit_cell(tab, "Q2", "leaves", text)
    expect cell_text(tab, "Q2", "leaves") == "today"
  }

  // Petrel came on February 28.
  expect has_announced(tab, "up to 365 nights, so Petrel has to leave by Feb 28, 2028.")
  edit_cell(tab, "Q2", "leaves", "2028-02-28")
  expect cell_text(tab, "Q2", "leaves") == "Feb 28, 2028"
}

test "a size that can't be right stays in its editor, and Escape gives it up" {
  tab = open_office()
  edit_cell(tab, "B3", "length", "-4")
  expect tab.has_text(css(".berths"), "from 0.01 to 500 m")
  tab.press("escape")
  expect cell_text(tab, "B3", "length") == "11.50"
}

test "a paste is made whole or not at all" {
  tab = open_office()
  paste_at(tab, "C6", "returns", "2027-03-20\n2027-03-21")
  expect has_announced(tab, "Q1 has no holder") and cell_text(tab, "C6", "returns") == "Thu Mar 4"
  paste_at(tab, "Q1", "holder", "Zoe\t2027-03-21")
  expect has_announced(tab, "Changed 2 cells.")
    and cell_text(tab, "Q1", "status") == "Free 20 nights"
}

test "one paste can swap two names, or put off a holder's return and lengthen her guest's stay" {
  tab = open_office()
  paste_at(tab, "A1", "name", "A2\nA1")
  expect cell_text(tab, "A1", "holder") == "Sam Okafor"
  paste_at(tab, "B3", "returns", "2027-03-20\tKittiwake\t2027-03-20")
  expect cell_text(tab, "B3", "leaves") == "Sat Mar 20"
  tab.paste(css("[role=grid]"), "2027-03-22\tKittiwake\t2027-03-23")
  expect has_announced(tab, "B3 won't do") and cell_text(tab, "B3", "returns") == "Sat Mar 20"
}

test "a double click edits the row under the pointer, in a window of any size" {
  tab = open_office()
  (width, height) = each((1366, 900), (1366, 560), (800, 1000), (390, 800))
  tab.resize(width, height)
  tab.double_click(cell("A2", "name"))
  expect tab.value(css(".sheet input")) == "A2"
}

test "clearing a holder's name says that the berth is now open" {
  tab = open_office()
  edit_cell(tab, "A1", "holder", each("", "  "))
  tab.click("Make the change")
  expect has_announced(tab, "A1 has no holder now") and cell_text(tab, "A1", "status") == "Free"
}

test "an edit keeps what another tab has changed in the same row" {
  tab = open_office()
  renamed = (tab.stored(:unsent, "marina") else "").replace("Maggie Carne", "Maggie Rowe")
  tab.store(:unsent, "marina", renamed, is_heard: false)
  edit_cell(tab, "B3", "depth", "2.5")
  expect cell_text(tab, "B3", "holder") == "Maggie Rowe" and cell_text(tab, "B3", "depth") == "2.50"
}

test "a stray space doesn't make a new dock" {
  tab = open_office()
  edit_cell(tab, "A1", "dock", each("Quay ", "Quay\u{a0}", "\u{feff}Quay"))
  tab.click("Group by dock")
  expect tab.count(css(".subtotal")) == 4
}

test "a paste that's refused isn't reported as a change" {
  tab = open_office()
  paste_at(tab, "B3", "leaves", "2027-03-20")
  expect has_announced(tab, "Nothing was changed.") and not tab.screen().contains("Changed 1 cell")
}

test "the table says that it changed something exactly when the saved marina has changed" {
  set_time_limit(120s)
  tab = open_office()

  // These are refused by the office, refused by the grid or accepted. None stands for Delete.
  attempts: List<(Text, Text, Text?)> = [
    ("B3", "guest", none),
    ("B3", "depth", "2.5"),
    ("A1", "name", "B3"),
    ("A2", "depth", "deep"),
    ("C6", "returns", "2027-03-20\n2027-03-21"),
    ("A2", "returns", none),
    ("A1", "guest", "Skua"),
  ]
  for attempt in attempts {
    (berth, field, pasted) = attempt
    before = tab.stored(:unsent, "marina")
    tab.click(cell(berth, field))
    if pasted is some(text) { tab.paste(css("[role=grid]"), text) } else { tab.press("delete") }
    expect tab.has_text(css(".berths"), "Changed ") == (tab.stored(:unsent, "marina") != before)
    expect tab.has_text(css(".berths"), "isn't in the right format") == (pasted == "deep")
  }
}

test "a boat that no longer fits can leave sooner, but can't stay longer" {
  tab = open_office()
  edit_cell(tab, "B3", "depth", "2.0")
  edit_cell(tab, "B3", "leaves", "Mar 9")
  expect cell_text(tab, "B3", "leaves") == "Sat Mar 6"
  expect has_announced(tab, "B3 won't do: 0.20 m too shallow.")

  edit_cell(tab, "B3", "leaves", "Mar 4")
  expect cell_text(tab, "B3", "leaves") == "Thu Mar 4"
  expect cell_text(tab, "B3", "status") == "Guest must move"

  edit_cell(tab, "B3", "depth", "2.2")
  edit_cell(tab, "B3", "leaves", "Mar 9")
  expect cell_text(tab, "B3", "leaves") == "Tue Mar 9"
}

test "a longer stay that's pasted goes by the sizes that the paste leaves" {
  tab = open_office()
  rest = "Maggie Carne\t2027-03-11\tKittiwake\t2027-03-09"
  paste_at(tab, "B3", "depth", "2.0\t{rest}")
  expect cell_text(tab, "B3", "leaves") == "Sat Mar 6" and cell_text(tab, "B3", "depth") == "2.30"
  expect has_announced(tab, "B3 won't do: 0.20 m too shallow.")

  edit_cell(tab, "B3", "depth", "2.0")
  paste_at(tab, "B3", "depth", "2.2\t{rest}")
  expect cell_text(tab, "B3", "leaves") == "Tue Mar 9"
}
