import test_tabs { css, role }
import ./helpers/opening { open_office }
import ./helpers/reading {
  berth_order, cell, cell_text, first_guests, guests, has_announced, offered,
}
import ./helpers/typing { book_tern, edit_cell, paste_at, take_call, take_later_call, tern }

with test_tabs

test "suitable berths rise to the top, snuggest first, and the rest say why they fail" {
  tab = open_office()
  take_call(tab, "", "37ft 3.7 1.9 3")
  expect berth_order(tab).starts_with("B6 C1 C6 C3 Q3 B2 B3 B4 B5 C2 C4 C5 Q2 ")
  expect tab.texts(css(".suitable")) == [
    "Snuggest, 0.72 m to spare", "Fits, 1.72 m to spare", "Fits, 2.72 m to spare",
    "Fits, 3.22 m to spare", "Fits, 8.72 m to spare",
  ]
  expect ["B2", "B3", "B4", "B5", "Q2", "A1"].map(berth => cell_text(tab, berth, "verdict")) == [
    "0.78 m too short",
    "taken by Kittiwake",
    "holder back tomorrow",
    "0.10 m too shallow",
    "Petrel not checked out",
    "3.78 m too short, 0.90 m too narrow, 1.00 m too shallow, holder at home",
  ]
  expect tab.texts(css(".answer p")) == [
    "B6, Middle is the snuggest of 5",
    "To spare: 0.72 m in length, 0.40 m in width and 0.70 m under the keel. Leaves Thu Mar 4.",
  ]
}

test "a call overrides an earlier sort, and clearing it restores the marina's order" {
  tab = open_office()
  tab.click(role(:button, "Holder"))
  tab.click("Try a sample call")
  expect berth_order(tab).starts_with("B6 C1 C6 C3 Q3 ")
  tab.click(role(:button, "Length"))
  expect berth_order(tab).starts_with("A2 A1 ")
  tab.click("Snuggest first")
  expect berth_order(tab).starts_with("B6 C1 C6 C3 Q3 ")
  tab.press_in(css("#nights"), "escape")
  expect berth_order(tab).starts_with("A1 A2 A3 ")
  expect tab.value(css("#visitor")) == ""
}

test "a call scrolls the table back to its top" {
  tab = open_office()
  tab.resize(1400, 600)
  tab.scroll_by(css(".sheet"), 0, 200)
  expect tab.bounding_box(cell("A3", "name")).y < tab.bounding_box(css(".sheet")).y
  tab.click("Try a sample call")
  top_row = tab.bounding_box(cell("B6", "name"))
  expect top_row.y > tab.bounding_box(css(".sheet")).y
}

test "a boat that can't have all its nights is offered as many as there are" {
  tab = open_office()
  take_call(tab, "Two Step", "12 7 1.2 5")
  expect tab.is_visible("No berth for 5 nights")
  tab.click("Try 3 nights")
  expect tab.texts(css(".headline")) == ["C6, Outer is the only one that will do"]
  take_call(tab, "Leviathan", "40 9 4 1")
  expect tab.has_text(css(".answer"), "Nothing that's free tonight fits.")
}

test "a figure that can't be read is marked, and no stale answer is left standing" {
  tab = open_office()
  take_call(tab, "Tern", "9 3 1.5 2")
  expect tab.count(css(".offer")) == 1
  take_call(tab, "Tern", "9 wide 1.5 0")
  expect tab.texts(css("small.danger")) == ["Not a size", "1 to 365"]
  expect tab.count(css(".offer, .suitable")) == 0
}

test "grouped by dock, the suitable berths rise within each dock, and are counted" {
  tab = open_office()
  tab.click("Group by dock")
  tab.click("Try a sample call")
  expect berth_order(tab).ends_with(" B6 B2 B3 B4 B5 B1 C1 C6 C3 C2 C4 C5 Q3 Q2 Q1")
  expect tab.texts(css(".subtotal")) == [0, 1, 3, 1].map(count => "{count} will do")
  tab.click("Snuggest first")
  expect berth_order(tab).starts_with("B6 C1 C6 C3 Q3 ")
}

test "a search that was left on owns up to the suitable berths that it hides" {
  tab = open_office()
  tab.type("Search", "rosa")
  tab.click("Try a sample call")
  expect berth_order(tab) == "C1"
  expect tab.texts(css(".hidden-berths")) == ["4 suitable berths are hidden"]
}

test "the offer warns if it would take a flagged guest's only refuge" {
  tab = open_office()
  edit_cell(tab, "C4", "returns", "Thursday")
  take_call(tab, "Tern", "18 5 2 1")
  expect tab.count(css(".caution")) == 0
  edit_cell(tab, "C3", "returns", "Thursday")
  expect tab.texts(css(".caution")) == ["Morgenster must move, and has nowhere else to go."]
}

test "for a later day, the ranking and the reasons go by the nights from that day" {
  tab = open_office()
  take_later_call(tab, "Tern", "{tern} 5", "Saturday")
  expect offered(tab) == "B3 Q2 C3 Q3" and tab.is_visible("Book in B3")
  expect tab.has_text(css(".answer"), "Arrives Sat Mar 6. Leaves Thu Mar 11.")
  tab.type(css("#nights"), "6")
  expect cell_text(tab, "B3", "verdict") == "holder back Thu Mar 11"
  take_later_call(tab, "Tern", "{tern} 5", "Mar 5")
  expect cell_text(tab, "B3", "verdict") == "taken by Kittiwake"

  take_later_call(tab, "Tern", "{tern} 1", "today")
  expect cell_text(tab, "Q2", "verdict") == "Petrel not checked out"
  expect tab.is_visible("Place in B4")
  tab.type(css("#arrives"), "tomorrow")
  expect tab.is_visible("Book the visitor in Q2")
  expect cell_text(tab, "C2", "verdict") == "holder at home"
}

test "Arrives refuses a day that has passed, is in figures or is over 365 days ahead" {
  tab = open_office()
  for attempt in [
    ("Feb 27", "That day has passed."), ("4/3", "Write the month as a word"),
    ("2028-03-01", "up to 365 days ahead"), ("soon", "Write a day such as"),
  ] {
    take_later_call(tab, "Tern", "{tern} 1", attempt.0)
    tab.press("enter")
    expect tab.attribute(css("#arrives"), "aria-invalid") == "true"
    expect tab.has_text(css(".answer"), attempt.1) and offered(tab) == ""
    expect tab.is_disabled("Undo")
  }

  tab.type(css("#arrives"), "2028-02-29")
  tab.press("enter")
  expect has_announced(tab, "Booked Tern in Q2 for 1 night from Feb 29, 2028.")
  expect tab.value(css("#arrives")) == "" and guests(tab) == first_guests
}

test "a guest can stay on until a booked boat arrives, and no longer" {
  tab = open_office()
  book_tern(tab, "B3", "Mar 7", 3)
  expect guests(tab) == first_guests
  if each(true, false) {
    edit_cell(tab, "B3", "leaves", "Mar 8")
  } else {
    paste_at(tab, "B3", "leaves", "Mar 8")
  }

  expect has_announced(tab, "B3 won't do: booked for Tern from Sun Mar 7.")
  expect cell_text(tab, "B3", "leaves") == "Sat Mar 6"
  edit_cell(tab, "B3", "leaves", "Mar 7")
  expect cell_text(tab, "B3", "leaves") == "Sun Mar 7"
}

test "a booking shortens the stay on offer, and takes a berth from a flagged guest" {
  set_time_limit(120s)
  tab = open_office()
  book_tern(tab, "Q3", "Mar 4", 3)
  take_call(tab, "Big", "18 5.5 2.5 4")
  expect tab.is_visible("No berth for 4 nights") and tab.is_visible("Try 3 nights")
  take_later_call(tab, "Big", "18 5.5 2.5 5", "Mar 2")
  expect tab.is_visible("Try 2 nights")
  tab.type(css("#arrives"), "Mar 5")
  expect tab.has_text(css(".answer"), "Nothing that's free Fri Mar 5 fits.")
  tab.type(css("#arrives"), "Mar 7")
  expect tab.is_visible("Book in Q3")
  tab.click("Clear")

  edit_cell(tab, "C4", "returns", "Mar 4")
  expect tab.texts(css(".refuge")) == ["C3"]
  tab.click("Move or check out Morgenster")
  tab.type("Move to", "Q3: booked for Tern from Thu Mar 4")
  tab.click("Move")
  expect has_announced(tab, "Q3 won't do: booked for Tern") and guests(tab) == first_guests
}

test "a booking after a flagged guest's stay doesn't take his only refuge" {
  tab = open_office()
  for berth in ["C4", "C3"] { edit_cell(tab, berth, "returns", "Thursday") }
  take_later_call(tab, "Tern", "18 5 2 1", "Mar 8")
  expect tab.count(css(".caution")) == 1
  tab.type(css("#arrives"), "Mar 9")
  expect tab.count(css(".caution")) == 0
}
