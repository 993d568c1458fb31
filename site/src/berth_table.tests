import test_tabs { css, role }
import ./helpers/opening { open_office, skip_days }
import ./helpers/reading { berth_order, cell_text, offered }
import ./helpers/typing { book_tern, edit_cell, take_call, take_later_call }

with test_tabs

test "a row shows the berth, its holder and its guest" {
  tab = open_office()
  shown = ["status", "dock", "length", "width", "depth", "holder", "returns", "guest", "leaves"]
  expect shown.map(field => cell_text(tab, "B3", field)).join("|")
    == "Guest in|Middle|11.50|3.90|2.30|Maggie Carne|Thu Mar 11|Kittiwake|Sat Mar 6"
  expect ["A1", "A2", "B4", "Q2", "Q3"].map(berth => cell_text(tab, berth, "status"))
    == ["Holder in", "Free 9 nights", "Free 1 night", "Guest due out", "Free"]
  expect tab.texts(css(".tally")) == ["12 of 21 at Gannet Haven"]
}

test "the table can be searched and sorted" {
  tab = open_office()
  tab.type("Search", "outer")
  tab.click(role(:button, "Length"))
  expect berth_order(tab) == "C1 C2 C6 C3 C4 C5"
  tab.click("Show all 21 berths")
  expect berth_order(tab).starts_with("A1 A2 A3 A4 Q1 A5 A6 B1")
}

test "the table can be filtered to the berths that are free" {
  tab = open_office()
  tab.click("Filter by Tonight")
  tab.click(role(:checkbox, "Free"))
  expect berth_order(tab) == "A2 A5 A6 B2 B4 B5 B6 C1 C3 C6 Q1 Q3"
}

test "each dock's group counts its free berths" {
  tab = open_office()
  tab.click("Group by dock")
  expect tab.texts(css(".subtotal")) == [3, 4, 3, 2].map(free => "{free} free tonight")
}

test "a berth is free up to its next booking, and then reads Booked until the leaving day" {
  set_time_limit(120s)
  var tab = open_office()
  book_tern(tab, "Q3", "Mar 4", 3)
  expect cell_text(tab, "Q3", "status") == "Free 3 nights"
  expect tab.texts(css(".tally")) == ["12 of 21 at Gannet Haven"]
  book_tern(tab, "C3", "Mar 4", 2)

  // A2, A6, B5, B6, C1 and Q1 are free.
  skip_days(edit tab, 4)
  expect cell_text(tab, "C3", "status") == "Booked"
  expect tab.texts(css(".tally")) == ["6 of 21 at Gannet Haven"]
  skip_days(edit tab, 1)
  expect cell_text(tab, "C3", "status") == "Free 11 nights"
}

test "between berths of one size, a booking ends a gap as the holder's return does" {
  tab = open_office()
  edit_cell(tab, "B5", "depth", "2.6")
  take_call(tab, "Skua", "11.8 4.0 1.9 2")
  expect offered(tab).starts_with("B6 B5 ")
  book_tern(tab, "B5", "Mar 4", 2)
  take_call(tab, "Skua", "11.8 4.0 1.9 2")
  expect offered(tab).starts_with("B5 B6 ")
  take_later_call(tab, "Skua", "11.8 4.0 1.9 1", "Mar 6")
  expect offered(tab).starts_with("B6 B5 ")
}

test "a search finds a berth by a booked boat's name" {
  tab = open_office()
  book_tern(tab, "B3", "Mar 6", 5)
  tab.type("Search", "tern")
  expect berth_order(tab) == "B3"
}
