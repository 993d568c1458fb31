import test_tabs { css, role, wait }
import ./reading { berth_order, cell_text, open_office }

with test_tabs

test "a row shows the berth, its holder and its guest" {
  tab = open_office()
  shown = ["status", "dock", "length", "width", "depth", "holder", "returns", "guest", "leaves"]
  expect shown.map(field => cell_text(tab, "B3", field)).join("|")
    == "Guest in|Middle|11.50|3.90|2.30|Maggie Carne|Thu Mar 11|Kittiwake|Sat Mar 6"
  expect ["A1", "A2", "B4", "Q2", "Q3"].map(berth => cell_text(tab, berth, "status"))
    == ["Holder in", "Free 9 nights", "Free 1 night", "Guest due out", "Free"]
  expect tab.texts(css(".tally")) == ["12 of 21 at Gannet Haven"]
}

test "the table can be searched and sorted" {
  tab = open_office()
  tab.type("Search", "outer")
  tab.click(role(:button, "Length"))
  expect berth_order(tab) == "C1 C2 C6 C3 C4 C5"
  tab.click("Show all 21 berths")
  expect berth_order(tab).starts_with("A1 A2 A3 A4 Q1 A5 A6 B1")
}

test "the table can be filtered to the berths that are free" {
  tab = open_office()
  tab.click("Filter by Tonight")
  tab.click(role(:checkbox, "Free"))
  expect berth_order(tab) == "A2 A5 A6 B2 B4 B5 B6 C1 C3 C6 Q1 Q3"
}

test "each dock's group counts its free berths" {
  tab = open_office()
  tab.click("Group by dock")
  expect tab.texts(css(".subtotal")) == [3, 4, 3, 2].map(free => "{free} free tonight")
}

test "the page follows the date overnight, and the sample's dates stay put" {
  set_time_limit(120s)
  tab = open_office()
  wait(16h)
  expect tab.texts(css(".date")) == ["Tuesday, March 2, 2027"]
  tab.reload()
  expect cell_text(tab, "B4", "returns") == "today"
  expect cell_text(tab, "B4", "status") == "Holder in"
  expect cell_text(tab, "Q2", "guest") == "Petrel"
}
