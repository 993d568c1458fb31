import test_tabs { css }
import ./helpers/opening { open_office }
import ./helpers/reading { cell, cell_text, first_guests, guests, has_announced }
import ./helpers/typing { take_call, tern }

with test_tabs

test "Enter places the visitor in the snuggest berth, and readies the slip for the next call" {
  tab = open_office()
  take_call(tab, " Tern ", "{tern} 7")
  tab.press("enter")
  expect has_announced(tab, "Placed Tern in B6 for 7 nights.")
  expect tab.is_focused(css("#visitor")) and tab.value(css("#nights")) == ""
  tab.press("enter")
  tab.reload()
  expect guests(tab) == "A3 Dabchick, B3 Kittiwake, B6 Tern, C4 Morgenster, Q2 Petrel"
  expect cell_text(tab, "B6", "leaves") == "Mon Mar 8"
  expect cell_text(tab, "B6", "returns") == "Mon Mar 8"
  expect tab.texts(css(".tally")) == ["11 of 21 at Gannet Haven"]
}

test "a row's button places the visitor there, and just once for a double click" {
  tab = open_office()
  take_call(tab, "Tern", "{tern} 2")
  tab.double_click("Place the visitor in C3")
  expect guests(tab) == "A3 Dabchick, B3 Kittiwake, C3 Tern, C4 Morgenster, Q2 Petrel"
  expect tab.count(css("dialog")) == 0
}

test "Enter on a berth that fails is refused, and the call is kept" {
  tab = open_office()
  take_call(tab, "Tern", "{tern} 2")
  tab.click(cell("B4", "verdict"))
  tab.press("enter")
  expect has_announced(tab, "Tern wasn't placed. B4 won't do: holder back tomorrow.")
  expect cell_text(tab, "B4", "guest") == "" and tab.value(css("#visitor")) == "Tern"
}

test "a boat needs a name to be placed" {
  tab = open_office()
  take_call(tab, " ", "{tern} 2")
  tab.click("Place in B6")
  expect has_announced(tab, "Give the boat's name first.") and tab.is_focused(css("#visitor"))
  tab.click("Clear")
  expect guests(tab) == first_guests
}

test "two tabs can't give away the same berth, even before one has heard from the other" {
  tab = open_office()
  untouched = tab.stored(:unsent, "marina")
  take_call(tab, "Skua", "{tern} 2")
  tab.click("Place in B6")
  with_skua = tab.stored(:unsent, "marina")

  tab.store(:unsent, "marina", untouched)
  take_call(tab, "Tern", "{tern} 2")
  tab.store(:unsent, "marina", with_skua, is_heard: false)
  tab.click("Place in B6")
  expect has_announced(tab, "Tern wasn't placed. B6 won't do: taken by Skua.")
  expect cell_text(tab, "B6", "guest") == "Skua" and tab.is_visible("Place in C1")
}

test "a double click on Try doesn't land on the Place button that takes its place" {
  tab = open_office()
  take_call(tab, "Two Step", "12 7 1.2 5")
  tab.double_click("Try 3 nights")
  expect tab.is_visible("Place in C6") and cell_text(tab, "C6", "guest") == ""
}

test "a double click on Place doesn't open the guest whose row slides under the pointer" {
  tab = open_office()
  take_call(tab, "Tern", "{tern} 2")
  tab.double_click("Place the visitor in C6")
  expect cell_text(tab, "C6", "guest") == "Tern" and tab.count(css("dialog, .sheet input")) == 0
}
