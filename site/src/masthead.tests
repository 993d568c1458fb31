import test_tabs { BrowserTab, css }
import ./helpers/opening { open_office }
import ./helpers/reading { cell_text, first_guests, guests, has_announced }
import ./helpers/typing { edit_cell, take_call, tern }

with test_tabs

fn set_margin(tab: BrowserTab, meters: Str) {
  tab.type(css("#margin"), meters)
  tab.press("enter")
}

test "the depth margin decides which berths are deep enough" {
  tab = open_office()
  take_call(tab, "Tern", "{tern} 3")
  set_margin(tab, "0.21")
  expect cell_text(tab, "B5", "verdict") == "0.01 m too shallow"
  set_margin(tab, "0.2")
  expect tab.texts(css(".headline")) == ["B5, Middle is the snuggest of 6"]
}

test "a wider margin flags guests, and a blank or negative one isn't taken" {
  tab = open_office()
  set_margin(tab, "0.5")
  expect has_announced(tab, "Kittiwake and Dabchick must move.") and guests(tab) == first_guests
  set_margin(tab, each("", "-1"))
  tab.reload()
  expect tab.value(css("#margin")) == "0.50"
}

test "Undo and Redo say what they did" {
  tab = open_office()
  take_call(tab, "Tern", "{tern} 3")
  tab.press("enter")
  edit_cell(tab, "B6", "depth", "2.5")
  tab.press("ctrl+z")
  expect cell_text(tab, "B6", "depth") == "2.60"
  tab.click("Undo")
  expect has_announced(tab, "Undone: Placed Tern in B6 for 3 nights.")
  expect guests(tab) == first_guests and tab.is_disabled("Undo")
  tab.click("Redo")
  expect has_announced(tab, "Redone: Placed Tern") and cell_text(tab, "B6", "guest") == "Tern"
}

test "Undo never erases another tab's work" {
  tab = open_office()
  tab.click("Check out Petrel")
  renamed = (tab.stored(:unsent, "marina") else "").replace("Dabchick", "Coot")
  tab.store(:unsent, "marina", renamed, is_heard: false)
  tab.click("Undo")
  expect guests(tab) == "A3 Coot, B3 Kittiwake, C4 Morgenster" and tab.is_disabled("Undo")
}

test "Reset asks first, and can be undone" {
  tab = open_office()
  tab.click("Check out Petrel")
  tab.click("Reset")
  tab.press("escape")
  expect cell_text(tab, "Q2", "guest") == ""
  tab.click("Reset")
  tab.click("Replace them")
  expect has_announced(tab, "Went back to the sample marina.") and guests(tab) == first_guests
  tab.click("Undo")
  expect cell_text(tab, "Q2", "guest") == ""
}

test "a damaged save is reported, and isn't written over just by opening the page" {
  tab = open_office()
  tab.store(:unsent, "marina", "flotsam")
  tab.reload()
  expect tab.has_text(css(".alert"), "can't be read")
  expect tab.stored(:unsent, "marina") == "flotsam"
}

test "when the browser can't save, the page says so and still keeps its guests" {
  tab = open_office()
  tab.set_storage_full(true)
  take_call(tab, "Tern", "{tern} 3")
  tab.press("enter")
  tab.click("Check out Petrel")
  expect tab.has_text(css("body"), "couldn't be saved")
  expect guests(tab) == "A3 Dabchick, B3 Kittiwake, B6 Tern, C4 Morgenster"
}
