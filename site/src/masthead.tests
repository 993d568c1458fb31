import test_tabs { BrowserTab, css }
import ./helpers/opening { open_office }
import ./helpers/reading { cell_text, first_guests, guests, has_announced }
import ./helpers/typing { take_call, tern }

with test_tabs

fn set_margin(tab: BrowserTab, meters: Str) {
  tab.type(css("#margin"), meters)
  tab.press("enter")
}

test "the depth margin decides which berths are deep enough" {
  tab = open_office()
  take_call(tab, "Tern", "{tern} 3")
  set_margin(tab, "0.21")
  expect cell_text(tab, "B5", "verdict") == "0.01 m too shallow"
  set_margin(tab, "0.2")
  expect tab.texts(css(".headline")) == ["B5, Middle is the snuggest of 6"]
}

test "a wider margin flags guests, and a blank or negative one isn't taken" {
  tab = open_office()
  set_margin(tab, "0.5")
  expect has_announced(tab, "Kittiwake and Dabchick must move.") and guests(tab) == first_guests
  set_margin(tab, each("", "-1"))
  tab.reload()
  expect tab.value(css("#margin")) == "0.50"
}

test "Reset asks first, and can be undone" {
  tab = open_office()
  tab.click("Check out Petrel")
  tab.click("Reset")
  tab.press("escape")
  expect cell_text(tab, "Q2", "guest") == ""
  tab.click("Reset")
  tab.click("Replace them")
  expect has_announced(tab, "Went back to the sample marina.") and guests(tab) == first_guests
  tab.click("Undo")
  expect cell_text(tab, "Q2", "guest") == ""
}
