// Editing the table on a touch screen.
import test_tabs { css }
import ./reading { cell, cell_text, leave_open_by_touch, messages, open_touch_screen }

with test_tabs

test "a tap on another cell saves an open date, as one step for Undo" {
  tab = open_touch_screen()
  leave_open_by_touch(tab, "B3", "returns", "Mar 3")
  tab.tap(cell("B2", "returns"))
  expect cell_text(tab, "B3", "returns") == "Wed Mar 3"
  expect messages(tab) == ["Changed the holder's return at B3. Kittiwake must move."]
  expect tab.texts(css(".must-move cite")) == ["Kittiwake"]
  tab.tap("Undo")
  expect tab.count(css(".must-move")) == 0 and tab.is_disabled("Undo")
}

test "a tap on another cell saves an open depth" {
  tab = open_touch_screen()
  leave_open_by_touch(tab, "B3", "depth", "2.1")
  tab.tap(cell("B2", "returns"))
  expect cell_text(tab, "B3", "depth") == "2.10"
  expect tab.has_text(css(".must-move"), "Kittiwake must move from B3: 0.10 m too shallow.")
}

test "a tap on another cell asks about a guest's new name" {
  tab = open_touch_screen()
  leave_open_by_touch(tab, "B3", "guest", "Fulmar")
  tab.tap(cell("B2", "returns"))
  expect tab.has_text(css("body"), "B3: Kittiwake becomes Fulmar.")
  tab.tap("Cancel")
  expect cell_text(tab, "B3", "guest") == "Kittiwake" and tab.is_disabled("Undo")
}
