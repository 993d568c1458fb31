// Editing the table on a touch screen.
import test_tabs { BrowserTab, css, role }
import ./helpers/opening { open_office, open_touch_screen }
import ./helpers/reading { cell, cell_text, messages }
import ./helpers/typing { leave_open, leave_open_by_touch }

with test_tabs

test "a tap on another cell saves an open date, as one step for Undo" {
  tab = open_touch_screen()
  leave_open_by_touch(tab, "B3", "returns", "Mar 3")
  tab.tap(cell("B2", "returns"))
  expect cell_text(tab, "B3", "returns") == "Wed Mar 3"
  expect messages(tab) == ["Changed the holder's return at B3. Kittiwake must move."]
  expect tab.texts(css(".must-move cite")) == ["Kittiwake"]
  tab.tap("Undo")
  expect tab.count(css(".must-move")) == 0 and tab.is_disabled("Undo")
}

test "a tap on another cell saves an open depth" {
  tab = open_touch_screen()
  leave_open_by_touch(tab, "B3", "depth", "2.1")
  tab.tap(cell("B2", "returns"))
  expect cell_text(tab, "B3", "depth") == "2.10"
  expect tab.has_text(css(".must-move"), "Kittiwake must move from B3: 0.10 m too shallow.")
}

test "a tap on another cell asks about a guest's new name" {
  tab = open_touch_screen()
  leave_open_by_touch(tab, "B3", "guest", "Fulmar")
  tab.tap(cell("B2", "returns"))
  expect tab.has_text(css("body"), "B3: Kittiwake becomes Fulmar.")
  tab.tap("Cancel")
  expect cell_text(tab, "B3", "guest") == "Kittiwake" and tab.is_disabled("Undo")
}

test "a tap on a heading doesn't edit the cell that was tapped before it" {
  tab = open_touch_screen(1366, 768)
  tab.tap(cell("A1", "name"))
  tab.tap(role(:button, "Berth"))
  expect tab.count(css(".sheet input")) == 0
}

// For each of B3's cells that can be edited, a text that's kept or asked about, and one that's not.
table Entry | good: Str | refused: Str {
  name      | "B9"      | "A1"
  dock      | "Outer"   | ""
  length    | "10"      | "long"
  width     | "4.2"     | "-1"
  depth     | "2.1"     | "deep"
  holder    | ""        | "Maggie Carne"
  returns   | "Mar 3"   | "27/28 March"
  guest     | "Fulmar"  | ""
  leaves    | "Mar 8"   | "Mar 20"
}

fn outcome(tab: BrowserTab) -> (Text?, List<Text>) {
  (tab.stored(:unsent, "marina"), tab.texts(css(".toast, .grid-news, dialog, .notices")))
}

test "in every column, a tap on another cell keeps, refuses or asks just as a click does" {
  set_time_limit(180s)
  entry = Entry.all[each(0..Entry.all.size)]
  (mouse, finger) = (open_office(), open_touch_screen(1500, 2000))
  untouched = finger.stored(:unsent, "marina")
  other = cell("B2", Entry.all[(Int(entry) + 4) % Entry.all.size].name)
  for text in [entry.refused, entry.good] {
    expect finger.stored(:unsent, "marina") == untouched
    leave_open(mouse, "B3", entry.name, text)
    mouse.click(other)
    leave_open_by_touch(finger, "B3", entry.name, text)
    finger.tap(other)
    expect outcome(finger) == outcome(mouse)
  }

  if entry is :holder | :guest { finger.tap("Make the change") }
  expect finger.stored(:unsent, "marina") != untouched
}
