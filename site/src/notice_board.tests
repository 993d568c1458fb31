import test_tabs { BrowserTab, becomes_true, css, wait }
import ./helpers/opening { open_office, skip_days }
import ./helpers/reading { cell_text, first_guests, guests, has_announced, messages }
import ./helpers/typing { book_tern, edit_cell, leave_open, take_call }

with test_tabs

test "a holder who comes home early flags her guest, and one click moves him" {
  tab = open_office()
  edit_cell(tab, "B3", "returns", "Saturday")
  expect tab.count(css(".must-move")) == 0

  edit_cell(tab, "B3", "returns", "Friday")
  expect has_announced(tab, "Changed the holder's return at B3. Kittiwake must move.")
  expect tab.texts(css(".must-move p"))
    == ["Kittiwake must move from B3: holder back Fri Mar 5. Booked until Sat Mar 6."]
  expect tab.texts(css(".refuge")) == ["B6", "C1", "C3", "Q3"]
  expect cell_text(tab, "B3", "status") == "Guest must move" and guests(tab) == first_guests

  tab.click("Move Kittiwake to C1")
  expect guests(tab) == "A3 Dabchick, C1 Kittiwake, C4 Morgenster, Q2 Petrel"
  expect cell_text(tab, "C1", "leaves") == "Sat Mar 6"
  expect cell_text(tab, "B3", "status") == "Free 4 nights" and tab.count(css(".must-move")) == 0
}

test "a guest with nowhere to go keeps his berth and his flag until his stay is cut short" {
  tab = open_office()
  edit_cell(tab, "B3", "returns", "Friday")
  edit_cell(tab, "C4", "returns", "Thursday")
  edit_cell(tab, "C3", "returns", "")
  expect tab.texts(css(".must-move cite")) == ["Morgenster", "Kittiwake"]
  tab.click("Move Kittiwake to Q3")
  expect tab.is_visible("No berth would take this boat.")
  expect cell_text(tab, "C4", "guest") == "Morgenster"

  tab.click("End the stay Thu Mar 4")
  expect cell_text(tab, "C4", "leaves") == "Thu Mar 4" and tab.count(css(".must-move")) == 0
}

test "a berth that turns out to be too small flags its guest" {
  tab = open_office()
  edit_cell(tab, "A3", "width", "2.5")
  expect tab.has_text(css(".must-move"), "Dabchick must move from A3: 0.20 m too narrow.")
}

test "guests who are due out stay until checked out, and a double click takes just one" {
  set_time_limit(120s)
  tab = open_office()
  edit_cell(tab, "A3", "leaves", "tomorrow")
  wait(16h)
  expect tab.texts(css(".due-out p"))
    == ["Dabchick is due out of A3 today.", "Petrel was due out of Q2 yesterday."]
  tab.double_click("Check out Dabchick")
  expect guests(tab) == "B3 Kittiwake, C4 Morgenster, Q2 Petrel"
}

test "the keyboard can scroll to the last notice, whether or not the notices have buttons" {
  set_time_limit(120s)
  tab = open_office()
  for name in ["Tern", "Skua"] {
    take_call(tab, name, "5 2 0.5 1")
    tab.press("enter")
  }

  if each(true, false) { tab.click("Check out Petrel") }
  tab.type(css("#margin"), "5")
  tab.press("enter")
  tab.resize(each(1280, 1000), 650)

  tab.press_in("Try a sample call", "tab")
  tab.press("end")
  expect becomes_true(5s, () => {
    tab.bounding_box(css(".board li:last-child")).overlaps(tab.bounding_box(css(".board")))
  })
}

test "a notice that's raised by leaving a field doesn't push a button from under the click" {
  tab = open_office()
  if each(true, false) {
    tab.type(css("#margin"), "0.5")
  } else {
    leave_open(tab, "B3", "returns", "Friday")
  }

  tab.click("Group by dock")
  expect tab.is_checked("Group by dock") and tab.has_text(css(".board"), "Kittiwake must move")
}

fn heading(tab: BrowserTab) -> List<Text> { tab.texts(css(".notices h2")) }

test "the notices are counted whenever there are any" {
  set_time_limit(120s)
  var tab = open_office()
  book_tern(tab, "C3", "Mar 3", 2)
  skip_days(edit tab, 2)
  expect heading(tab) == ["To see to (3)"]
  tab.click("One more night for all")
  expect heading(tab) == ["To see to (1)"]
  tab.click("Check in Tern at C3")
  expect heading(tab) == []
}

test "guests and bookings that must move are counted too" {
  tab = open_office()
  book_tern(tab, "B3", "Mar 6", 2)
  edit_cell(tab, "B3", "returns", "Friday")
  expect heading(tab) == ["To see to (3)"] and tab.count(css(".board li")) == 3
}

test "one early return can flag a guest and a booking, and only the guest can end his stay" {
  tab = open_office()
  book_tern(tab, "B3", "Mar 6", 3)
  edit_cell(tab, "B3", "returns", "Mar 4")
  expect messages(tab).has("Changed the holder's return at B3. Kittiwake and Tern must move.")
  expect tab.texts(css(".must-move p")) == [
    "Kittiwake must move from B3: holder back Thu Mar 4. Booked until Sat Mar 6.",
    "The booking for Tern must move from B3: holder back Thu Mar 4. Booked from Sat Mar 6 until Tue Mar 9.",
  ]
  expect tab.texts(css(".must-move:nth-child(1) button"))
    == ["B6", "C1", "C3", "Q3", "End the stay Thu Mar 4"]
  expect tab.texts(css(".must-move:nth-child(2) button")) == ["Q2", "C3", "Q3"]
}
