// Saving, Undo and Redo.
import test_tabs { css }
import ./helpers/opening { open_office }
import ./helpers/reading { booked, cell_text, first_guests, guests, has_announced }
import ./helpers/typing { book_tern, edit_cell, take_call, tern }

with test_tabs

test "Undo and Redo name each of several steps, and a refused change isn't one" {
  tab = open_office()
  tab.click("Check out Petrel")
  edit_cell(tab, "A1", "depth", "1.3")
  edit_cell(tab, "A1", "name", "B3")
  tab.press("ctrl+z")
  expect has_announced(tab, "Undone: Changed the depth at A1.")
  tab.press("ctrl+z")
  expect has_announced(tab, "Undone: Checked Petrel out of Q2.") and guests(tab) == first_guests
  tab.press("ctrl+shift+z")
  expect has_announced(tab, "Redone: Checked Petrel out of Q2.")
  expect cell_text(tab, "Q2", "guest") == "" and cell_text(tab, "A1", "depth") == "1.20"
}

// This is how the page saved a marina before it took bookings.
const older_save = `{"berths":[{"name":"Q2","dock":"Quay","length":13.50,"width":4.50,`
  + `"depth":2.50}],"guests":[[3,{"name":"Petrel","boat":{"length":12.20,"beam":3.90,`
  + `"draft":1.80},"berth":0,"arrived":20877,"leaves":20880}]],"margin":0.30,"next_id":4}`

test "a marina that was saved before there were bookings opens unchanged, and can take one" {
  tab = open_office()
  tab.store(:unsent, "marina", older_save)
  tab.reload()
  expect guests(tab) == "Q2 Petrel" and cell_text(tab, "Q2", "leaves") == "Wed Mar 3"
  expect booked(tab) == [] and tab.stored(:unsent, "marina") == older_save
  book_tern(tab, "Q2", "Mar 3", 2)
  expect guests(tab) == "Q2 Petrel" and booked(tab) == ["Tern Q2 Wed Mar 3 to Fri Mar 5"]
}

test "Undo and Redo say what they did" {
  tab = open_office()
  take_call(tab, "Tern", "{tern} 3")
  tab.press("enter")
  edit_cell(tab, "B6", "depth", "2.5")
  tab.press("ctrl+z")
  expect cell_text(tab, "B6", "depth") == "2.60"
  tab.click("Undo")
  expect has_announced(tab, "Undone: Placed Tern in B6 for 3 nights.")
  expect guests(tab) == first_guests and tab.is_disabled("Undo")
  tab.click("Redo")
  expect has_announced(tab, "Redone: Placed Tern") and cell_text(tab, "B6", "guest") == "Tern"
}

test "Undo never erases another tab's work" {
  tab = open_office()
  tab.click("Check out Petrel")
  renamed = (tab.stored(:unsent, "marina") else "").replace("Dabchick", "Coot")
  tab.store(:unsent, "marina", renamed, is_heard: false)
  tab.click("Undo")
  expect guests(tab) == "A3 Coot, B3 Kittiwake, C4 Morgenster" and tab.is_disabled("Undo")
}

test "a damaged save is reported, and isn't written over just by opening the page" {
  tab = open_office()
  tab.store(:unsent, "marina", "flotsam")
  tab.reload()
  expect tab.has_text(css(".alert"), "can't be read")
  expect tab.stored(:unsent, "marina") == "flotsam"
}

test "when the browser can't save, the page says so and still keeps its guests" {
  tab = open_office()
  tab.set_storage_full(true)
  take_call(tab, "Tern", "{tern} 3")
  tab.press("enter")
  tab.click("Check out Petrel")
  expect tab.has_text(css("body"), "couldn't be saved")
  expect guests(tab) == "A3 Dabchick, B3 Kittiwake, B6 Tern, C4 Morgenster"
}
