import test_tabs { css, open_tab }
import ./helpers/opening { open_office }
import ./helpers/reading { cell, cell_text, first_guests, guests, has_announced, messages }

with test_tabs

test "a refused move leaves the boat where it was, and another berth can then be tried" {
  tab = open_office()
  tab.click("Move or check out Kittiwake")
  tab.type("Move to", "B4: holder back tomorrow")
  tab.click("Move")
  expect has_announced(tab, "B4 won't do: holder back tomorrow. The boat stays where it was.")
  expect guests(tab) == first_guests

  tab.type("Move to", "B6: will do")
  tab.click("Move")
  expect tab.count(css("dialog")) == 0
  expect guests(tab) == "A3 Dabchick, B6 Kittiwake, C4 Morgenster, Q2 Petrel"
}

test "correcting a boat's draft can flag it, and a half-made correction is dropped" {
  tab = open_office()
  tab.click("Move or check out Kittiwake")
  tab.type(css("#guest-beam"), "")
  expect tab.is_disabled("Save details")
  tab.click("Close")

  tab.click("Move or check out Kittiwake")
  expect tab.value(css("#guest-beam")) == "3.60"
  tab.type(css("#guest-draft"), "2.4")
  tab.click("Save details")
  expect tab.is_focused("Move to")
  tab.click("Close")
  expect tab.has_text(css(".must-move"), "0.40 m too shallow")
  expect tab.texts(css(".refuge")) == ["C1", "C3", "Q3"]
}

test "the card opens from the keyboard, and checking out frees the berth" {
  tab = open_office()
  tab.click(cell("B3", "status"))
  tab.press("enter")
  tab.click("Check out now")
  expect has_announced(tab, "Checked Kittiwake out of B3.")
  expect cell_text(tab, "B3", "status") == "Free 10 nights"
}

test "the card closes if another tab checks its guest out" {
  tab = open_office()
  tab.click("Move or check out Petrel")
  expect tab.count(css("dialog")) == 1
  open_tab("/").click("Check out Petrel")
  expect tab.count(css("dialog")) == 0 and cell_text(tab, "Q2", "status") == "Free"
}

test "a boat isn't moved to a berth that's too shallow for the draft just typed on its card" {
  tab = open_office()
  tab.click("Move or check out Kittiwake")
  tab.type("Move to", "B6: will do")
  tab.type(css("#guest-draft"), "2.9")
  tab.click("Move")
  expect guests(tab) == first_guests
  expect has_announced(tab, "B6 won't do: 0.60 m too shallow. The boat stays where it was.")
}

test "the card judges a move by the boat that it shows, and loses nothing that was typed" {
  set_time_limit(120s)

  // B6 is 12.00 by 4.10 m, and takes a draft of 2.30 m.
  (field, typed, will_do) = each(
    ("#guest", "Fulmar", true),
    ("#guest-length", "12.00", true),
    ("#guest-length", "12.01", false),
    ("#guest-beam", "4.11", false),
    ("#guest-draft", "2.30", true),
    ("#guest-draft", "deep", false),
  )
  tab = open_office()
  tab.click("Move or check out Kittiwake")
  tab.type("Move to", "B6: will do")
  tab.type(css(field), typed)
  is_offered = tab.count(css("option", text: "B6: will do")) == 1
  if tab.is_enabled("Move") { tab.click("Move") }
  expect is_offered == will_do and (cell_text(tab, "B6", "guest") != "") == will_do

  if will_do { tab.click(css("[data-berth='B6'] .guest button")) }
  expect tab.value(css(field)) == typed
}

test "no berth is judged while the boat's size can't be read" {
  tab = open_office()
  tab.click("Move or check out Kittiwake")
  tab.type(css("#guest-draft"), "deep")
  expect tab.count(css("option", text: "C3: needs the boat's size")) == 1
}

test "Move saves new details first, as a step of their own for Undo" {
  tab = open_office()
  tab.click("Move or check out Kittiwake")
  tab.type("Move to", "B6: will do")
  tab.type(css("#guest-draft"), "2")
  tab.click("Move")
  tab.click("Undo")
  expect messages(tab).has("Undone: Moved Kittiwake from B3 to B6.")
  tab.click("Undo")
  expect messages(tab).has("Undone: Changed the details of Kittiwake.")
  tab.click("Redo")
  expect messages(tab).has("Redone: Changed the details of Kittiwake.")
  expect guests(tab) == first_guests
}

test "the card stays closed when a check-out is undone" {
  tab = open_office()
  tab.click("Move or check out Kittiwake")
  tab.click("Check out now")
  tab.click("Undo")
  expect messages(tab).has("Undone: Checked Kittiwake out of B3.")
  expect guests(tab) == first_guests and tab.count(css("dialog")) == 0
}
