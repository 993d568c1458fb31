import test_tabs { css }
import ./reading { book_tern, booked, has_announced, open_office }

with test_tabs

test "a refused move changes nothing, and an accepted one keeps the dates" {
  tab = open_office()
  book_tern(tab, "B3", "Mar 6", 5)
  saved = tab.stored(:unsent, "marina")
  tab.click("Move or change Tern")
  expect tab.is_visible("Booked in B3 from Sat Mar 6 until Thu Mar 11")
  tab.type("Move to", "B6: holder back Mon Mar 8")
  tab.click("Move")
  expect has_announced(tab, "Nothing was changed. B6 won't do: holder back Mon Mar 8.")
  expect tab.stored(:unsent, "marina") == saved

  tab.type("Move to", "Q2: will do")
  tab.click("Move")
  expect has_announced(tab, "Moved the booking for Tern from B3 to Q2.")
  expect booked(tab) == ["Tern Q2 Sat Mar 6 to Thu Mar 11"] and tab.count(css("dialog")) == 0
}

test "a booking isn't moved by a size that has been typed over" {
  tab = open_office()
  book_tern(tab, "B3", "Mar 6", 5)
  tab.click("Move or change Tern")
  tab.type("Move to", "Q2: will do")
  tab.type(css("#booking"), "Fulmar")
  tab.type(css("#booking-draft"), "2.4")
  expect tab.is_disabled("Move")
  tab.click("Save details")
  expect has_announced(tab, "Changed the details of Fulmar.") and tab.is_focused("Move to")
  tab.click("Move")
  expect has_announced(tab, "Q2 won't do: 0.20 m too shallow.")
  expect booked(tab) == ["Fulmar B3 Sat Mar 6 to Thu Mar 11"]
}

test "the card closes if another tab cancels its booking" {
  (tab, other) = (open_office(), open_office())
  book_tern(tab, "B3", "Mar 6", 5)
  tab.click("Move or change Tern")
  other.click("Cancel the booking for Tern")
  expect tab.count(css("dialog")) == 0
  other.click("Undo")
  expect tab.count(css("dialog")) == 0 and booked(tab).size == 1
}
