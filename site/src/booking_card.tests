import test_tabs { css }
import ./helpers/opening { open_office }
import ./helpers/reading { booked, has_announced, messages }
import ./helpers/typing { book_tern, edit_cell, set_dates }

with test_tabs

test "a refused move changes nothing, and an accepted one keeps the dates" {
  tab = open_office()
  book_tern(tab, "B3", "Mar 6", 5)
  saved = tab.stored(:unsent, "marina")
  tab.click("Move or change Tern")
  expect tab.is_visible("Booked in B3 from Sat Mar 6 until Thu Mar 11")
  tab.type("Move to", "B6: holder back Mon Mar 8")
  tab.click("Move")
  expect has_announced(tab, "Nothing was changed. B6 won't do: holder back Mon Mar 8.")
  expect tab.stored(:unsent, "marina") == saved

  tab.type("Move to", "Q2: will do")
  tab.click("Move")
  expect has_announced(tab, "Moved the booking for Tern from B3 to Q2.")
  expect booked(tab) == ["Tern Q2 Sat Mar 6 to Thu Mar 11"] and tab.count(css("dialog")) == 0
}

test "a booking isn't moved by a size that has been typed over" {
  tab = open_office()
  book_tern(tab, "B3", "Mar 6", 5)
  tab.click("Move or change Tern")
  tab.type("Move to", "Q2: will do")
  tab.type(css("#booking"), "Fulmar")
  tab.type(css("#booking-draft"), "2.4")
  expect tab.is_disabled("Move")
  tab.click("Save details")
  expect has_announced(tab, "Changed the details of Fulmar.") and tab.is_focused("Move to")
  tab.click("Move")
  expect has_announced(tab, "Q2 won't do: 0.20 m too shallow.")
  expect booked(tab) == ["Fulmar B3 Sat Mar 6 to Thu Mar 11"]
}

test "the card closes if another tab cancels its booking" {
  (tab, other) = (open_office(), open_office())
  book_tern(tab, "B3", "Mar 6", 5)
  tab.click("Move or change Tern")
  other.click("Cancel the booking for Tern")
  expect tab.count(css("dialog")) == 0
  other.click("Undo")
  expect tab.count(css("dialog")) == 0 and booked(tab).size == 1
}

test "a booking can grow into free nights alone, and that's one step for Undo" {
  tab = open_office()
  book_tern(tab, "B3", "Mar 7", 3)
  edit_cell(tab, "B3", "leaves", "Mar 7")
  tab.click("Move or change Tern")
  expect tab.value(css("#booking-arrives")) == "Mar 7" and tab.is_disabled("Save dates")
  for attempt in [
    ("Mar 6", "Mar 10", "B3 won't do: taken by Kittiwake."),
    ("Mar 7", "Mar 12", "B3 won't do: holder back Thu Mar 11."),
    ("Feb 27", "Mar 10", "That day has passed."),
    ("7/3", "Mar 10", "Arrives: Write the month as a word"),
    ("Mar 7", "", "Leaves: Write a day such as"),
  ] {
    set_dates(tab, attempt.0, attempt.1)
    expect has_announced(tab, "Nothing was changed. {attempt.2}")
  }

  set_dates(tab, "Mar 7", "Mar 11")
  expect has_announced(tab, "Tern is now booked from Sun Mar 7 until Thu Mar 11.")
  tab.click("Close")
  expect booked(tab) == ["Tern B3 Sun Mar 7 to Thu Mar 11"]
  tab.click("Undo")
  expect booked(tab) == ["Tern B3 Sun Mar 7 to Wed Mar 10"]
}

test "dates that aren't saved hold up a move, and are kept while the details are saved" {
  tab = open_office()
  book_tern(tab, "B3", "Mar 7", 3)
  tab.click("Move or change Tern")
  tab.type("Move to", "Q2: will do")
  tab.type(css("#booking-leaves"), "Mar 11")
  expect tab.is_disabled("Move")
  tab.type(css("#booking-draft"), "2")
  expect tab.is_disabled("Save dates")
  for button in ["Save details", "Save dates", "Move"] { tab.click(button) }
  expect booked(tab) == ["Tern Q2 Sun Mar 7 to Thu Mar 11"]
}

test "a blank Arrives on the card means tonight, and then doesn't hold up a move" {
  tab = open_office()
  book_tern(tab, "C3", "Mar 4", 2)
  tab.click("Move or change Tern")
  set_dates(tab, "", "Mar 6")
  expect booked(tab) == ["Tern C3 today to Sat Mar 6"]
  tab.type(css("#booking-arrives"), "")
  tab.type("Move to", "Q3: will do")
  expect tab.is_disabled("Save dates") and tab.is_enabled("Move")
}

test "a booking's new dates have to give it from 1 to 365 nights" {
  tab = open_office()
  book_tern(tab, "Q3", "Mar 6", 3)
  tab.click("Move or change Tern")
  for (leaves, news) in [
    ("Mar 6", "Nothing was changed. A boat has to leave after the day that it arrives."),
    ("Mar 6, 2028", "Nothing was changed. A stay lasts up to 365 nights."),
    ("Mar 5, 2028", "Tern is now booked from Sat Mar 6 until Mar 5, 2028."),
  ] {
    tab.type(css("#booking-leaves"), leaves)
    tab.click("Save dates")
    expect messages(tab).has(news)
  }
}

test "the card says what has to be saved first, and judges a move by the size that's saved" {
  tab = open_office()
  book_tern(tab, "Q3", "Mar 6", 3)
  tab.click("Move or change Tern")
  tab.type(css("#booking-leaves"), "soon")
  expect tab.is_visible("Not a day") and tab.is_visible("Save these before a move.")
  tab.type(css("#booking-leaves"), "")
  expect tab.is_visible("needs a day")

  tab.type(css("#booking-leaves"), "Mar 9")
  tab.type(css("#booking-draft"), "deep")
  expect tab.is_visible("Save these before any other change.") and tab.is_disabled("Save details")
  expect not tab.is_visible("Save these before a move.")
  expect tab.count(css("option", text: "C3: will do")) == 1
}
