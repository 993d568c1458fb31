import test_tabs { css }
import ./helpers/opening { open_office, skip_days }
import ./helpers/reading { booked, has_announced }
import ./helpers/typing { book_tern, edit_cell, set_dates, take_later_call }

with test_tabs

test "an early return flags a booking, and a move or a shorter stay clears the flag" {
  set_time_limit(120s)
  tab = open_office()
  book_tern(tab, "B3", "Mar 6", 5)
  edit_cell(tab, "B3", "returns", "Mar 9")
  expect has_announced(tab, "Changed the holder's return at B3. Tern must move.")
  expect tab.texts(css(".must-move p")) == [
    "The booking for Tern must move from B3: holder back Tue Mar 9. Booked from Sat Mar 6 until Thu Mar 11.",
  ]
  expect tab.texts(css(".refuge")) == ["Q2", "C3", "Q3"]
    and tab.count(css(".bookings .flagged")) == 1

  tab.click("Move the booking for Tern to Q2")
  expect booked(tab) == ["Tern Q2 Sat Mar 6 to Thu Mar 11"]
    and tab.count(css(".must-move, .flagged")) == 0
  tab.click("Undo")
  expect booked(tab) == ["Tern B3 Sat Mar 6 to Thu Mar 11"] and tab.count(css(".must-move")) == 1

  tab.click("Move or change Tern")
  set_dates(tab, "Mar 6", "Mar 10")
  expect has_announced(tab, "until Wed Mar 10.") and tab.count(css(".must-move")) == 1
  set_dates(tab, "Mar 6", "Mar 9")
  expect tab.count(css(".must-move")) == 0
}

test "a guest who is past his leaving day flags tonight's booking until he's checked out" {
  set_time_limit(120s)
  var tab = open_office()
  book_tern(tab, "Q2", "Mar 2", 3)
  expect tab.count(css(".must-move")) == 0
  skip_days(edit tab, 1)
  expect tab.has_text(css(".must-move"), "Tern must move from Q2: Petrel not checked out.")
  expect tab.texts(css(".refuge")) == ["B6", "C1", "C3", "Q3"] and tab.count(css(".due-in")) == 1
  tab.click("Check out Petrel")
  expect tab.count(css(".must-move")) == 0
}

type Fact = sounding | margin | size

test "a sounding, a margin or a corrected size is recorded, and names the booking that it upsets" {
  set_time_limit(120s)
  tab = open_office()
  book_tern(tab, "B3", "Mar 6", 5)
  tab.click("Move or check out Kittiwake")
  tab.click("Check out now")
  match Fact.all[each(0..Fact.all.size)] {
    :sounding => edit_cell(tab, "B3", "depth", "2.19")
    :margin => {
      tab.type(css("#margin"), "0.41")
      tab.press("enter")
    }
    :size => {
      tab.click("Move or change Tern")
      tab.type(css("#booking-draft"), "2.01")
      tab.click("Save details")
    }
  }

  expect has_announced(tab, "Tern must move.")
  expect tab.has_text(css(".board"), "Tern must move from B3: 0.01 m too shallow.")
}

test "the offer warns if it would take a flagged booking's only refuge" {
  tab = open_office()
  book_tern(tab, "B3", "Mar 6", 5)
  for berth in ["B3", "C3"] { edit_cell(tab, berth, "returns", "Mar 9") }
  edit_cell(tab, "Q2", "width", "3")
  take_later_call(tab, "Big", "18 5 2 2", "Mar 4")
  expect tab.count(css(".caution")) == 0
  tab.type(css("#nights"), "3")
  expect tab.texts(css(".caution")) == ["Tern must move, and has nowhere else to go."]
}
