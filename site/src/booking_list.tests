import test_tabs { css }
import ./helpers/filling { behind_its_back }
import ./helpers/opening { open_office, skip_days }
import ./helpers/reading {
  berth_order, booked, cell_text, first_guests, guests, has_announced, messages,
}
import ./helpers/typing { book_tern, set_dates, take_later_call, tern }

with test_tabs

test "bookings are listed by arrival, and Reset can be undone" {
  tab = open_office()
  expect booked(tab) == []
  book_tern(tab, "Q3", "Mar 9", 1)
  book_tern(tab, "Q3", "Mar 4", 5)
  listed: List<Text> = ["Tern Q3 Thu Mar 4 to Tue Mar 9", "Tern Q3 Tue Mar 9 to Wed Mar 10"]
  expect booked(tab) == listed

  tab.click("Reset")
  expect tab.has_text(css("dialog"), "bookings")
  tab.click("Replace them")
  expect booked(tab) == []
  tab.click("Undo")
  expect booked(tab) == listed
}

test "a boat that's due in can't check in until the last guest has gone" {
  set_time_limit(120s)
  var tab = open_office()
  book_tern(tab, "Q2", "Mar 2", 3)
  expect tab.count(css(".due-in")) == 0

  skip_days(edit tab, 1)
  expect tab.texts(css(".due-in p")) == ["Tern is due in at Q2 today."]
  tab.click("Check in Tern")
  expect has_announced(tab, "Nothing was changed. Q2 won't do: Petrel not checked out.")
  expect guests(tab) == first_guests and tab.is_disabled("Undo")

  tab.click("Check out Petrel")
  expect cell_text(tab, "Q2", "status") == "Booked"
  tab.click("Check in Tern at Q2")
  expect has_announced(tab, "Checked Tern in to Q2, until Fri Mar 5.")
  expect cell_text(tab, "Q2", "guest") == "Tern" and cell_text(tab, "Q2", "leaves") == "Fri Mar 5"
  expect booked(tab) == [] and tab.count(css(".due-in")) == 0
}

test "a boat can come early, and one that never comes stays listed until it's canceled" {
  set_time_limit(120s)
  var tab = open_office()
  book_tern(tab, "C3", "Mar 4", 2)
  tab.click("Check in Tern")
  expect cell_text(tab, "C3", "guest") == "Tern" and cell_text(tab, "C3", "leaves") == "Sat Mar 6"
  tab.click("Undo")
  expect guests(tab) == first_guests

  skip_days(edit tab, 4)
  expect tab.texts(css(".due-in p")) == ["Tern is due in at C3, and was expected yesterday."]
  skip_days(edit tab, 1)
  expect booked(tab) == ["Tern C3 Thu Mar 4 to today"] and tab.count(css(".due-in")) == 0
  expect tab.texts(css(".bookings td button")) == ["Cancel"]
  tab.click("Cancel the booking for Tern")
  expect booked(tab) == [] and has_announced(tab, "Canceled the booking for Tern in C3.")
  tab.click("Undo")
  expect booked(tab) == ["Tern C3 Thu Mar 4 to today"]
}

test "a double click on Cancel takes just one booking" {
  tab = open_office()
  for berth in ["C3", "Q3"] { book_tern(tab, berth, "Mar 4", 2) }
  tab.double_click(css(".bookings tr:has(b):not(tr:has(b) + tr) button", text: "Cancel"))
  expect booked(tab) == ["Tern Q3 Thu Mar 4 to Sat Mar 6"]
}

test "two tabs can't book the same nights, even if one still shows the offer" {
  set_time_limit(120s)
  (first, second) = (open_office(), open_office())
  untouched = first.stored(:unsent, "marina")
  take_later_call(second, "Fulmar", "{tern} 5", "Mar 6")
  book_tern(first, "B3", "Mar 6", 5)
  expect cell_text(second, "B3", "verdict") == "booked for Tern from Sat Mar 6"

  with_tern = first.stored(:unsent, "marina")
  second.store(:unsent, "marina", untouched)
  second.store(:unsent, "marina", with_tern, is_heard: false)
  second.click("Book in B3")
  expect has_announced(second, "Fulmar wasn't booked. B3 won't do: booked for Tern from Sat Mar 6.")

  for tab in [first, second] {
    tab.reload()
    tab.type("Search", "tern")
    expect booked(tab) == ["Tern B3 Sat Mar 6 to Thu Mar 11"] and berth_order(tab) == "B3"
  }
}

test "a booking that another tab has taken back isn't mistaken for a later one" {
  set_time_limit(120s)
  tab = open_office()
  book_tern(tab, "C3", "Mar 4", 2)
  behind_its_back(tab, () => {
    tab.click("Undo")
    book_tern(tab, "Q3", "Mar 4", 2)
  })

  tab.click(each("Check in Tern", "Cancel the booking for Tern"))
  expect has_announced(tab, "That booking has already been checked in or canceled.")
  expect booked(tab) == ["Tern Q3 Thu Mar 4 to Sat Mar 6"] and guests(tab) == first_guests
}

test "a boat can't check in so early that its stay would pass 365 nights" {
  tab = open_office()
  book_tern(tab, "Q3", "Mar 6", 3)
  tab.click("Move or change Tern")
  set_dates(tab, "Mar 6", "Mar 5, 2028")
  tab.click("Close")
  tab.click("Check in Tern")
  why = "A stay lasts up to 365 nights, so Tern has to leave by Feb 29, 2028."
  expect messages(tab).has("Nothing was changed. {why}")
  expect booked(tab) == ["Tern Q3 Sat Mar 6 to Mar 5, 2028"] and guests(tab) == first_guests
}
