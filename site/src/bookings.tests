import ./berths { Berth, Holder }
import ./fixtures { nights, sloop, small_marina, stay, today }
import ./marina { BookingHasLapsed, Guest, Marina, StayTooLong, Unsuitable }

const away = 0
const open = 2

// Tern is booked in the open berth for nights 104 to 106.
fn with_tern() -> (Marina, BookingId) {
  var haven = small_marina()
  id = haven.book("Tern", sloop, stay(104, 107), open, today) catch _ { panic("refused") }
  (haven, id)
}

test "one boat may arrive on the day that another leaves, and no sooner" {
  var haven = with_tern().0
  expect haven.obstacles(open, sloop, each(nights(5), stay(106, 108), stay(105, 106)), today)
    == [:booked("Tern", 104)]
  expect haven.place("Skua", sloop, nights(5), open) fails Unsuitable { .. }
  expect haven.book("Skua", sloop, stay(106, 108), open, today) fails Unsuitable { .. }
  expect haven == with_tern().0
  expect haven.place("Skua", sloop, nights(4), open) succeeds
  expect haven.book("Auk", sloop, stay(107, 108), open, today) succeeds
}

test "the reason names the earliest booking in the way, whichever was made first" {
  var haven = with_tern().0
  _ = haven.book("Auk", sloop, stay(102, 103), open, today)
  _ = haven.book("Skua", sloop, stay(108, 109), open, today)
  expect haven.obstacles(open, sloop, nights(20), today) == [:booked("Auk", 102)]
  expect haven.obstacles(open, sloop, stay(103, 120), today) == [:booked("Tern", 104)]
}

test "a booking needs the holder away, and an arrival within 365 days" {
  var haven = small_marina()
  expect haven.book("Tern", sloop, stay(102, 104), away, today) fails Unsuitable { .. }
  expect haven.book("Tern", sloop, stay(300, 301), 1, today) fails Unsuitable { berth: "Home", .. }
  expect haven.book("Tern", sloop, stay(99, 101), open, today) fails BadDates.past
  expect haven.book("Tern", sloop, stay(466, 467), open, today) fails BadDates.too_far
  expect haven.book("Tern", sloop, stay(465, 830), open, today) succeeds
}

test "an overdue guest holds tonight alone" {
  var haven = small_marina()
  _ = haven.place("Skua", sloop, nights(1), open)
  expect haven.obstacles(open, sloop, stay(103, 104), 103) == [:taken("Skua", 101)]
  expect haven.obstacles(open, sloop, stay(104, 105), 103) == []
}

test "a boat that doesn't come keeps its nights, until its leaving day" {
  haven = with_tern().0
  expect haven.obstacles(open, sloop, stay(106, 107), 106) == [:booked("Tern", 104)]
  expect haven.obstacles(open, sloop, stay(107, 108), 107) == []
}

test "a guest can't move or stay on into a booked night" {
  var haven = with_tern().0
  id = haven.place("Skua", sloop, nights(3), away)
  expect haven.move(id, open, 104) fails Unsuitable { berth: "Open", .. }
  haven.move(id, open, today)
  haven.set_leaving_day(id, 104, today)
  expect haven.set_leaving_day(id, 105, each(100, 104)) fails Unsuitable { .. }

  // Tern never came, and her nights are over by then.
  expect haven.set_leaving_day(id, 107, 107) succeeds
}

test "bookings are saved, and one in a berth that isn't there isn't read" {
  saved = json.encode(with_tern().0)
  expect json.try_decode<Marina>(saved) == with_tern().0
  expect json.try_decode<Marina>(saved.replace(`"berth":2`, `"berth":4`)) is none
}

test "a boat can check in early or late, and keeps its leaving day" {
  var (haven, id) = with_tern()
  day: Day = each(100, 104, 106)
  guest = haven.check_in(id, day)
  expect haven.guests[guest]
    == Guest { name: "Tern", boat: sloop, berth: open, arrived: day, leaves: 107 }
  expect haven.bookings.is_empty()
}

test "a boat can't check in over an earlier booking, or on its leaving day" {
  var (haven, id) = with_tern()
  _ = haven.book("Auk", sloop, stay(102, 103), open, today)
  expect haven.check_in(id, 102) fails Unsuitable { .. }
  expect haven.check_in(id, 107) fails BookingHasLapsed { boat: "Tern" }
  expect haven.check_in(id, 103) succeeds
}

test "checking in early can't make a stay of over 365 nights" {
  var haven = small_marina()
  id = haven.book("Tern", sloop, stay(101, 466), open, today)
  expect haven.check_in(id, 100) fails StayTooLong { latest: 465, .. }
  expect haven.check_in(id, 101) succeeds
}

test "a move needs just the nights that remain, and a booking isn't in its own way" {
  var (haven, id) = with_tern()
  haven.set_berth(away, haven.berths[open])
  _ = haven.book("Auk", sloop, stay(103, 105), away, today)
  expect haven.move_booking(id, open, today) succeeds
  expect haven.move_booking(id, away, 104) fails Unsuitable { .. }
  haven.move_booking(id, away, 105)
  expect haven.bookings[id] == Booking { ..with_tern().0.bookings[id], berth: away }
}

test "a booking whose leaving day has come can only be canceled" {
  var (haven, id) = with_tern()
  expect haven.move_booking(id, open, 107) fails BookingHasLapsed { .. }
  expect haven.correct_booking(id, "Auk", sloop, 107) fails BookingHasLapsed { .. }
  expect haven.cancel(id) succeeds
}

test "only the nights that are added are judged" {
  var (haven, id) = with_tern()
  haven.set_berth(open, Berth { ..haven.berths[open], holder: Holder { name: "Cy", returns: 105 } })
  expect haven.set_booking_dates(id, 104, 108, today) fails Unsuitable { .. }
  expect haven.set_booking_dates(id, 103, 107, today) succeeds

  haven.set_margin(2)
  expect haven.set_booking_dates(id, 102, 104, today) fails Unsuitable { .. }
  expect haven.set_booking_dates(id, 104, 106, today) succeeds
}

test "new dates keep to the slip's limits, but a late boat keeps its arrival" {
  var (haven, id) = with_tern()
  expect haven.set_booking_dates(id, 99, 107, today) fails BadDates.past
  expect haven.set_booking_dates(id, 466, 467, today) fails BadDates.too_far
  expect haven.set_booking_dates(id, 104, 104, today) fails BadDates.no_nights
  expect haven.set_booking_dates(id, 104, 470, today) fails BadDates.too_long
  expect haven.set_booking_dates(id, 104, 105, 106) fails BadDates.past
  expect haven.set_booking_dates(id, 107, 109, 107) fails BookingHasLapsed { .. }
  expect haven == with_tern().0
  expect haven.set_booking_dates(id, 104, each(106, 469), 106) succeeds
}

test "growing at both ends gives each reason once, and the earliest booking" {
  var (haven, id) = with_tern()
  _ = haven.book("Skua", sloop, stay(107, 108), open, today)
  _ = haven.book("Auk", sloop, stay(103, 104), open, today)
  haven.set_margin(2)
  haven.set_booking_dates(id, 103, 108, today) catch Unsuitable(refusal) {
    expect refusal.obstacles == [:too_shallow(0.5), :booked("Auk", 103)]
    return
  }

  panic("accepted")
}
