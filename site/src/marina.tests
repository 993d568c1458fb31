import ./fixtures { ann, bo, nights, sloop, small_marina, today }

test "a visitor is placed only if every night is free" {
  var marina = small_marina()
  expect marina.place("Tern", sloop, nights(4), 0) fails Unsuitable { berth: "Away", .. }
  expect marina.place("Tern", sloop, nights(1), 1) fails Unsuitable { berth: "Home", .. }
  expect marina == small_marina()

  id = marina.place("Tern", sloop, nights(3), 0)
  expect marina.guests[id]
    == Guest { name: "Tern", boat: sloop, berth: 0, arrived: 100, leaves: 103 }
}

test "a guest keeps the berth until checked out, even after the day for leaving" {
  var marina = small_marina()
  id = marina.place("Tern", sloop, nights(1), 2)
  later = Stay { from: 105, until: 106 }
  expect marina.obstacles(2, sloop, later, 105) == [:taken("Tern", 101)]
  marina.check_out(id)
  expect marina.obstacles(2, sloop, later, 105) == []
  expect marina.check_out(id) fails GuestHasGone {}
}

test "a refused move leaves the boat where it was" {
  var marina = small_marina()
  id = marina.place("Tern", sloop, nights(4), 2)
  before = marina
  expect marina.move(id, each(0..4), today) fails Unsuitable { .. }
  expect marina == before
}

test "a move frees the old berth" {
  var marina = small_marina()
  id = marina.place("Tern", sloop, nights(3), 2)
  marina.move(id, 0, today)
  expect marina.guest_in(0) == id and marina.guest_in(2) is none
}

test "an overdue guest can't be moved in on top of a holder who has come back" {
  var marina = small_marina()
  id = marina.place("Tern", sloop, nights(1), 2)
  expect marina.move(id, 0, 103) fails Unsuitable { berth: "Away", .. }
}

test "saved text that puts two guests in one berth isn't read" {
  var marina = small_marina()
  _ = marina.place("Tern", sloop, nights(1), 0)
  _ = marina.place("Skua", sloop, nights(1), 2)
  saved = json.encode(marina)
  expect json.try_decode<Marina>(saved) == marina
  expect json.try_decode<Marina>(saved.replace(`"berth":2`, `"berth":0`)) is none
}

test "a stay can grow up to the holder's return, and no further" {
  var marina = small_marina()
  id = marina.place("Tern", sloop, nights(1), 0)
  marina.set_leaving_day(id, 103, today)
  expect marina.set_leaving_day(id, 104, today) fails Unsuitable { berth: "Away", .. }
  expect marina.guests[id].leaves == 103
}

test "a stay can grow to 365 nights from its first, whenever that's asked" {
  var marina = small_marina()
  id = marina.place("Tern", sloop, nights(1), 2)
  asked_on = today + each(0, 200)
  marina.set_leaving_day(id, 465, asked_on)
  expect marina.set_leaving_day(id, 466, asked_on) fails StayTooLong { guest: "Tern", latest: 465 }
  expect marina.guests[id].leaves == 465
}

// This is how the page saved a marina before it kept arrivals, or held the Leaves cell to the
// limit.
const older_save = `{"berths":[{"name":"Q2","dock":"Quay","length":13.50,"width":4.50,`
  + `"depth":2.50}],"guests":[[0,{"name":"Petrel","boat":{"length":12.20,"beam":3.90,`
  + `"draft":1.80},"berth":0,"leaves":9000}]],"margin":0.30,"next_id":1}`

test "an overlong stay in an older save is kept, and can shrink but not grow" {
  var marina = json.decode<Marina>(older_save)
  expect marina.set_leaving_day(0, 9001, today) fails StayTooLong { latest: 9000, .. }
  marina.set_leaving_day(0, 8000, today)
  marina.set_leaving_day(0, 101, today)
  expect marina.set_leaving_day(0, 466, today) fails StayTooLong { latest: 465, .. }
  expect marina.set_leaving_day(0, 465, today) succeeds
}
