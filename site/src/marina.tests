import ./fixtures { ann, bo, nights, sloop, small_marina, today }

test "a visitor is placed only if every night is free" {
  var marina = small_marina()
  expect marina.place("Tern", sloop, nights(4), 0) fails Unsuitable { berth: "Away", .. }
  expect marina.place("Tern", sloop, nights(1), 1) fails Unsuitable { berth: "Home", .. }
  expect marina == small_marina()

  id = marina.place("Tern", sloop, nights(3), 0)
  expect marina.guests[id] == Guest { name: "Tern", boat: sloop, berth: 0, leaves: 103 }
}

test "a guest keeps the berth until checked out, even after the day for leaving" {
  var marina = small_marina()
  id = marina.place("Tern", sloop, nights(1), 2)
  later = Stay { from: 105, until: 106 }
  expect marina.obstacles(2, sloop, later) == [:taken("Tern", 101)]
  marina.check_out(id)
  expect marina.obstacles(2, sloop, later) == []
  expect marina.check_out(id) fails GuestHasGone {}
}

test "a refused move leaves the boat where it was" {
  var marina = small_marina()
  id = marina.place("Tern", sloop, nights(4), 2)
  before = marina
  expect marina.move(id, each(0..4), today) fails Unsuitable { .. }
  expect marina == before
}

test "a move frees the old berth" {
  var marina = small_marina()
  id = marina.place("Tern", sloop, nights(3), 2)
  marina.move(id, 0, today)
  expect marina.guest_in(0) == id and marina.guest_in(2) is none
}

test "an overdue guest can't be moved in on top of a holder who has come back" {
  var marina = small_marina()
  id = marina.place("Tern", sloop, nights(1), 2)
  expect marina.move(id, 0, 103) fails Unsuitable { berth: "Away", .. }
}

test "saved text that puts two guests in one berth isn't read" {
  var marina = small_marina()
  _ = marina.place("Tern", sloop, nights(1), 0)
  _ = marina.place("Skua", sloop, nights(1), 2)
  saved = json.encode(marina)
  expect json.try_decode<Marina>(saved) == marina
  expect json.try_decode<Marina>(saved.replace(`"berth":2`, `"berth":0`)) is none
}

test "a stay can grow up to the holder's return, and no further" {
  var marina = small_marina()
  id = marina.place("Tern", sloop, nights(1), 0)
  marina.set_leaving_day(id, 103)
  expect marina.set_leaving_day(id, 104) fails Unsuitable { berth: "Away", .. }
  expect marina.guests[id].leaves == 103
}
