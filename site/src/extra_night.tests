import ./berths { Boat }
import ./fixtures { nights, sloop, small_marina, stay, today }

// Guest 0 is in Ann's berth until day 101, and she's back on day 103. Guest 1 is in the open berth
// until day 102, and guest 2 in the tiny one until day 110.
fn with_three_guests() -> Marina {
  var marina = small_marina()
  _ = marina.place("Tern", sloop, nights(1), 0)
  _ = marina.place("Skua", sloop, nights(2), 2)
  _ = marina.place("Dab", Boat { ..sloop, length: 5 }, nights(10), 3)
  marina
}

fn leaving_days(marina: Marina) -> List<Day> { marina.guests.values().map(guest => guest.leaves) }

test "a guest is due out from his leaving day on" {
  marina = with_three_guests()
  expect due_out(marina, 100) == []
  expect due_out(marina, 101).map(it => it.id) == [0]
  expect due_out(marina, 109).map(it => it.id) == [0, 1]
}

test "those who are due out leave tomorrow, however late they are, and a longer stay stands" {
  var marina = with_three_guests()
  expect give_each(edit marina, [2, 1, 0], 102).staying == [1, 0]
  expect leaving_days(marina) == [103, 103, 110]
}

test "a guest gets a night only if it's asked for, and just one however often it is" {
  var marina = with_three_guests()
  expect give_each(edit marina, [], 102).staying == []
  expect give_each(edit marina, [1, 1], 102).staying == [1]
  expect give(edit marina, 1, 102) fails NotDueOut {}
  expect leaving_days(marina) == [101, 103, 110]
}

test "a guest who has gone, or whose holder is home, doesn't hold up the rest" {
  var marina = with_three_guests()
  marina.check_out(2)
  expect give(edit marina, 2, 103) fails GuestHasGone {}
  expect give(edit marina, 0, 103) fails Unsuitable { berth: "Away", .. }
  Outcome { staying, refused } = give_each(edit marina, [2, 0, 1], 103)
  expect staying == [1] and refused.keys() == [2, 0]
  expect refused[2] == :has_gone and refused[0] is :unsuitable(Unsuitable { berth: "Away", .. })
  expect leaving_days(marina) == [101, 104]
}

test "a booking stands in the way only if it holds tonight" {
  var marina = with_three_guests()
  _ = marina.book("Fulmar", sloop, stay(103, 105), 2, today)
  expect give(edit marina, 1, 102) succeeds
  expect give(edit marina, 1, each(103, 104)) fails Unsuitable {
    obstacles: [:booked("Fulmar", 103)],
    ..,
  }

  expect give(edit marina, 1, 105) succeeds
}

test "a boat that no longer fits gets no more nights" {
  var marina = with_three_guests()
  marina.set_margin(0.6)
  expect give_each(edit marina, [0, 1], 102).staying == [1]
}

test "one more night can be a stay's 365th, but not its 366th" {
  var marina = with_three_guests()
  expect give(edit marina, 1, 464) succeeds
  expect give(edit marina, 1, 465) fails StayTooLong { guest: "Skua", latest: 465 }
}
