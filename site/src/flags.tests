import ./berths { Berth, Boat, Holder }
import ./fixtures { ann, nights, sloop, small_marina, today }

// Tern lies in Ann's berth until day 103.
fn with_ann_back_on(returns: Day?) -> Marina {
  var marina = small_marina()
  _ = marina.place("Tern", sloop, nights(3), 0)
  marina.set_berth(0, Berth { ..marina.berths[0], holder: Holder { ..ann, returns } })
  marina
}

test "a holder who comes home early flags her guest, and the flag names where he can go" {
  expect all(with_ann_back_on(103), today) == []

  returns: Day? = each(102, 100, 50, none)
  [flag] = all(with_ann_back_on(returns), today) else panic("expected one flag")
  expect flag.guest.name == "Tern" and flag.guest.berth == 0
  expect flag.obstacles == [:held(Holder { ..ann, returns })]
  expect flag.refuges == [2]
}

test "a guest isn't flagged on the day that he leaves and the holder returns, but is the day after" {
  expect all(with_ann_back_on(103), 103).size == 0
  expect all(with_ann_back_on(103), 104).size == 1
  expect all(with_ann_back_on(104), 104).size == 1
  expect all(with_ann_back_on(105), 104).size == 0
}

test "a wider margin flags a guest who no longer has enough water" {
  var marina = with_ann_back_on(103)
  marina.set_margin(0.5)
  expect all(marina, today) == []
  marina.set_margin(0.6)
  expect all(marina, today).map(flag => flag.obstacles) == [[:too_shallow(0.1)]]
}

test "the guest with the fewest places to go is listed first" {
  var marina = with_ann_back_on(101)
  id = marina.place("Dab", Boat { ..sloop, length: 5 }, nights(1), 3)
  marina.correct_guest(id, "Dab", Boat { ..sloop, length: 50 })
  expect all(marina, today).map(flag => flag.guest.name) == ["Dab", "Tern"]
}

test "leaving early is offered only when it would settle the matter" {
  expect all(with_ann_back_on(101), today)[0].early_leaving_day(today) == 101
  expect all(with_ann_back_on(99), today)[0].early_leaving_day(today) is none

  var aground = with_ann_back_on(101)
  aground.set_margin(1)
  expect all(aground, today)[0].early_leaving_day(today) is none
}
