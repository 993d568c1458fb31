const ann = Holder { name: "Ann", returns: 12 }
const slip = Berth { name: "A1", dock: "A", length: 10, width: 3.5, depth: 2.1, holder: ann }
const exact = Boat { length: 10, beam: 3.5, draft: 1.8 }

test "a boat that fills the berth exactly may stay until the day that the holder returns" {
  expect slip.obstacles(exact, 12, 0.3) == []
  expect slip.obstacles(exact, 13, 0.3) == [:held(ann)]
}

test "one centimeter too much is refused, and the margin counts as draft" {
  expect slip.obstacles(Boat { ..exact, length: 10.01 }, 12, 0.3) == [:too_short(0.01)]
  expect slip.obstacles(Boat { ..exact, beam: 3.51 }, 12, 0.3) == [:too_narrow(0.01)]
  expect slip.obstacles(Boat { ..exact, draft: 1.81 }, 12, 0.3) == [:too_shallow(0.01)]
  expect slip.obstacles(exact, 12, 0.31) == [:too_shallow(0.01)]
}

test "every reason is given, and not just the first" {
  found = slip.obstacles(Boat { length: 14, beam: 4.2, draft: 2.3 }, 20, 0.3)
  expect found == [:too_short(4), :too_narrow(0.7), :too_shallow(0.5), :held(ann)]
}

test "a holder with no return date is at home, and a berth with no holder is always clear" {
  expect not Berth { ..slip, holder: Holder { ..ann, returns: none } }.is_clear_until(1)
  expect Berth { ..slip, holder: none }.is_clear_until(1_000_000)
}
