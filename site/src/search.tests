import ./berths { Berth, Holder }
import ./fixtures { ann, bo, nights, sloop, small_marina, today }

const plain = Berth { name: "Plain", dock: "A", length: 10, width: 4, depth: 3 }

test "the snuggest is the shortest, then the narrowest, the shallowest and the soonest needed" {
  berths: List<Berth> = [
    Berth { ..plain, name: "Long", length: 11, width: 3, depth: 2 },
    plain,
    Berth { ..plain, name: "Late", holder: Holder { ..ann, returns: 120 } },
    Berth { ..plain, name: "Soon", holder: ann },
    Berth { ..plain, name: "Shallow", depth: 2 },
    Berth { ..plain, name: "Narrow", width: 3.5, depth: 9 },
  ]
  names = suitable(Marina(berths, 0.3), sloop, nights(2), today).map(at => berths[at].name)
  expect names == ["Narrow", "Shallow", "Soon", "Late", "Plain", "Long"]
}

test "near misses come before berths that fail in several ways" {
  berths: List<Berth> = [
    Berth { ..plain, length: 5, holder: bo },
    Berth { ..plain, length: 5 },
    plain,
  ]
  expect ranked(Marina(berths, 0.3), sloop, nights(1), today) == [2, 1, 0]
}

test "every berth is ranked exactly once" (berths: List<Berth>, boat: Boat) {
  marina = Marina(berths, 0.3)
  expect ranked(marina, boat, nights(2), today).sorted() == marina.berth_ids()
}

test "the longest shorter stay ends on the day that the last holder returns" {
  later = Holder { ..ann, returns: 105 }
  marina = Marina([Berth { ..plain, holder: ann }, Berth { ..plain, holder: later }], 0.3)
  expect longest_shorter_stay(marina, sloop, nights(each(6, 30)), today) == nights(5)
  expect longest_shorter_stay(marina, Boat { ..sloop, beam: 5 }, nights(6), today) is none
  expect longest_shorter_stay(small_marina(), sloop, nights(1), today) is none
}
