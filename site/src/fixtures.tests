// A marina that's small enough to work out answers for by hand.
import ./berths { Berth, Boat, Holder }
import ./days { Day, Stay }
import ./marina { Marina }

pub const today: Day = 100
pub const sloop = Boat { length: 9, beam: 3, draft: 1.5 }
pub const ann = Holder { name: "Ann", returns: 103 }
pub const bo = Holder { name: "Bo", returns: none }

pub fn nights(count: Int) -> Stay { Stay { from: today, until: today + count } }

pub fn stay(from: Day, until: Day) -> Stay { Stay { from, until } }

pub fn small_marina() -> Marina {
  berths: List<Berth> = [
    Berth { name: "Away", dock: "A", length: 10, width: 3.5, depth: 2, holder: ann },
    Berth { name: "Home", dock: "A", length: 10, width: 3.5, depth: 2, holder: bo },
    Berth { name: "Open", dock: "B", length: 15, width: 5, depth: 3 },
    Berth { name: "Tiny", dock: "B", length: 6, width: 3, depth: 2 },
  ]
  Marina(berths, 0.3)
}
