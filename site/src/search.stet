// Finds the berths that would take a boat, and puts them in order.
import ./berths { Boat }
import ./days { Day, Stay }
import ./marina { BerthId, Marina }

// For any one boat, the shorter berth is the snugger, then the narrower, then the shallower. Of two
// that are the same size, the one whose gap ends sooner wins, which saves the longer gap.
fn roominess(marina: Marina, at: BerthId, from: Day) -> (Int, Int, Int, Int) {
  berth = marina.berths[at]
  gap_ends = marina.gap_ends(at, from) else Int.max_value()
  (berth.length.units, berth.width.units, berth.depth.units, gap_ends)
}

spec fn is_no_roomier(marina: Marina, first: BerthId, second: BerthId, from: Day) -> Bool {
  (a, b) = (marina.berths[first], marina.berths[second])
  if a.length != b.length { return a.length < b.length }
  if a.width != b.width { return a.width < b.width }
  if a.depth != b.depth { return a.depth < b.depth }
  b_ends = marina.gap_ends(second, from) else return true
  marina.gap_ends(first, from) is some(a_ends) and a_ends <= b_ends
}

// Returns all the berths that would take the boat, and no others, with the snuggest first.
pub fn suitable(marina: Marina, boat: Boat, stay: Stay, today: Day) -> List<BerthId> {
  claim every at in result { marina.can_take(at, boat, stay, today) }
  claim every at in 0..marina.berths.size {
    if marina.can_take(at, boat, stay, today) { result.has(at) }
  }

  claim is_permutation(
    result,
    marina.berth_ids().filter(at => marina.can_take(at, boat, stay, today)),
  )
  claim every i in 1..result.size { is_no_roomier(marina, result[i - 1], result[i], stay.from) }

  var found = List<BerthId>()
  for at in marina.berth_ids() {
    if marina.obstacles(at, boat, stay, today).is_empty() { found.push(at) }
  }

  found.sort_by(at => roominess(marina, at, stay.from))
  found
}

// Returns every berth. The suitable ones come first, and then those with the fewest obstacles.
pub fn ranked(marina: Marina, boat: Boat, stay: Stay, today: Day) -> List<BerthId> {
  claim every i, at in suitable(marina, boat, stay, today) { result.get(i) == at }
  claim is_permutation(result, marina.berth_ids())

  best = suitable(marina, boat, stay, today)
  rest = marina.berth_ids().filter(at => not best.has(at))
  best + rest.sorted_by(at => marina.obstacles(at, boat, stay, today).size)
}

// For a boat that can't have all its nights, returns the most that any berth could give it.
pub fn longest_shorter_stay(marina: Marina, boat: Boat, wanted: Stay, today: Day) -> Stay? {
  claim if result is some(stay) { stay.from == wanted.from and stay.until < wanted.until }
  claim if result is some(stay) {
    any at in 0..marina.berths.size { marina.can_take(at, boat, stay, today) }
  }

  // No berth could give more than that, or even one night if nothing is offered.
  claim every until in (result?.until else wanted.from) + 1..wanted.until {
    every at in 0..marina.berths.size {
      not marina.can_take(at, boat, Stay { from: wanted.from, until }, today)
    }
  }

  for until in reverse wanted.from + 1..wanted.until {
    stay = Stay { from: wanted.from, until }
    if not suitable(marina, boat, stay, today).is_empty() { return stay }
  }

  none
}
