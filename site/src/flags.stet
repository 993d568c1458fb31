// Which guests have to move. This is worked out afresh from the marina and never saved, so no edit
// can forget to raise a flag or to lower one.
import ./berths { Obstacle, fits, is_holder_away }
import ./days { Day }
import ./marina { BerthId, Guest, GuestId, Marina }
import ./search

// `refuges` are the berths that would take the guest for the rest of the stay, snuggest first.
pub data Flag { key id: GuestId, guest: Guest, obstacles: List<Obstacle>, refuges: List<BerthId> }

// A guest who is overdue is taken to be staying tonight as well.
spec fn last_night(guest: Guest, today: Day) -> Int {
  if guest.leaves < today { today } else { guest.leaves - 1 }
}

pub spec fn must_move(marina: Marina, guest: Guest, today: Day) -> Bool {
  berth = marina.berths[guest.berth]
  not fits(guest.boat, berth, marina.margin) or not is_holder_away(berth, last_night(guest, today))
}

pub fn flag_for(marina: Marina, id: GuestId, today: Day) -> Flag? {
  claim (result is not none) == (marina.guests.get(id) is some(it) and must_move(marina, it, today))
  claim if result is some(flag) { flag.id == id and marina.guests.get(id) == flag.guest }
  claim if result is some(flag) {
    every at in 0..marina.berths.size {
      flag.refuges.has(at)
        == marina.can_take(at, flag.guest.boat, flag.guest.rest_of_stay(today), today)
    }
  }

  // That makes them snuggest first, with none named twice.
  claim if result is some(flag) {
    flag.refuges == search.suitable(marina, flag.guest.boat, flag.guest.rest_of_stay(today), today)
  }

  claim if result is some(flag) {
    berth = marina.berths[flag.guest.berth]
    gone_by = last_night(flag.guest, today) + 1
    every reason: Obstacle {
      flag.obstacles.has(reason)
        == berth.has_obstacle(reason, flag.guest.boat, gone_by, marina.margin)
    }
  }

  guest = try marina.guests.get(id)
  leaves = if guest.leaves < today { today + 1 } else { guest.leaves }
  obstacles = marina.berths[guest.berth].obstacles(guest.boat, leaves, marina.margin)
  if obstacles.is_empty() { return none }

  refuges = search.suitable(marina, guest.boat, guest.rest_of_stay(today), today)
  Flag { id, guest, obstacles, refuges }
}

// If the only trouble is a holder who isn't back yet, the guest could leave on her day instead.
pub fn Flag.early_leaving_day(self, today: Day) -> Day? {
  [:held(holder)] = @obstacles else return none
  day = try holder.returns
  if day >= today and day < @guest.leaves { day } else { none }
}

// The guest with the fewest places to go comes first, so that nobody else is given his only one.
pub fn all(marina: Marina, today: Day) -> List<Flag> {
  claim every flag in result { flag_for(marina, flag.id, today) == flag }
  claim every id, guest in marina.guests {
    if must_move(marina, guest, today) {
      any flag in result { flag.id == id }
    }
  }

  claim every i in 1..result.size { result[i - 1].refuges.size <= result[i].refuges.size }

  var found = List<Flag>()
  for id, _ in marina.guests {
    if flag_for(marina, id, today) is some(flag) { found.push(flag) }
  }

  found.sort_by(flag => (flag.refuges.size, flag.guest.berth))
  found
}

// The harm that flags are there to prevent.
pub proof fn nobody_is_caught_out(marina: Marina, id: GuestId, today: Day) {
  require marina.guests.has(id) and flag_for(marina, id, today) is none

  spec guest = marina.guests[id]
  spec berth = marina.berths[guest.berth]

  // A guest who has no flag stays afloat at low water, and is gone before the holder's first night.
  claim guest.boat.draft <= berth.depth
  claim if berth.holder is some(holder) {
    every night in today..guest.leaves { holder.returns is some(day) and night < day }
  }
}

// "End the stay" is never refused, only shortens the stay, and takes the flag down.
pub proof fn ending_the_stay_clears_the_flag(marina: Marina, id: GuestId, today: Day, day: Day) {
  require flag_for(marina, id, today)?.early_leaving_day(today) == day
  claim today <= day < marina.guests[id].leaves
  claim after_ending(marina, id, day, today) is some(after) and flag_for(after, id, today) is none
}

// It's offered whenever leaving sooner would do, and costs the guest no more nights than it must.
pub proof fn ending_the_stay_is_offered(marina: Marina, id: GuestId, today: Day, day: Day) {
  require flag_for(marina, id, today) is some(flag) and today <= day < flag.guest.leaves
  require not must_move(marina, Guest { ..marina.guests[id], leaves: day }, today)
  claim flag_for(marina, id, today)?.early_leaving_day(today) is some(offered) and offered >= day
}

// A move to any berth that a flag names is accepted, and takes the flag down.
pub proof fn moving_clears_the_flag(marina: Marina, id: GuestId, today: Day, to: BerthId) {
  require flag_for(marina, id, today) is some(flag) and flag.refuges.has(to)
  claim after_moving(marina, id, to, today) is some(after) and flag_for(after, id, today) is none
}

fn after_ending(take marina: Marina, id: GuestId, day: Day, today: Day) -> Marina? {
  marina.set_leaving_day(id, day, today) catch _ { return none }
  marina
}

fn after_moving(take marina: Marina, id: GuestId, to: BerthId, today: Day) -> Marina? {
  marina.move(id, to, today) catch _ { return none }
  marina
}
