// One more night, for guests who are due out.
import ./berths { fits, is_holder_away }
import ./bookings { is_booked }
import ./days { Day }
import ./marina { Guest, GuestHasGone, GuestId, Marina, StayTooLong, Unsuitable }

pub data Departure { key id: GuestId, guest: Guest }

// His stay has been lengthened already, perhaps in another tab.
pub data NotDueOut {}

pub type Refusal = unsuitable(Unsuitable) | too_long(StayTooLong) | not_due_out | has_gone
pub type Refusals = Map<GuestId, Refusal>

// `staying` are the guests who now leave tomorrow.
pub data Outcome { staying: List<GuestId>, refused: Refusals }

pub fn due_out(marina: Marina, today: Day) -> List<Departure> {
  claim every it in result {
    marina.guests.get(it.id) == it.guest and it.guest.leaves <= today
  }

  claim every id, guest in marina.guests {
    if guest.leaves <= today { result.has(Departure { id, guest }) }
  }

  var found = List<Departure>()
  for id, guest in marina.guests {
    if guest.leaves <= today { found.push(Departure { id, guest }) }
  }

  found
}

// He's due out, and tonight could be promised to him as it could in any longer stay.
spec fn can_stay(marina: Marina, guest: Guest, today: Day) -> Bool {
  berth = marina.berths[guest.berth]
  guest.leaves <= today
    and fits(guest.boat, berth, marina.margin)
    and is_holder_away(berth, today)
    and not is_booked(marina.bookings, guest.berth, today, today, none)
    and today < (guest.arrived else today) + 365
}

pub fn give(edit marina: Marina, id: GuestId, today: Day) {
  spec before = old marina
  claim succeeds == (before.guests.get(id) is some(was) and can_stay(before, was, today))
  claim if fails { identical(marina, before) }
  claim if succeeds {
    marina.guests.get(id) == Guest { ..before.guests[id], leaves: today + 1 }
  }

  if marina.guest(id).leaves > today { fail NotDueOut {} }
  marina.set_leaving_day(id, today + 1, today)
}

// A guest who is refused doesn't hold up the rest.
pub fn give_each(edit marina: Marina, asked: [GuestId], today: Day) -> Outcome {
  spec before = old marina
  claim every id: GuestId {
    result.staying.has(id)
      == (asked.has(id) and before.guests.get(id) is some(was) and can_stay(before, was, today))
  }

  claim every id, was in before.guests {
    marina.guests.get(id)
      == if result.staying.has(id) { Guest { ..was, leaves: today + 1 } } else { was }
  }

  claim every id in asked { result.staying.has(id) or result.refused.has(id) }

  // The harm: a stay that's cut short, a change that isn't reported, or a berth promised twice.
  claim only_lengthens_stays_that_are_due(before, marina, today)
  claim every id, was in before.guests { result.staying.has(id) == (marina.guests.get(id) != was) }
  claim if before.promises_once_from(today) { marina.promises_once_from(today) }

  var staying = List<GuestId>(), refused = Map<GuestId, Refusal>()
  for i, id in asked {
    invariant every it: GuestId {
      staying.has(it)
        == (asked[..i].has(it)
          and before.guests.get(it) is some(was)
          and can_stay(before, was, today))
    }

    invariant every it, was in before.guests {
      marina.guests.get(it)
        == if staying.has(it) { Guest { ..was, leaves: today + 1 } } else { was }
    }

    give(edit marina, id, today) catch failure {
      refused[id] = match failure {
        Unsuitable(it) => :unsuitable(it)
        StayTooLong(it) => :too_long(it)
        NotDueOut(_) => :not_due_out
        GuestHasGone(_) => :has_gone
      }

      continue
    }

    staying.push(id)
  }

  Outcome { staying, refused }
}

// Nothing differs but the leaving days of guests who were due out, and none of those is earlier.
pub spec fn only_lengthens_stays_that_are_due(was: Marina, now: Marina, today: Day) -> Bool {
  keeps_guests = every id, guest in was.guests {
    now.guests.get(id) is some(it)
      and it == Guest { ..guest, leaves: it.leaves }
      and (it.leaves == guest.leaves or (guest.leaves <= today and it.leaves > guest.leaves))
  }

  adds_none = every id, _ in now.guests { was.guests.has(id) }
  keeps_guests
    and adds_none
    and now.berths == was.berths
    and now.bookings == was.bookings
    and now.margin == was.margin
    and now.next_id == was.next_id
}
