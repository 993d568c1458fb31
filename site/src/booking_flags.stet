// Which bookings have to move. As with guests, this is worked out afresh and never saved.
import ./berths { Obstacle, fits, is_holder_away }
import ./bookings { Booking, BookingId }
import ./days { Day, Stay }
import ./marina { BerthId, Marina }
import ./search

// `stay` is the nights that remain, and `refuges` the berths that would take it, snuggest first.
pub data BookingFlag {
  key id: BookingId,
  booking: Booking,
  stay: Stay,
  obstacles: List<Obstacle>,
  refuges: List<BerthId>,
}

pub spec fn must_move(marina: Marina, booking: Booking, today: Day) -> Bool {
  berth = marina.berths[booking.berth]
  meets_the_holder = any night in today..booking.leaves {
    booking.holds(night, today) and not is_holder_away(berth, night)
  }

  meets_a_guest = booking.holds(today, today)
    and any _, guest in marina.guests { guest.berth == booking.berth and guest.leaves < today }

  today < booking.leaves
    and (not fits(booking.boat, berth, marina.margin) or meets_the_holder or meets_a_guest)
}

pub fn flag_for(marina: Marina, id: BookingId, today: Day) -> BookingFlag? {
  claim (result is not none)
    == (marina.bookings.get(id) is some(it) and must_move(marina, it, today))
  claim if result is some(flag) {
    flag.id == id
      and marina.bookings.get(id) == flag.booking
      and flag.booking.rest_of_stay(today) == flag.stay
  }

  claim if result is some(flag) {
    every at in 0..marina.berths.size {
      flag.refuges.has(at) == marina.can_take_besides(at, flag.booking.boat, flag.stay, today, id)
    }
  }

  // That makes them snuggest first, with none named twice.
  claim if result is some(flag) {
    flag.refuges == search.suitable(marina, flag.booking.boat, flag.stay, today)
  }

  claim if result is some(flag) {
    Booking { boat, berth, arrives, leaves, .. } = flag.booking
    every reason: Obstacle {
      names_the_guest = any _, guest in marina.guests {
        guest.berth == berth
          and arrives <= today
          and guest.leaves < today
          and reason == :taken(guest.name, guest.leaves)
      }

      flag.obstacles.has(reason)
        == (names_the_guest
          or marina.berths[berth].has_obstacle(reason, boat, leaves, marina.margin))
    }
  }

  booking = try marina.bookings.get(id)
  stay = try booking.rest_of_stay(today)
  var obstacles = marina.berths[booking.berth].obstacles(booking.boat, stay.until, marina.margin)
  if stay.from == today and marina.guest_in(booking.berth) is some(guest_id) {
    guest = marina.guests[guest_id]
    if guest.leaves < today { obstacles.push(:taken(guest.name, guest.leaves)) }
  }

  if obstacles.is_empty() { return none }

  refuges = search.suitable(marina, booking.boat, stay, today)
  BookingFlag { id, booking, stay, obstacles, refuges }
}

// The booking with the fewest places to go comes first, as among guests.
pub fn all(marina: Marina, today: Day) -> List<BookingFlag> {
  claim every flag in result { flag_for(marina, flag.id, today) == flag }
  claim every id, booking in marina.bookings {
    if must_move(marina, booking, today) {
      any flag in result { flag.id == id }
    }
  }

  var found = List<BookingFlag>()
  for id, _ in marina.bookings {
    if flag_for(marina, id, today) is some(flag) { found.push(flag) }
  }

  found.sort_by(flag => (flag.refuges.size, flag.booking.arrives))
  found
}

// The harm that flags are there to prevent: a skipper who comes to find his berth unusable.
pub proof fn no_skipper_is_caught_out(marina: Marina, id: BookingId, today: Day) {
  require marina.bookings.get(id) is some(it) and today < it.leaves
  require flag_for(marina, id, today) is none

  spec booking = marina.bookings[id]
  spec berth = marina.berths[booking.berth]
  claim booking.boat.draft <= berth.depth
  claim if berth.holder is some(holder) { holder.returns is some(day) and booking.leaves <= day }
}

// A move to any berth that a flag names is accepted, and takes the flag down.
pub proof fn moving_clears_the_flag(marina: Marina, id: BookingId, today: Day, to: BerthId) {
  require flag_for(marina, id, today) is some(flag) and flag.refuges.has(to)
  claim after_moving(marina, id, to, today) is some(after) and flag_for(after, id, today) is none
}

fn after_moving(take marina: Marina, id: BookingId, to: BerthId, today: Day) -> Marina? {
  marina.move_booking(id, to, today) catch _ { return none }
  marina
}
