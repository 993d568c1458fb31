// A berth that's promised to a boat that hasn't come yet, and the nights that this holds.
import json { Json }
import ./berths { Boat, Name }
import ./days { Day, Stay, max_nights }
import ./marina { BerthId, BoatId }

pub const max_days_ahead = 365

pub type BookingId = BoatId

pub data Booking is Json { name: Name, boat: Boat, berth: BerthId, arrives: Day, leaves: Day }
  where arrives < leaves

pub type Bookings = Map<BookingId, Booking>

// Why a booking can't have the dates that were asked for, in any berth.
pub table BadDates | advice: Str {
  past             | "That day has passed."
  too_far          | "A boat can be booked up to 365 days ahead."
  no_nights        | "A boat has to leave after the day that it arrives."
  too_long         | "A stay lasts up to 365 nights."
}

// A booking holds the nights from its arrival, or tonight if that's later, up to its leaving day.
pub spec fn Booking.holds(self, night: Int, today: Day) -> Bool {
  @arrives <= night and today <= night and night < @leaves
}

// Returns the nights that it holds, or none once its leaving day has come.
pub fn Booking.rest_of_stay(self, today: Day) -> Stay? {
  claim (result is none) == (@leaves <= today)
  claim if result is some(stay) { stay.from == max(@arrives, today) and stay.until == @leaves }

  if @leaves <= today { none } else { Stay { from: max(@arrives, today), until: @leaves } }
}

pub fn Booking.is_due_in(self, today: Day) -> Bool {
  claim result == @holds(today, today)

  @arrives <= today < @leaves
}

pub fn by_arrival(bookings: Bookings) -> List<BookingId> {
  claim is_permutation(result, bookings.keys())
  claim every i in 1..result.size {
    bookings[result[i - 1]].arrives <= bookings[result[i]].arrives
  }

  bookings.keys().sorted_by(id => (bookings[id].arrives, id))
}

// `besides` is a booking to leave out, since none stands in its own way.
pub spec fn is_booked(
  bookings: Bookings,
  at: BerthId,
  night: Int,
  today: Day,
  besides: BookingId?,
) -> Bool {
  any id, booking in bookings {
    id != besides and booking.berth == at and booking.holds(night, today)
  }
}

pub fn Booking.is_in_the_way(self, at: BerthId, stay: Stay, today: Day) -> Bool {
  claim result == (@berth == at and any night in stay.from..stay.until { @holds(night, today) })

  first = max(max(@arrives, today), stay.from)
  prove if first < @leaves { @holds(first, today) }
  @berth == at and first < min(@leaves, stay.until)
}

// Of two bookings that arrive together, the one that was made first counts as the earlier.
pub spec fn is_first_in_the_way(
  bookings: Bookings,
  id: BookingId,
  at: BerthId,
  stay: Stay,
  today: Day,
  besides: BookingId?,
) -> Bool {
  first = bookings.get(id) else return false
  id != besides and first.is_in_the_way(at, stay, today) and every other, booking in bookings {
    if other != besides and booking.is_in_the_way(at, stay, today) {
      first.arrives < booking.arrives or (first.arrives == booking.arrives and id <= other)
    }
  }
}

// Returns the earliest booking that holds one of the stay's nights in this berth.
pub fn first_in_the_way(
  bookings: Bookings,
  at: BerthId,
  stay: Stay,
  today: Day,
  besides: BookingId? = none,
) -> BookingId? {
  claim (result is none)
    == every night in stay.from..stay.until { not is_booked(bookings, at, night, today, besides) }

  claim if result is some(id) { is_first_in_the_way(bookings, id, at, stay, today, besides) }

  var first: BookingId? = none
  for id, booking in bookings {
    invariant if first is some(it) {
      it != besides and bookings.get(it) is some(found) and found.is_in_the_way(at, stay, today)
    }

    invariant every other, seen in bookings {
      if not _rest.has(other) and other != besides and seen.is_in_the_way(at, stay, today) {
        first is some(it)
          and (bookings[it].arrives < seen.arrives
            or (bookings[it].arrives == seen.arrives and it <= other))
      }
    }

    if id == besides or not booking.is_in_the_way(at, stay, today) { continue }
    if first is some(it) and (bookings[it].arrives, it) < (booking.arrives, id) { continue }
    first = id
  }

  first
}

// Returns why a boat can't be promised a berth from this day, if it can't.
pub fn bad_arrival(day: Day, today: Day) -> BadDates? {
  claim (result is none) == (today <= day <= today + 365)

  if day < today { return :past }
  if day - today > max_days_ahead { :too_far } else { none }
}

// New dates keep to the slip's limits. A late boat may keep an arrival that has passed.
pub spec fn Booking.may_have_dates(self, arrives: Day, leaves: Day, today: Day) -> Bool {
  (arrives == @arrives or today <= arrives <= today + 365)
    and 1 <= leaves - arrives <= 365
    and today <= leaves
}

pub fn Booking.with_dates(self, arrives: Day, leaves: Day, today: Day) -> Booking {
  claim succeeds == @may_have_dates(arrives, leaves, today)
  claim if succeeds { result == Booking { ..self, arrives, leaves } }

  if arrives != @arrives and bad_arrival(arrives, today) is some(why) { fail why }
  if leaves < today { fail BadDates.past }
  if leaves <= arrives { fail BadDates.no_nights }
  if leaves - arrives > max_nights { fail BadDates.too_long }
  Booking { ..self, arrives, leaves }
}
