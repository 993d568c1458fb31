// The marina, its guests and its bookings. Only this file can add, move or remove either.
import json { Json }
import ./berths { Berth, Boat, Name, Obstacle, fits, is_holder_away }
import ./bookings { Booking, BookingId, Bookings, is_booked, is_first_in_the_way }
import ./days { Day, Stay, max_nights }
import ./measures { Margin }

// A berth is known by its position in the marina's list, which never changes.
pub type BerthId = Size

// Guests and bookings draw their ids from one series.
pub type BoatId = Int
pub type GuestId = BoatId

// `arrived` is none only for a guest who was saved before the page kept that day.
pub data Guest is Json { name: Name, boat: Boat, berth: BerthId, arrived: Day? = none, leaves: Day }

pub data Unsuitable { berth: Text, obstacles: List<Obstacle> }

// The guest has been checked out, perhaps in another tab.
pub data GuestHasGone {}

// The booking has been checked in or canceled, perhaps in another tab.
pub data BookingHasGone {}

// Its leaving day has come, so it can only be canceled.
pub data BookingHasLapsed { boat: Text }

pub data StayTooLong { guest: Text, latest: Day }

pub type Marina {
  pub readonly berths: List<Berth>,
  pub readonly guests: Map<GuestId, Guest> = Map(),
  pub readonly bookings: Bookings = Map(),
  pub readonly margin: Margin,
  pub readonly next_id: BoatId = 0,
}
  // Every guest has a berth, and no two share one.
  claim every id, guest in @guests { guest.berth < @berths.size and id < @next_id }
  // allow(slow-guard): A marina has a few dozen guests at most.
  claim every i, a in @guests {
    every j, b in @guests { i == j or a.berth != b.berth }
  }
  // No stay lasts over 365 nights, however often it's lengthened.
  claim every _, guest in @guests {
    if guest.arrived is some(day) { guest.leaves - day <= 365 }
  }
  claim every id, booking in @bookings {
    booking.berth < @berths.size and id < @next_id and booking.leaves - booking.arrives <= 365
  }
  // Each kind of change belongs to one method, and these cover any that's added later.
  claim every method except [check_out] {
    every id, _ in old @guests { @guests.has(id) }
  }
  claim every method except [place, check_in] {
    every id, _ in @guests { (old @guests).has(id) }
  }
  claim every method except [check_in, cancel] {
    every id, _ in old @bookings { @bookings.has(id) }
  }
  claim every method except [
    book,
    check_in,
    cancel,
    move_booking,
    correct_booking,
    set_booking_dates,
  ] { @bookings == old @bookings }
  claim every method except [set_berth] { @berths == old @berths }
  claim every method except [set_margin] { @margin == old @margin }
  // A new guest gets an id that no guest has had.
  claim every method {
    @next_id >= old @next_id
      and every id, _ in @guests { (old @guests).has(id) or id >= old @next_id }
  }
  claim every method {
    every id, _ in @bookings { (old @bookings).has(id) or id >= old @next_id }
  }
  // A guest is never given more nights in a berth that his boat doesn't fit.
  claim every method {
    every id, now in @guests {
      fits(now.boat, @berths[now.berth], @margin)
        or ((old @guests).get(id) is some(was)
          and now.berth == was.berth
          and now.leaves <= was.leaves)
    }
  }
  // A booking is never given a night in a berth that its boat doesn't fit, or whose holder is home.
  claim every method {
    every id, now in @bookings {
      berth = @berths[now.berth]
      every night in now.arrives..now.leaves {
        (fits(now.boat, berth, @margin) and is_holder_away(berth, night))
          or ((old @bookings).get(id) is some(was)
            and was.berth == now.berth
            and was.arrives <= night < was.leaves)
      }
    }
  }
  // No change promises a berth to two boats, for tonight or any later night. The methods that are
  // left out here each claim that for the date that they're given.
  claim every method except [
    place,
    move,
    set_leaving_day,
    book,
    check_in,
    move_booking,
    set_booking_dates,
  ] {
    every day: Day {
      if (old self).promises_once_from(day) { @promises_once_from(day) }
    }
  }

pub Marina is Json

// ## The whole marina

pub fn Marina.new(take berths: List<Berth>, margin: Margin) -> Marina { Marina { berths, margin } }

pub fn Marina.berth_ids(self) -> List<BerthId> {
  claim result.size == @berths.size and every i, at in result { at == i }

  List.filled_by(@berths.size, at => at)
}

// A berth's details are facts, so they're recorded even if its guest then has to move.
pub fn Marina.set_berth(edit self, at: BerthId, take berth: Berth) {
  require at < @berths.size
  claim identical(@guests, old @guests)
  claim @berths.size == old @berths.size and @berths[at] == berth
  claim every other, was in old @berths { other == at or @berths[other] == was }

  @berths[at] = berth
}

pub fn Marina.set_margin(edit self, margin: Margin) {
  claim identical(self, Marina { ..old self, margin })

  @margin = margin
}

// For a marina that's about to take another's place, as in Undo or Reset.
pub fn Marina.skip_ids_used_by(edit self, other: Marina) {
  claim identical(self, Marina { ..old self, next_id: max(old @next_id, other.next_id) })

  @next_id = max(@next_id, other.next_id)
}

// ## Finding room

pub fn Marina.guest_in(self, at: BerthId) -> GuestId? {
  claim if result is some(id) { @guests.get(id)?.berth == at }
  claim if result is none {
    every _, guest in @guests { guest.berth != at }
  }

  for id, guest in @guests {
    if guest.berth == at { return id }
  }

  none
}

pub fn Marina.is_booked_on(self, at: BerthId, night: Day, today: Day) -> Bool {
  claim result == is_booked(@bookings, at, night, today, none)

  @bookings.any((_, it) => it.berth == at and max(it.arrives, today) <= night < it.leaves)
}

// Returns the first night, from this one on, when the holder is home or the berth is booked.
pub fn Marina.gap_ends(self, at: BerthId, from: Day) -> Day? {
  require at < @berths.size
  claim if result is some(day) { day >= from and not @is_in_a_gap(at, day, from) }
  claim every night: Int {
    if from <= night and (result is none or result is some(day) and night < day) {
      @is_in_a_gap(at, night, from)
    }
  }

  var ends = @berths[at].holder.map(holder => max(holder.returns else from, from))
  for _, booking in @bookings {
    if booking.berth != at or booking.leaves <= from { continue }
    first = max(booking.arrives, from)
    ends = min(ends else first, first)
  }

  ends
}

// Returns every reason that a berth can't take the boat, with just the earliest of its bookings.
pub fn Marina.obstacles(
  self,
  at: BerthId,
  boat: Boat,
  stay: Stay,
  today: Day,
  besides: BookingId? = none,
) -> List<Obstacle> {
  require at < @berths.size
  claim result.is_empty() == @can_take_besides(at, boat, stay, today, besides)
  claim every reason: Obstacle {
    names_the_guest = any _, guest in @guests {
      guest.berth == at
        and guest.holds(stay.from, today)
        and reason == :taken(guest.name, guest.leaves)
    }

    names_the_booking = any id, booking in @bookings {
      is_first_in_the_way(@bookings, id, at, stay, today, besides)
        and reason == :booked(booking.name, booking.arrives)
    }

    result.has(reason)
      == (names_the_guest
        or names_the_booking
        or @berths[at].has_obstacle(reason, boat, stay.until, @margin))
  }

  var found = @berths[at].obstacles(boat, stay.until, @margin)
  if @guest_in(at) is some(id) and stay.from < @guests[id].rest_of_stay(today).until {
    found.push(:taken(@guests[id].name, @guests[id].leaves))
  }

  if @booked_obstacle(at, stay, today, besides) is some(reason) { found.push(reason) }
  found
}

// Names the earliest booking that holds one of the stay's nights.
fn Marina.booked_obstacle(
  self,
  at: BerthId,
  stay: Stay,
  today: Day,
  besides: BookingId?,
) -> Obstacle? {
  id = try bookings.first_in_the_way(@bookings, at, stay, today, besides: besides)
  :booked(@bookings[id].name, @bookings[id].arrives)
}

fn Marina.check(self, at: BerthId, boat: Boat, stay: Stay, today: Day, besides: BookingId? = none) {
  require at < @berths.size

  obstacles = @obstacles(at, boat, stay, today, besides: besides)
  if not obstacles.is_empty() { fail Unsuitable { berth: @berths[at].name, obstacles } }
}

// ## Guests

pub fn Marina.guest(self, id: GuestId) -> Guest { @guests.get(id) else fail GuestHasGone {} }

// The nights that a guest needs in another berth. One who is due out needs at least tonight, or
// else he could be moved in on top of a holder.
pub fn Guest.rest_of_stay(self, today: Day) -> Stay {
  claim result.from == today and result.until == max(@leaves, today + 1)

  Stay { from: today, until: max(@leaves, today + 1) }
}

// The stay begins tonight.
pub fn Marina.place(edit self, name: Name, boat: Boat, stay: Stay, at: BerthId) -> GuestId {
  require at < @berths.size
  proved require stay.nights() <= max_nights
  claim succeeds == (old self).can_take(at, boat, stay, stay.from)
  claim if (old self).promises_once_from(stay.from) { @promises_once_from(stay.from) }
  claim if fails { identical(self, old self) }
  claim if succeeds {
    @guests.get(result) == Guest { name, boat, berth: at, arrived: stay.from, leaves: stay.until }
  }

  claim every id, guest in old @guests { @guests.get(id) == guest }
  claim if succeeds {
    not (old @guests).has(result) and @differs_only_in_guest(result, old self)
  }

  @check(at, boat, stay, stay.from)
  id = @next_id
  @next_id += 1
  @guests[id] = Guest { name, boat, berth: at, arrived: stay.from, leaves: stay.until }
  id
}

pub fn Marina.move(edit self, id: GuestId, to: BerthId, today: Day) {
  require to < @berths.size
  spec before = old self
  claim succeeds
    == (before.guests.get(id) is some(was)
      and before.can_take(to, was.boat, was.rest_of_stay(today), today))
  claim if (old self).promises_once_from(today) { @promises_once_from(today) }
  claim if fails { identical(self, before) }
  claim if succeeds { @guests.get(id) == Guest { ..before.guests[id], berth: to } }
  claim @differs_only_in_guest(id, before)

  guest = @guest(id)
  @check(to, guest.boat, guest.rest_of_stay(today), today)
  @guests[id].berth = to
}

// A stay can always be cut short, but it can only grow where the boat fits, by nights that are
// free, and up to the limit. If the guest's first night isn't known, that's counted from tonight.
pub fn Marina.set_leaving_day(edit self, id: GuestId, leaves: Day, today: Day) {
  claim @keeps_guests_of(old self) and @differs_only_in_guest(id, old self)
  claim if (old self).promises_once_from(today) { @promises_once_from(today) }
  claim if fails { identical(self, old self) }
  claim if succeeds { @guests.get(id) == Guest { ..(old @guests)[id], leaves } }
  claim succeeds
    == ((old @guests).get(id) is some(was)
      and was.may_leave_on(leaves, @berths[was.berth], @margin, @bookings, today))

  guest = @guest(id)
  berth = @berths[guest.berth]
  if leaves > guest.leaves {
    added = Stay { from: guest.leaves, until: leaves }
    var obstacles = berth.obstacles(guest.boat, leaves, @margin)
    if @booked_obstacle(guest.berth, added, today, none) is some(reason) { obstacles.push(reason) }
    if not obstacles.is_empty() { fail Unsuitable { berth: berth.name, obstacles } }
  }

  latest = max(guest.leaves, (guest.arrived else today) + max_nights)
  if leaves > latest { fail StayTooLong { guest: guest.name, latest } }
  @guests[id].leaves = leaves
}

// A boat's name and size are facts too, even if they show that it's in the wrong berth.
pub fn Marina.correct_guest(edit self, id: GuestId, name: Name, boat: Boat) {
  claim @keeps_guests_of(old self) and @differs_only_in_guest(id, old self)
  claim succeeds == (old @guests).has(id)
  claim if fails { identical(self, old self) }
  claim if succeeds { @guests.get(id) == Guest { ..(old @guests)[id], name, boat } }

  edit guest = @guests.get(id) else fail GuestHasGone {}
  guest.name = name
  guest.boat = boat
}

// This is the only way that a guest leaves the marina.
pub fn Marina.check_out(edit self, id: GuestId) {
  claim succeeds == (old @guests).has(id)
  claim not @guests.has(id)
  claim @differs_only_in_guest(id, old self)

  _ = @guests.swap_remove(id) else fail GuestHasGone {}
}

// ## Bookings

pub fn Marina.booking(self, id: BookingId) -> Booking {
  @bookings.get(id) else fail BookingHasGone {}
}

fn Marina.nights_held_by(self, id: BookingId, today: Day) -> Stay {
  booking = @booking(id)
  booking.rest_of_stay(today) else fail BookingHasLapsed { boat: booking.name }
}

pub fn Marina.book(
  edit self,
  name: Name,
  boat: Boat,
  stay: Stay,
  at: BerthId,
  today: Day,
) -> BookingId {
  require at < @berths.size
  proved require stay.nights() <= max_nights
  spec before = old self
  claim succeeds == (today <= stay.from <= today + 365 and before.can_take(at, boat, stay, today))
  claim if (old self).promises_once_from(today) { @promises_once_from(today) }
  claim if fails { identical(self, before) }
  claim if succeeds {
    @bookings.get(result)
      == Booking { name, boat, berth: at, arrives: stay.from, leaves: stay.until }
  }

  claim if succeeds {
    not before.bookings.has(result) and @differs_only_in_booking(result, before)
  }

  if bookings.bad_arrival(stay.from, today) is some(why) { fail why }
  @check(at, boat, stay, today)
  id = @next_id
  @next_id += 1
  @bookings[id] = Booking { name, boat, berth: at, arrives: stay.from, leaves: stay.until }
  id
}

pub fn Marina.move_booking(edit self, id: BookingId, to: BerthId, today: Day) {
  require to < @berths.size
  spec before = old self
  claim succeeds
    == (before.bookings.get(id) is some(was)
      and was.rest_of_stay(today) is some(stay)
      and before.can_take_besides(to, was.boat, stay, today, id))
  claim if (old self).promises_once_from(today) { @promises_once_from(today) }
  claim if fails { identical(self, before) }
  claim if succeeds {
    @bookings.get(id) == Booking { ..before.bookings[id], berth: to }
  }

  claim @differs_only_in_booking(id, before)

  @check(to, @booking(id).boat, @nights_held_by(id, today), today, besides: id)
  @bookings[id].berth = to
}

// Nights can always be dropped, but any that are added have to be free, and the boat has to fit.
pub fn Marina.set_booking_dates(edit self, id: BookingId, arrives: Day, leaves: Day, today: Day) {
  spec before = old self
  claim succeeds
    == (before.bookings.get(id) is some(was)
      and today < was.leaves
      and was.may_have_dates(arrives, leaves, today)
      and every night in max(arrives, today)..leaves {
        was.holds(night, today)
          or (fits(was.boat, @berths[was.berth], @margin)
            and before.is_free(was.berth, night, today, none))
      })

  claim if (old self).promises_once_from(today) { @promises_once_from(today) }
  claim if fails { identical(self, before) }
  claim if succeeds {
    @bookings.get(id) == Booking { ..before.bookings[id], arrives, leaves }
  }

  claim @differs_only_in_booking(id, before)

  held = @nights_held_by(id, today)
  changed = @booking(id).with_dates(arrives, leaves, today)
  from = max(arrives, today)
  sooner = @obstacles_to_adding(changed, from, min(leaves, held.from), today)
  later = @obstacles_to_adding(changed, max(from, held.until), leaves, today)
  if not sooner.is_empty() or not later.is_empty() {
    fail Unsuitable {
      berth: @berths[changed.berth].name,
      obstacles: merge_obstacles(sooner, later),
    }
  }

  @bookings[id] = changed
}

fn Marina.obstacles_to_adding(
  self,
  booking: Booking,
  from: Day,
  until: Day,
  today: Day,
) -> List<Obstacle> {
  if from < until {
    @obstacles(booking.berth, booking.boat, Stay { from, until }, today)
  } else {
    []
  }
}

// Gives each reason once, and names just the earliest booking.
fn merge_obstacles(sooner: [Obstacle], later: [Obstacle]) -> List<Obstacle> {
  names_a_booking = sooner.any(it => it is :booked(_, _))
  sooner + later.filter(it => not sooner.has(it) and not (names_a_booking and it is :booked(_, _)))
}

// As for a guest, a name and a size are recorded whatever they upset.
pub fn Marina.correct_booking(edit self, id: BookingId, name: Name, boat: Boat, today: Day) {
  spec before = old self
  claim succeeds == (before.bookings.get(id) is some(was) and today < was.leaves)
  claim if fails { identical(self, before) }
  claim if succeeds {
    @bookings.get(id) == Booking { ..before.bookings[id], name, boat }
  }

  claim @differs_only_in_booking(id, before)

  _ = @nights_held_by(id, today)
  @bookings[id].name = name
  @bookings[id].boat = boat
}

// This is judged as a placing from tonight, so the boat may be early or late.
pub fn Marina.check_in(edit self, id: BookingId, today: Day) -> GuestId {
  spec before = old self
  claim succeeds
    == (before.bookings.get(id) is some(was)
      and today < was.leaves <= today + 365
      and before.can_take_besides(
        was.berth,
        was.boat,
        Stay { from: today, until: was.leaves },
        today,
        id,
      ))
  claim if (old self).promises_once_from(today) { @promises_once_from(today) }
  claim if fails { identical(self, before) }
  claim if succeeds {
    Booking { name, boat, berth, leaves, .. } = before.bookings[id]
    @guests.get(result) == Guest { name, boat, berth, arrived: today, leaves }
  }

  claim if succeeds {
    not before.guests.has(result) and @differs_only_in_guest(result, before)
  }

  claim if succeeds { not @bookings.has(id) and @has_other_bookings_of(before, id) }

  stay = Stay { from: today, until: @nights_held_by(id, today).until }
  Booking { name, boat, berth, .. } = @booking(id)
  @check(berth, boat, stay, today, besides: id)
  if stay.nights() > max_nights { fail StayTooLong { guest: name, latest: today + max_nights } }

  guest_id = @next_id
  @next_id += 1
  @guests[guest_id] = Guest { name, boat, berth, arrived: today, leaves: stay.until }
  _ = @bookings.swap_remove(id)
  guest_id
}

pub fn Marina.cancel(edit self, id: BookingId) {
  claim succeeds == (old @bookings).has(id)
  claim not @bookings.has(id)
  claim @differs_only_in_booking(id, old self)

  _ = @bookings.swap_remove(id) else fail BookingHasGone {}
}

// ## The rules that the claims judge the code by

// A guest holds tonight until checked out, whatever the date, since a boat that was due to leave
// may still be lying there.
pub spec fn Guest.holds(self, night: Int, today: Day) -> Bool { night < @leaves or night <= today }

pub spec fn Marina.is_free(self, at: BerthId, night: Int, today: Day, besides: BookingId?) -> Bool {
  berth = @berths.get(at) else return false
  is_empty = every _, guest in @guests { guest.berth != at or not guest.holds(night, today) }
  is_empty and is_holder_away(berth, night) and not is_booked(@bookings, at, night, today, besides)
}

// The brief's rule: the boat fits, and every night is free.
pub spec fn Marina.can_take(self, at: BerthId, boat: Boat, stay: Stay, today: Day) -> Bool {
  @can_take_besides(at, boat, stay, today, none)
}

pub spec fn Marina.can_take_besides(
  self,
  at: BerthId,
  boat: Boat,
  stay: Stay,
  today: Day,
  besides: BookingId?,
) -> Bool {
  berth = @berths.get(at) else return false
  fits(boat, berth, @margin)
    and every night in stay.from..stay.until { @is_free(at, night, today, besides) }
}

spec fn Marina.is_in_a_gap(self, at: BerthId, night: Int, from: Day) -> Bool {
  is_holder_away(@berths[at], night) and not is_booked(@bookings, at, night, from, none)
}

pub spec fn Guest.may_leave_on(
  self,
  day: Int,
  berth: Berth,
  margin: Margin,
  booked: Bookings,
  today: Day,
) -> Bool {
  first_night = @arrived else today
  every night in @leaves..day {
    fits(@boat, berth, margin)
      and is_holder_away(berth, night)
      and not is_booked(booked, @berth, night, today, none)
      and night < first_night + 365
  }
}

// From this night on, no booking shares a night with another in its berth, or with its guest's
// stay.
pub spec fn Marina.promises_once_from(self, first: Day) -> Bool {
  every id, booking in @bookings {
    every night: Int {
      has_a_guest = any _, guest in @guests {
        guest.berth == booking.berth and night < guest.leaves
      }

      if booking.holds(night, first) {
        not has_a_guest and not is_booked(@bookings, booking.berth, night, first, id)
      }
    }
  }
}

// A marina starts with no berth promised twice, and none comes to be as the days pass.
pub proof fn time_promises_nothing(marina: Marina, today: Day, later: Day) {
  require today <= later
  claim if marina.bookings.is_empty() { marina.promises_once_from(today) }
  claim if marina.promises_once_from(today) { marina.promises_once_from(later) }
}

// Every guest of the earlier marina is still here, in the same berth.
pub spec fn Marina.keeps_guests_of(self, earlier: Marina) -> Bool {
  every id, guest in earlier.guests { @guests.get(id)?.berth == guest.berth }
}

// No guest of the earlier marina has another name here, and no berth has lost its holder.
pub spec fn Marina.keeps_names_of(self, earlier: Marina) -> Bool {
  keeps_holders = every at, berth in earlier.berths {
    berth.holder is none or @berths.get(at)?.holder is not none
  }

  keeps_holders and every id, was in earlier.guests {
    if @guests.get(id) is some(now) { now.name == was.name }
  }
}

// The berths, the margin and all the guests but this one are as they were, and none has been added.
pub spec fn Marina.differs_only_in_guest(self, id: GuestId, earlier: Marina) -> Bool {
  are_others_alike = every other: GuestId {
    other == id or @guests.get(other) == earlier.guests.get(other)
  }

  are_others_alike and @berths == earlier.berths and @margin == earlier.margin
}

// The guests and all the bookings but this one are as they were, and none has been added.
pub spec fn Marina.differs_only_in_booking(self, id: BookingId, earlier: Marina) -> Bool {
  @guests == earlier.guests and @has_other_bookings_of(earlier, id)
}

pub spec fn Marina.has_other_bookings_of(self, earlier: Marina, id: BookingId) -> Bool {
  every other: BookingId {
    other == id or @bookings.get(other) == earlier.bookings.get(other)
  }
}
