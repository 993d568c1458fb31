// Carries out the dockmaster's commands, by the clock's date and on the newest saved marina. A
// command that returns a Bool returns false if it was refused.
import extra/data_table/grid
import ./berths { Boat, Name }
import ./bookings { BookingId }
import ./calls { Call, DayNote }
import ./clock
import ./days { Day }
import ./edits { Edit }
import ./extra_night { Departure }
import ./logbook
import ./losses { Loss }
import ./marina { BerthId, GuestId, Marina }
import ./measures { Margin }
import ./refusals { attempt, refuse }
import ./sample
import ./sheet { Row }
import ./wording

// Edits that are waiting for a yes, and the names that they would take off the table.
pub data Question { changes: List<Edit>, losses: List<Loss> }

data NobodyStays { refused: extra_night.Refusals }

// Saves a change, and announces it in the words that it returns.
fn commit<E>(make_change: pure fn(edit Marina) -> Text fails E) fails E {
  logbook.commit(it => (make_change(edit it), ()))
}

// ## The whole marina

pub fn set_margin(margin: Margin) {
  commit(it => {
    it.set_margin(margin)
    "Set the depth margin to {margin} m."
  })
}

pub fn start_over() {
  day = clock.update_date()
  commit(it => {
    var fresh = sample.marina(day)
    fresh.skip_ids_used_by(it)
    it = fresh
    "Went back to the sample marina."
  })
}

// ## The table's cells

// Returns none if a cell's day can't be read, which refuses them all.
pub fn read_edits(entered: [grid.Edit<Row>]) -> List<Edit>? {
  edits.read(entered, clock.update_date()) catch unread {
    refuse(refusals.unread_cell(unread, logbook.marina))
    none
  }
}

// If a name would be lost, this changes nothing, and fails with the question to ask.
pub fn edit_cells(changes: [Edit], agreed: [Loss] = []) -> Bool {
  day = clock.update_date()
  attempt(:edit_cells, () => commit(it => {
    edited = edits.apply(it, changes, day)
    if not losses.are_agreed(it, edited, agreed) {
      fail Question { changes, losses: losses.between(it, edited) }
    }

    it = edited
    edits.describe(changes)
  }))
}

// A yes covers just the names that were asked about.
pub fn edit_as_agreed(question: Question) -> Bool {
  edit_cells(question.changes, agreed: question.losses) catch Question(_) {
    refuse(refusals.name_has_changed)
  }
}

// ## Guests

pub fn place(name: Name, call: Call, at: BerthId) -> Bool {
  if call.stay.from != clock.update_date() { return refuse(refusals.date_has_changed(name)) }

  attempt(:place(name), () => commit(it => {
    _ = it.place(name, call.boat, call.stay, at)
    "Placed {name} in {it.berths[at].name} for {wording.nights(call.stay.nights())}."
  }))
}

pub fn move(id: GuestId, to: BerthId) -> ignorable Bool {
  day = clock.update_date()
  attempt(:move_guest, () => commit(it => {
    guest = it.guest(id)
    news = "Moved {guest.name} from {it.berths[guest.berth].name} to {it.berths[to].name}."
    it.move(id, to, day)
    news
  }))
}

pub fn cut_stay_short(id: GuestId, leaves: Day) {
  day = clock.update_date()
  if leaves < day {
    refuse(refusals.day_has_passed)
    return
  }

  attempt(:change_guest, () => commit(it => {
    it.set_leaving_day(id, leaves, day)
    "{it.guest(id).name} now leaves {days.label(leaves, day)}."
  }))
}

// `asked` are the guests as their notices showed them, and another tab may have changed them since.
pub fn give_one_more_night(asked: [Departure]) {
  day = clock.update_date()
  refused = logbook.commit(it => {
    outcome = extra_night.give_each(edit it, asked.map(departure => departure.id), day)
    if outcome.staying.is_empty() { fail NobodyStays { refused: outcome.refused } }
    (wording.now_leave_tomorrow(outcome.staying.map(id => it.guests[id].name)), outcome.refused)
  }) catch NobodyStays(nobody) {
    refuse(refusals.nobody_can_stay(asked, nobody.refused, day))
    return
  }

  // Beside good news, only a guest who keeps his notice needs a word.
  left = extra_night.due_out(logbook.marina, day).filter(departure => refused.has(departure.id))
  if not left.is_empty() { refuse(refusals.cannot_stay(left, refused, day)) }
}

// This does nothing. It shows the claims in app.stet that a guest is being renamed on his card.
fn about_to_correct_guest() {}

pub fn correct_guest(id: GuestId, name: Name, boat: Boat) {
  about_to_correct_guest()
  attempt(:change_guest, () => commit(it => {
    it.correct_guest(id, name, boat)
    "Changed the details of {name}."
  }))
}

pub fn check_out(id: GuestId) {
  attempt(:change_guest, () => commit(it => {
    guest = it.guest(id)
    news = "Checked {guest.name} out of {it.berths[guest.berth].name}."
    it.check_out(id)
    news
  }))
}

// ## Bookings

pub fn book(name: Name, call: Call, at: BerthId) -> Bool {
  day = clock.update_date()
  attempt(:book(name), () => commit(it => {
    _ = it.book(name, call.boat, call.stay, at, day)
    nights = wording.nights(call.stay.nights())
    "Booked {name} in {it.berths[at].name} for {nights} from {days.label(call.stay.from, day)}."
  }))
}

pub fn move_booking(id: BookingId, to: BerthId) -> ignorable Bool {
  day = clock.update_date()
  attempt(:change_booking, () => commit(it => {
    booking = it.booking(id)
    it.move_booking(id, to, day)
    "Moved the booking for {booking.name} from {it.berths[booking.berth].name} to {it.berths[to].name}."
  }))
}

pub fn set_booking_dates(id: BookingId, arrives: DayNote, leaves: DayNote) -> Bool {
  day = clock.update_date()
  from = arrives.arrival(day) else return refuse(refusals.unread_field("Arrives", arrives.text))
  until = leaves.day else return refuse(refusals.unread_field("Leaves", leaves.text))
  attempt(:change_booking, () => commit(it => {
    it.set_booking_dates(id, from, until, day)
    booking = it.booking(id)
    "{booking.name} is now booked {wording.dates(booking, day)}."
  }))
}

pub fn correct_booking(id: BookingId, name: Name, boat: Boat) {
  day = clock.update_date()
  attempt(:change_booking, () => commit(it => {
    it.correct_booking(id, name, boat, day)
    "Changed the details of {name}."
  }))
}

pub fn check_in(id: BookingId) {
  day = clock.update_date()
  attempt(:change_booking, () => commit(it => {
    booking = it.booking(id)
    _ = it.check_in(id, day)
    "Checked {booking.name} in to {it.berths[booking.berth].name}, until {days.label(booking.leaves, day)}."
  }))
}

pub fn cancel_booking(id: BookingId) {
  attempt(:change_booking, () => commit(it => {
    booking = it.booking(id)
    it.cancel(id)
    "Canceled the booking for {booking.name} in {it.berths[booking.berth].name}."
  }))
}
