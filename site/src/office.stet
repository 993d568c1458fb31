// Carries out the dockmaster's commands, by the clock's date and on the newest saved marina.
import extra/data_table/grid
import widgets/toasts
import ./berths { Boat, Name }
import ./bookings { BadDates, BookingId }
import ./calls { Call, DayNote }
import ./clock
import ./days { Day, max_nights }
import ./edits { Edit }
import ./extra_night { Departure }
import ./logbook
import ./losses { Loss }
import ./marina {
  BerthId, BookingHasGone, BookingHasLapsed, GuestHasGone, GuestId, Marina, StayTooLong, Unsuitable,
}
import ./measures { Margin }
import ./sample
import ./sheet { Row }
import ./typed_days
import ./wording

const guest_has_gone = "That guest has already been checked out."

// Edits that are waiting for a yes, and the names that they would take off the table.
pub data Question { changes: List<Edit>, losses: List<Loss> }

data NobodyStays { refused: Map<GuestId, extra_night.Refusal> }

fn commit<E>(make_change: pure fn(edit Marina) -> Text fails E) fails E {
  logbook.commit(it => (make_change(edit it), ()))
}

// Returns false, for the caller to pass on.
pub fn refuse(why: Str) -> ignorable Bool {
  toasts.show(why, kind: :error, duration: 10s)
  false
}

fn explain(refusal: Unsuitable) -> Text {
  "{refusal.berth} won't do: {wording.obstacles(refusal.obstacles, clock.latest_day)}."
}

fn explain_limit(refusal: StayTooLong) -> Text {
  latest = days.label(refusal.latest, clock.latest_day)
  "A stay lasts up to {max_nights} nights, so {refusal.guest} has to leave by {latest}."
}

// Returns false if the visitor wasn't placed.
pub fn place(name: Name, call: Call, at: BerthId) -> Bool {
  if call.stay.from != clock.update_date() {
    return refuse("{name} wasn't placed. The date has just changed, so look at the berths again.")
  }

  commit(it => {
    _ = it.place(name, call.boat, call.stay, at)
    "Placed {name} in {it.berths[at].name} for {wording.nights(call.stay.nights())}."
  }) catch refusal {
    return refuse("{name} wasn't placed. {explain(refusal)}")
  }

  true
}

// Returns false if the visitor wasn't booked.
pub fn book(name: Name, call: Call, at: BerthId) -> Bool {
  day = clock.update_date()
  commit(it => {
    _ = it.book(name, call.boat, call.stay, at, day)
    nights = wording.nights(call.stay.nights())
    "Booked {name} in {it.berths[at].name} for {nights} from {days.label(call.stay.from, day)}."
  }) catch failure {
    why = match failure {
      Unsuitable(refusal) => explain(refusal)
      BadDates(refusal) => "{refusal.advice}"
    }

    return refuse("{name} wasn't booked. {why}")
  }

  true
}

// Returns none if a cell's day can't be read, which refuses them all.
pub fn read_edits(entered: [grid.Edit<Row>]) -> List<Edit>? {
  edits.read(entered, clock.update_date()) catch unread {
    berth = logbook.marina.berths[unread.berth].name
    refuse_edits("In {berth}, {unread.heading}: {unread.why.advice}")
    none
  }
}

// Returns false if the edits were refused. If a name would be lost, it changes nothing, and fails
// with the question to ask.
pub fn edit_cells(changes: [Edit]) -> Bool { save_edits(changes, agreed: []) }

// A yes covers just the names that were asked about. Returns false if the edits were refused.
pub fn edit_as_agreed(question: Question) -> Bool {
  save_edits(question.changes, agreed: question.losses) catch Question(_) {
    refuse_edits("A name has just been changed in another tab, so look again.")
  }
}

fn save_edits(changes: [Edit], agreed: [Loss]) -> Bool {
  day = clock.update_date()
  commit(it => {
    edited = edits.apply(it, changes, day)
    if not losses.are_agreed(it, edited, agreed) {
      fail Question { changes, losses: losses.between(it, edited) }
    }

    it = edited
    edits.describe(changes)
  }) catch failure {
    return refuse_edits(match failure {
      Question(question) => fail question
      edits.Refusal(refusal) => refusal.explain()
      Unsuitable(refusal) => "For that long a stay, {explain(refusal)}"
      StayTooLong(refusal) => explain_limit(refusal)
      GuestHasGone(_) => guest_has_gone
    })
  }

  true
}

fn refuse_edits(why: Str) -> ignorable Bool { refuse("Nothing was changed. {why}") }

// Returns false if the guest stays where he was.
pub fn move(id: GuestId, to: BerthId) -> ignorable Bool {
  day = clock.update_date()
  commit(it => {
    guest = it.guest(id)
    news = "Moved {guest.name} from {it.berths[guest.berth].name} to {it.berths[to].name}."
    it.move(id, to, day)
    news
  }) catch failure {
    return refuse(match failure {
      Unsuitable(refusal) => "{explain(refusal)} The boat stays where it was."
      GuestHasGone(_) => guest_has_gone
    })
  }

  true
}

pub fn cut_stay_short(id: GuestId, leaves: Day) {
  day = clock.update_date()
  if leaves < day {
    refuse("Nothing was changed. That day has passed.")
    return
  }

  commit(it => {
    it.set_leaving_day(id, leaves, day)
    "{it.guest(id).name} now leaves {days.label(leaves, day)}."
  }) catch failure {
    refuse(match failure {
      Unsuitable(refusal) => explain(refusal)
      StayTooLong(refusal) => explain_limit(refusal)
      GuestHasGone(_) => guest_has_gone
    })
  }
}

// `asked` are the guests as their notices showed them, and another tab may have changed them since.
pub fn give_one_more_night(asked: [Departure]) {
  day = clock.update_date()
  refused = logbook.commit(it => {
    outcome = extra_night.give_each(edit it, asked.map(departure => departure.id), day)
    if outcome.staying.is_empty() { fail NobodyStays { refused: outcome.refused } }
    (wording.now_leave_tomorrow(outcome.staying.map(id => it.guests[id].name)), outcome.refused)
  }) catch NobodyStays(nobody) {
    refuse("Nothing was changed. {why_no_more_nights(asked, nobody.refused, day)}")
    return
  }

  // Beside good news, only a guest who keeps his notice needs a word.
  left = extra_night.due_out(logbook.marina, day).filter(departure => refused.has(departure.id))
  if not left.is_empty() { refuse(why_no_more_nights(left, refused, day)) }
}

fn why_no_more_nights(
  departures: [Departure],
  refused: Map<GuestId, extra_night.Refusal>,
  today: Day,
) -> Text {
  departures.map(Departure { id, guest } => match refused[id] {
    :unsuitable(it) => "{guest.name} can't stay in {it.berth}: {wording.obstacles(it.obstacles, today)}."
    :too_long(it) => explain_limit(it)
    :not_due_out => "{guest.name} is no longer due out."
    :has_gone => "{guest.name} has already been checked out."
  }).join(" ")
}

pub fn check_out(id: GuestId) {
  commit(it => {
    guest = it.guest(id)
    news = "Checked {guest.name} out of {it.berths[guest.berth].name}."
    it.check_out(id)
    news
  }) catch GuestHasGone(_) {
    refuse(guest_has_gone)
  }
}

// This does nothing. It shows the claims in app.stet that a guest is being renamed on his card.
fn about_to_correct_guest() {}

pub fn correct_guest(id: GuestId, name: Name, boat: Boat) {
  about_to_correct_guest()
  commit(it => {
    it.correct_guest(id, name, boat)
    "Changed the details of {name}."
  }) catch GuestHasGone(_) {
    refuse(guest_has_gone)
  }
}

// Returns false if the change was refused.
fn change_booking(
  make_change: pure fn(
    edit Marina,
  ) -> Text fails Unsuitable | BadDates | StayTooLong | BookingHasGone | BookingHasLapsed,
) -> ignorable Bool {
  commit(make_change) catch failure {
    why = match failure {
      Unsuitable(refusal) => explain(refusal)
      BadDates(refusal) => "{refusal.advice}"
      StayTooLong(refusal) => explain_limit(refusal)
      BookingHasGone(_) => "That booking has already been checked in or canceled."
      BookingHasLapsed(it) =>
        "The leaving day has come for {it.boat}, so that booking can only be canceled."
    }

    return refuse("Nothing was changed. {why}")
  }

  true
}

pub fn check_in(id: BookingId) {
  day = clock.update_date()
  change_booking(it => {
    booking = it.booking(id)
    _ = it.check_in(id, day)
    "Checked {booking.name} in to {it.berths[booking.berth].name}, until {days.label(booking.leaves, day)}."
  })
}

// Returns false if the booking stays where it was.
pub fn move_booking(id: BookingId, to: BerthId) -> ignorable Bool {
  day = clock.update_date()
  change_booking(it => {
    booking = it.booking(id)
    it.move_booking(id, to, day)
    "Moved the booking for {booking.name} from {it.berths[booking.berth].name} to {it.berths[to].name}."
  })
}

// Returns false if the booking keeps its dates.
pub fn set_booking_dates(id: BookingId, arrives: DayNote, leaves: DayNote) -> Bool {
  day = clock.update_date()
  from = arrives.arrival(day) else return refuse_unread("Arrives", arrives)
  until = leaves.day else return refuse_unread("Leaves", leaves)
  change_booking(it => {
    it.set_booking_dates(id, from, until, day)
    booking = it.booking(id)
    "{booking.name} is now booked {wording.dates(booking, day)}."
  })
}

fn refuse_unread(heading: Str, note: DayNote) -> Bool {
  refuse("Nothing was changed. {heading}: {typed_days.why_unread(note.text).advice}")
}

pub fn correct_booking(id: BookingId, name: Name, boat: Boat) {
  day = clock.update_date()
  change_booking(it => {
    it.correct_booking(id, name, boat, day)
    "Changed the details of {name}."
  })
}

pub fn cancel_booking(id: BookingId) {
  change_booking(it => {
    booking = it.booking(id)
    it.cancel(id)
    "Canceled the booking for {booking.name} in {it.berths[booking.berth].name}."
  })
}

pub fn set_margin(margin: Margin) {
  commit(it => {
    it.set_margin(margin)
    "Set the depth margin to {margin} m."
  })
}

pub fn start_over() {
  day = clock.update_date()
  commit(it => {
    var fresh = sample.marina(day)
    fresh.skip_ids_used_by(it)
    it = fresh
    "Went back to the sample marina."
  })
}
