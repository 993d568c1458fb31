// What the dockmaster is told when a command is refused.
import widgets/toasts
import ./bookings { BadDates }
import ./clock
import ./days { Day, max_nights }
import ./edits { UnreadDay }
import ./extra_night { Departure }
import ./marina { BookingHasGone, BookingHasLapsed, GuestHasGone, Marina, StayTooLong, Unsuitable }
import ./typed_days
import ./wording

// A reason is worded alike for every command, except as the next two functions say.
pub type Command =
  | place(boat: Text)
  | book(boat: Text)
  | edit_cells
  | change_booking
  | move_guest
  | change_guest

fn Command.refusal(self, reason: Str) -> Text {
  match self {
    :place(boat) => "{boat} wasn't placed. {reason}"
    :book(boat) => "{boat} wasn't booked. {reason}"
    :edit_cells | :change_booking => nothing_changed(reason)
    :move_guest | :change_guest => reason
  }
}

fn Command.unsuitable(self, failure: Unsuitable, today: Day) -> Text {
  reason = "{failure.berth} won't do: {wording.obstacles(failure.obstacles, today)}."
  match self {
    :edit_cells => "For that long a stay, {reason}"
    :move_guest => "{reason} The boat stays where it was."
    else => reason
  }
}

fn nothing_changed(reason: Str) -> Text { "Nothing was changed. {reason}" }

fn too_long(failure: StayTooLong, today: Day) -> Text {
  latest = days.label(failure.latest, today)
  "A stay lasts up to {max_nights} nights, so {failure.guest} has to leave by {latest}."
}

// Returns false, for the caller to pass on.
pub fn refuse(message: Str) -> ignorable Bool {
  toasts.show(message, kind: :error, duration: 10s)
  false
}

// If the marina's rules refuse the work, this says why and returns false.
pub fn attempt<E>(
  command: Command,
  work: fn() fails Unsuitable | StayTooLong | BadDates | edits.Refusal | GuestHasGone | BookingHasGone | BookingHasLapsed | E,
) -> ignorable Bool fails E {
  work() catch failure {
    reason = match failure {
      Unsuitable(it) => command.unsuitable(it, clock.latest_day)
      StayTooLong(it) => too_long(it, clock.latest_day)
      BadDates(it) => "{it.advice}"
      edits.Refusal(it) => it.explain()
      GuestHasGone(_) => "That guest has already been checked out."
      BookingHasGone(_) => "That booking has already been checked in or canceled."
      BookingHasLapsed(it) =>
        "The leaving day has come for {it.boat}, so that booking can only be canceled."
      else => fail failure
    }

    return refuse(command.refusal(reason))
  }

  true
}

// ## The office's own refusals

pub fn date_has_changed(boat: Text) -> Text {
  Command.place(boat).refusal("The date has just changed, so look at the berths again.")
}

pub const day_has_passed = nothing_changed("That day has passed.")

pub const name_has_changed =
  nothing_changed("A name has just been changed in another tab, so look again.")

pub fn unread_cell(unread: UnreadDay, marina: Marina) -> Text {
  nothing_changed("In {marina.berths[unread.berth].name}, {unread.heading}: {unread.why.advice}")
}

pub fn unread_field(heading: Str, typed: Str) -> Text {
  nothing_changed("{heading}: {typed_days.why_unread(typed).advice}")
}

// ## One more night

// One click may refuse several guests, so each reason names its boat.
pub fn cannot_stay(guests: [Departure], why: extra_night.Refusals, today: Day) -> Text {
  reasons = guests.map(Departure { id, guest } => match why[id] {
    :unsuitable(it) =>
      "{guest.name} can't stay in {it.berth}: {wording.obstacles(it.obstacles, today)}."
    :too_long(it) => too_long(it, today)
    :not_due_out => "{guest.name} is no longer due out."
    :has_gone => "{guest.name} has already been checked out."
  })

  reasons.join(" ")
}

pub fn nobody_can_stay(guests: [Departure], why: extra_night.Refusals, today: Day) -> Text {
  nothing_changed(cannot_stay(guests, why, today))
}
