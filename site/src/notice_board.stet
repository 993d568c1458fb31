// The guests and bookings that the dockmaster has to see to.
import icons { Icon }
import ./bookings { Booking, BookingId }
import ./days
import ./flags { Flag }
import ./marina { Guest, GuestId }
import ./office
import ./wording

pub view NoticeBoard() {
  // The list may scroll and have no buttons, so Tab has to stop on it.
  <ul class="board" aria-label="To see to" tabindex="0">
    for flag in office.raised_flags {
      <MustMove flag={flag}/>
    }
    for id, guest in office.marina.guests key id {
      if guest.leaves <= office.today { <DueOut id={id} guest={guest}/> }
    }
    for id in bookings.by_arrival(office.marina.bookings) {
      booking = office.marina.bookings[id]
      if booking.is_due_in(office.today) { <DueIn id={id} booking={booking}/> }
    }
  </ul>
}

view MustMove(flag: Flag) {
  <li class="must-move">
    <Icon name={icons.flag}/>
    <p>
      <b>
        <cite>{flag.guest.name}</cite>
        " must move from {office.marina.berths[flag.guest.berth].name}"
      </b>
      ": {wording.obstacles(flag.obstacles, office.today)}. "
      "Booked until {days.label(flag.guest.leaves, office.today)}."
    </p>
    <div class="choices">
      <span>
        if flag.refuges.is_empty() { "No berth would take this boat." } else { "Move to" }
      </span>
      for rank, at in flag.refuges key at {
        name = office.marina.berths[at].name
        <button
          class="small refuge"
          class.primary={rank == 0}
          aria-label="Move {flag.guest.name} to {name}"
          on.click={office.move(flag.id, at)}
        >
          {name}
        </button>
      }
      if flag.early_leaving_day(office.today) is some(day) {
        if not flag.refuges.is_empty() { <span>"or"</span> }
        <button class="small" on.click={office.cut_stay_short(flag.id, day)}>
          "End the stay {days.label(day, office.today)}"
        </button>
      }
    </div>
  </li>
}

view DueOut(id: GuestId, guest: Guest) {
  <li class="due-out">
    <Icon name={icons.clock}/>
    <p>
      <cite>{guest.name}</cite>
      if guest.leaves == office.today { " is" } else { " was" }
      " due out of {office.marina.berths[guest.berth].name} {days.label(guest.leaves, office.today)}."
    </p>
    <button class="small" aria-label="Check out {guest.name}" on.click={office.check_out(id)}>
      "Check out"
    </button>
  </li>
}

view DueIn(id: BookingId, booking: Booking) {
  live berth = office.marina.berths[booking.berth].name

  <li class="due-in">
    <Icon name={icons.anchor}/>
    <p>
      <cite>{booking.name}</cite>
      " is due in at {@berth}"
      if booking.arrives == office.today {
        " today."
      } else {
        ", and was expected {days.label(booking.arrives, office.today)}."
      }
    </p>
    <button
      class="small"
      aria-label="Check in {booking.name} at {@berth}"
      on.click={office.check_in(id)}
    >
      "Check in"
    </button>
  </li>
}
