// The guests and bookings that the dockmaster has to see to.
import icons { Icon }
import ./berths { Obstacle }
import ./booking_flags { BookingFlag }
import ./bookings { Booking, BookingId }
import ./days
import ./double_clicks
import ./extra_night { Departure }
import ./flags { Flag }
import ./marina { BerthId }
import ./office
import ./showing
import ./wording

live due_out = extra_night.due_out(showing.marina, showing.today)

live due_in = bookings.by_arrival(showing.marina.bookings)
  .filter(id => showing.marina.bookings[id].is_due_in(showing.today))

live count =
  showing.raised_flags.size + showing.flagged_bookings.size + @due_out.size + @due_in.size

pub view NoticeBoard() {
  if @count == 0 { return }

  <section class="notices">
    <header>
      <h2>"To see to ({@count})"</h2>
      if @due_out.size >= 2 {
        <button
          class="small"
          on.click={if double_clicks.is_first_half(event) { office.give_one_more_night(@due_out) }}
        >
          "One more night for all"
        </button>
      }
    </header>
    // The list may scroll and have no buttons, so Tab has to stop on it.
    <ul class="board" aria-label="To see to" tabindex="0">
      for flag in showing.raised_flags {
        <GuestMustMove flag={flag}/>
      }
      for flag in showing.flagged_bookings {
        <BookingMustMove flag={flag}/>
      }
      for departure in @due_out {
        <DueOut departure={departure}/>
      }
      for id in @due_in {
        <DueIn id={id} booking={showing.marina.bookings[id]}/>
      }
    </ul>
  </section>
}

view GuestMustMove(flag: Flag) {
  <MustMove
    name={flag.guest.name}
    berth={flag.guest.berth}
    obstacles={flag.obstacles}
    dates="until {days.label(flag.guest.leaves, showing.today)}"
    refuges={flag.refuges}
    on.move={office.move(flag.id, value)}
  >
    if flag.early_leaving_day(showing.today) is some(day) {
      if not flag.refuges.is_empty() { <span>"or"</span> }
      <button class="small" on.click={office.cut_stay_short(flag.id, day)}>
        "End the stay {days.label(day, showing.today)}"
      </button>
    }
  </MustMove>
}

view BookingMustMove(flag: BookingFlag) {
  <MustMove
    name={flag.booking.name}
    is_booking
    berth={flag.booking.berth}
    obstacles={flag.obstacles}
    dates={wording.dates(flag.booking, showing.today)}
    refuges={flag.refuges}
    on.move={office.move_booking(flag.id, value)}
  />
}

// `children` are any choices besides a move.
view MustMove(
  name: Text,
  is_booking: Bool = false,
  berth: BerthId,
  obstacles: List<Obstacle>,
  dates: Text,
  refuges: List<BerthId>,
  children: view(),
  on.move: BerthId,
) {
  boat = if is_booking { "the booking for {name}" } else { name }

  <li class="must-move">
    <Icon name={icons.flag}/>
    <p>
      <b>
        if is_booking { "The booking for " }
        <cite>{name}</cite>
        " must move from {showing.marina.berths[berth].name}"
      </b>
      ": {wording.obstacles(obstacles, showing.today)}. Booked {dates}."
    </p>
    <div class="choices">
      <span>
        if refuges.is_empty() { "No berth would take this boat." } else { "Move to" }
      </span>
      for rank, at in refuges key at {
        refuge = showing.marina.berths[at].name
        <button
          class="small refuge"
          class.primary={rank == 0}
          aria-label="Move {boat} to {refuge}"
          on.click={on.move(at)}
        >
          {refuge}
        </button>
      }
      children()
    </div>
  </li>
}

view DueOut(departure: Departure) {
  Departure { id, guest } = departure

  <li class="due-out">
    <Icon name={icons.clock}/>
    <p>
      <cite>{guest.name}</cite>
      if guest.leaves == showing.today { " is" } else { " was" }
      " due out of {showing.marina.berths[guest.berth].name} {days.label(guest.leaves, showing.today)}."
    </p>
    <div class="choices">
      <button class="small" aria-label="Check out {guest.name}" on.click={office.check_out(id)}>
        "Check out"
      </button>
      <button
        class="small"
        aria-label="One more night for {guest.name}"
        on.click={if double_clicks.is_first_half(event) { office.give_one_more_night([departure]) }}
      >
        "One more night"
      </button>
    </div>
  </li>
}

view DueIn(id: BookingId, booking: Booking) {
  live berth = showing.marina.berths[booking.berth].name

  <li class="due-in">
    <Icon name={icons.anchor}/>
    <p>
      <cite>{booking.name}</cite>
      " is due in at {@berth}"
      if booking.arrives == showing.today {
        " today."
      } else {
        ", and was expected {days.label(booking.arrives, showing.today)}."
      }
    </p>
    <button
      class="small"
      aria-label="Check in {booking.name} at {@berth}"
      on.click={office.check_in(id)}
    >
      "Check in"
    </button>
  </li>
}
