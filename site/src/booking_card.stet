// A dialog for moving a booking, changing its dates or correcting its boat's details.
import unicode
import widgets/dialog
import ./berths { Name }
import ./boat_fields { BoatFields }
import ./bookings { Booking, BookingId }
import ./calls { BoatNote, DayNote }
import ./clock
import ./day_field { DayField }
import ./days { Day, Stay }
import ./marina { BerthId }
import ./office
import ./search
import ./showing
import ./typed_days
import ./wording

var shown: BookingId? = none

pub fn open(id: BookingId) { @shown = id }

fn close() { @shown = none }

// Without this, the card would come back by itself if a cancellation were undone.
task close_once_gone {
  run while @shown is some(id)
    and showing.marina.bookings.get(id)?.rest_of_stay(showing.today) is none

  close()
}

pub view BookingCard() {
  id = @shown else return
  booking = showing.marina.bookings.get(id) else return
  stay = booking.rest_of_stay(showing.today) else return

  <dialog.Dialog class="boat-card" aria-label={booking.name} on.close={close()}>
    <hgroup>
      <h2><cite>{booking.name}</cite></h2>
      <p>
        "Booked in {showing.marina.berths[booking.berth].name} {wording.dates(booking, showing.today)}"
      </p>
    </hgroup>
    <Forms id={id} booking={booking} stay={stay}/>
    <footer><button on.click={close()}>"Close"</button></footer>
  </dialog.Dialog>
}

fn note_of(day: Day) -> DayNote {
  DayNote { text: typed_days.write(day, clock.current_day()), day }
}

// Each button makes one change, judged by what's saved. So it waits for any unsaved figures that
// it depends on, and a refusal never leaves half a change behind.
view Forms(id: BookingId, booking: Booking, stay: Stay) {
  var target: BerthId? = none
  var note = BoatNote.of(booking.name, booking.boat)
  var arrives = note_of(booking.arrives)
  var leaves = note_of(booking.leaves)

  live saved = BoatNote.of(booking.name, booking.boat)
  live name = Name.of(unicode.trim(@note.name))
  live boat = @note.boat()
  live has_new_details = @name != booking.name or @boat != booking.boat
  live has_new_dates =
    @arrives.arrival(showing.today) != booking.arrives or @leaves.day != booking.leaves
  live others = search.ranked(showing.marina, booking.boat, stay, showing.today)
    .filter(at => at != booking.berth)

  task follow_the_saved_details {
    restart on @saved

    @note = @saved
  }

  task follow_the_saved_dates {
    restart on booking.arrives, booking.leaves

    @arrives = note_of(booking.arrives)
    @leaves = note_of(booking.leaves)
  }

  fn verdict(at: BerthId) -> Text {
    obstacles = showing.marina.obstacles(at, booking.boat, stay, showing.today)
    if obstacles.is_empty() { "will do" } else { wording.obstacles(obstacles, showing.today) }
  }

  // Saving turns the button off, so the focus has to go somewhere else.
  fn save_details() {
    office.correct_booking(id, @name else return, @boat else return)
    Window.focus("move-to")
  }

  fn save_dates() {
    if office.set_booking_dates(id, @arrives, @leaves) { Window.focus("move-to") }
  }

  <form class="move" on.submit={if office.move_booking(id, @target else return) { close() }}>
    <label>
      "Move to"
      <select id="move-to" autofocus value={edit @target}>
        <option value="">"Choose a berth"</option>
        for at in @others {
          <option value="{at}">"{showing.marina.berths[at].name}: {verdict(at)}"</option>
        }
      </select>
    </label>
    <button class="primary" disabled={@target is none or @has_new_details or @has_new_dates}>
      "Move"
    </button>
  </form>
  <form on.submit={save_dates()}>
    <div class="boat-fields">
      <DayField
        id="booking-arrives"
        label="Arrives"
        note={edit @arrives}
        hint="tonight"
        is_wrong={@arrives.arrival(showing.today) is none}
      />
      <DayField
        id="booking-leaves"
        label="Leaves"
        note={edit @leaves}
        hint="needs a day"
        is_wrong={@leaves.day is none}
      />
    </div>
    <div class="row">
      <button disabled={not @has_new_dates or @has_new_details}>"Save dates"</button>
      if @has_new_dates { <small>"Save these before a move."</small> }
    </div>
  </form>
  <form on.submit={save_details()}>
    <div class="boat-fields"><BoatFields id="booking" note={edit @note}/></div>
    <div class="row">
      <button disabled={@name is none or @boat is none or not @has_new_details}>
        "Save details"
      </button>
      if @has_new_details { <small>"Save these before any other change."</small> }
    </div>
  </form>
}
