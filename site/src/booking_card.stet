// A dialog for moving a booking, changing its dates or correcting its boat's details.
import ./boat_card { Card, DetailsForm, MoveForm }
import ./bookings { Booking, BookingId }
import ./calls { BoatNote, DayNote }
import ./clock
import ./day_field { DayField }
import ./days { Day, Stay }
import ./office
import ./showing
import ./typed_days
import ./wording

pub view BookingCard() {
  some(:booking(id)) = boat_card.shown else return
  booking = showing.marina.bookings.get(id) else return
  stay = booking.rest_of_stay(showing.today) else return
  berth = showing.marina.berths[booking.berth].name

  <Card name={booking.name} whereabouts="Booked in {berth} {wording.dates(booking, showing.today)}">
    <Forms id={id} booking={booking} stay={stay}/>
  </Card>
}

fn note_of(day: Day) -> DayNote {
  DayNote { text: typed_days.write(day, clock.current_day()), day }
}

// Each button makes one change, judged by what's saved. So it waits for any unsaved figures that
// it depends on, and a refusal never leaves half a change behind.
view Forms(id: BookingId, booking: Booking, stay: Stay) {
  var note = BoatNote.of(booking.name, booking.boat)
  var arrives = note_of(booking.arrives)
  var leaves = note_of(booking.leaves)

  live has_new_details = @note.boat_name() != booking.name or @note.boat() != booking.boat
  live has_new_dates =
    @arrives.arrival(showing.today) != booking.arrives or @leaves.day != booking.leaves

  task follow_the_saved_dates {
    restart on booking.arrives, booking.leaves

    @arrives = note_of(booking.arrives)
    @leaves = note_of(booking.leaves)
  }

  fn save_details() {
    office.correct_booking(id, @note.boat_name() else return, @note.boat() else return)
  }

  fn save_dates() {
    if office.set_booking_dates(id, @arrives, @leaves) { boat_card.focus_after_saving() }
  }

  <MoveForm
    from={booking.berth}
    boat={booking.boat}
    stay={stay}
    can_move={not @has_new_details and not @has_new_dates}
    on.move={if office.move_booking(id, value) { boat_card.close() }}
  />
  <form on.submit={save_dates()}>
    <div class="boat-fields">
      <DayField
        id="booking-arrives"
        label="Arrives"
        note={edit @arrives}
        hint="tonight"
        is_wrong={@arrives.arrival(showing.today) is none}
      />
      <DayField
        id="booking-leaves"
        label="Leaves"
        note={edit @leaves}
        hint="needs a day"
        is_wrong={@leaves.day is none}
      />
    </div>
    <div class="row">
      <button disabled={not @has_new_dates or @has_new_details}>"Save dates"</button>
      if @has_new_dates { <small>"Save these before a move."</small> }
    </div>
  </form>
  <DetailsForm
    id="booking"
    note={edit @note}
    saved={BoatNote.of(booking.name, booking.boat)}
    is_changed={@has_new_details}
    on.save={save_details()}
  >
    if @has_new_details { <small>"Save these before any other change."</small> }
  </DetailsForm>
}
