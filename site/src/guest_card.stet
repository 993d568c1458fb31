// A dialog for moving a guest, correcting the boat's details or checking it out.
import ./boat_card { Card, DetailsForm, MoveForm }
import ./calls { BoatNote }
import ./days
import ./marina { BerthId, Guest, GuestId }
import ./office
import ./showing

pub view GuestCard() {
  some(:guest(id)) = boat_card.shown else return
  guest = showing.marina.guests.get(id) else return
  berth = showing.marina.berths[guest.berth].name

  <Card name={guest.name} whereabouts="In {berth} until {days.label(guest.leaves, showing.today)}">
    <Forms id={id} guest={guest}/>
    view buttons() {
      <button class="danger" on.click={office.check_out(id)}>"Check out now"</button>
    }
  </Card>
}

// Move saves any new details first, so it's judged by the figures that are showing.
view Forms(id: GuestId, guest: Guest) {
  var note = BoatNote.of(guest.name, guest.boat)

  live saved = BoatNote.of(guest.name, guest.boat)
  live boat = @note.boat()

  fn save_details() {
    office.correct_guest(id, @note.boat_name() else return, @boat else return)
  }

  fn move(to: BerthId) {
    if @note != @saved { save_details() }
    if office.move(id, to) { boat_card.close() }
  }

  <MoveForm
    from={guest.berth}
    boat={@boat else guest.boat}
    is_size_known={@boat is not none}
    stay={guest.rest_of_stay(showing.today)}
    can_move={@note.is_readable()}
    on.move={move(value)}
  />
  <DetailsForm
    id="guest"
    note={edit @note}
    saved={@saved}
    is_changed={@note != @saved}
    on.save={save_details()}
  />
}
