// A dialog for moving a guest, correcting the boat's details or checking it out.
import widgets/dialog
import ./berths { Name }
import ./boat_fields { BoatFields }
import ./calls { BoatNote }
import ./days
import ./marina { BerthId, Guest, GuestId }
import ./office
import ./search
import ./wording

var shown: GuestId? = none

pub fn open(id: GuestId) { @shown = id }

fn close() { @shown = none }

// Without this, the card would come back by itself if a check-out were undone.
task close_once_gone {
  run while @shown is some(id) and not office.marina.guests.has(id)

  close()
}

pub view GuestCard() {
  id = @shown else return
  guest = office.marina.guests.get(id) else return

  <dialog.Dialog class="guest-card" aria-label={guest.name} on.close={close()}>
    <hgroup>
      <h2><cite>{guest.name}</cite></h2>
      <p>
        "In {office.marina.berths[guest.berth].name} until {days.label(guest.leaves, office.today)}"
      </p>
    </hgroup>
    <MoveForm id={id} guest={guest}/>
    <DetailsForm
      key={BoatNote.of(guest.name, guest.boat)}
      id={id}
      saved={BoatNote.of(guest.name, guest.boat)}
    />
    <footer>
      <button class="danger" on.click={office.check_out(id)}>"Check out now"</button>
      <button on.click={close()}>"Close"</button>
    </footer>
  </dialog.Dialog>
}

view MoveForm(id: GuestId, guest: Guest) {
  var target: BerthId? = none

  live stay = guest.rest_of_stay(office.today)
  live others = search.ranked(office.marina, guest.boat, @stay).filter(at => at != guest.berth)

  fn verdict(at: BerthId) -> Text {
    obstacles = office.marina.obstacles(at, guest.boat, @stay)
    if obstacles.is_empty() { "will do" } else { wording.obstacles(obstacles, office.today) }
  }

  <form class="move" on.submit={if office.move(id, @target else return) { close() }}>
    <label>
      "Move to"
      <select autofocus value={edit @target}>
        <option value="">"Choose a berth"</option>
        for at in @others {
          <option value="{at}">"{office.marina.berths[at].name}: {verdict(at)}"</option>
        }
      </select>
    </label>
    <button class="primary" disabled={@target is none}>"Move"</button>
  </form>
}

view DetailsForm(id: GuestId, saved: BoatNote) {
  var note: BoatNote = saved

  live name = Name.of(@note.name.trim())
  live boat = @note.boat()

  <form on.submit={office.correct_guest(id, @name else return, @boat else return)}>
    <div class="boat-fields"><BoatFields id="guest" note={edit @note}/></div>
    <button disabled={@name is none or @boat is none or @note == saved}>"Save details"</button>
  </form>
}
