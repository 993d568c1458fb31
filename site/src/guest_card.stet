// A dialog for moving a guest, correcting the boat's details or checking it out.
import unicode
import widgets/dialog
import ./berths { Name }
import ./boat_fields { BoatFields }
import ./calls { BoatNote }
import ./days
import ./marina { BerthId, Guest, GuestId }
import ./office
import ./search
import ./showing
import ./wording

var shown: GuestId? = none

pub fn open(id: GuestId) { @shown = id }

fn close() { @shown = none }

// Without this, the card would come back by itself if a check-out were undone.
task close_once_gone {
  run while @shown is some(id) and not showing.marina.guests.has(id)

  close()
}

pub view GuestCard() {
  id = @shown else return
  guest = showing.marina.guests.get(id) else return

  <dialog.Dialog class="boat-card" aria-label={guest.name} on.close={close()}>
    <hgroup>
      <h2><cite>{guest.name}</cite></h2>
      <p>
        "In {showing.marina.berths[guest.berth].name} until {days.label(guest.leaves, showing.today)}"
      </p>
    </hgroup>
    <Forms id={id} guest={guest}/>
    <footer>
      <button class="danger" on.click={office.check_out(id)}>"Check out now"</button>
      <button on.click={close()}>"Close"</button>
    </footer>
  </dialog.Dialog>
}

// The two forms share the boat's details, so that a move is judged by the figures that are showing.
view Forms(id: GuestId, guest: Guest) {
  var target: BerthId? = none
  var note = BoatNote.of(guest.name, guest.boat)

  live saved = BoatNote.of(guest.name, guest.boat)
  live name = Name.of(unicode.trim(@note.name))
  live boat = @note.boat()
  live is_readable = @name is not none and @boat is not none
  live stay = guest.rest_of_stay(showing.today)
  live others = search.ranked(showing.marina, @boat else guest.boat, @stay, showing.today)
    .filter(at => at != guest.berth)

  task follow_what_is_saved {
    restart on @saved

    @note = @saved
  }

  fn verdict(at: BerthId) -> Text {
    obstacles =
      showing.marina.obstacles(at, @boat else return "needs the boat's size", @stay, showing.today)
    if obstacles.is_empty() { "will do" } else { wording.obstacles(obstacles, showing.today) }
  }

  fn save_details() {
    office.correct_guest(id, @name else return, @boat else return)
  }

  // Saving turns the button off, so the focus has to go somewhere else.
  fn submit_details() {
    save_details()
    Window.focus("move-to")
  }

  fn move() {
    to = @target else return
    if @note != @saved { save_details() }
    if office.move(id, to) { close() }
  }

  <form class="move" on.submit={move()}>
    <label>
      "Move to"
      <select id="move-to" autofocus value={edit @target}>
        <option value="">"Choose a berth"</option>
        for at in @others {
          <option value="{at}">"{showing.marina.berths[at].name}: {verdict(at)}"</option>
        }
      </select>
    </label>
    <button class="primary" disabled={@target is none or not @is_readable}>"Move"</button>
  </form>
  <form on.submit={submit_details()}>
    <div class="boat-fields"><BoatFields id="guest" note={edit @note}/></div>
    <button disabled={not @is_readable or @note == @saved}>"Save details"</button>
  </form>
}
