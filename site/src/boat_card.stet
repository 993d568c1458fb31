// What a guest's card and a booking's have in common. They differ in what Move does about details
// that haven't been saved: a guest's saves them first, and a booking's waits for them.
import widgets/dialog
import ./berths { Boat }
import ./boat_fields { BoatFields }
import ./bookings { BookingId }
import ./calls { BoatNote }
import ./days { Stay }
import ./marina { BerthId, GuestId }
import ./search
import ./showing
import ./wording

pub type Subject = guest(GuestId) | booking(BookingId)

pub var shown: Subject? = none

pub fn open(subject: Subject) { @shown = subject }

pub fn close() { @shown = none }

live has_gone = match @shown {
  some(:guest(id)) => not showing.marina.guests.has(id)
  some(:booking(id)) => showing.marina.bookings.get(id)?.rest_of_stay(showing.today) is none
  none => false
}

// Without this, the card would come back by itself if a check-out or a cancellation were undone.
task close_once_gone {
  run while @has_gone

  close()
}

// `buttons` go before Close.
pub view Card(name: Text, whereabouts: Text, children: view(), buttons: view()) {
  <dialog.Dialog class="boat-card" aria-label={name} on.close={close()}>
    <hgroup>
      <h2><cite>{name}</cite></h2>
      <p>{whereabouts}</p>
    </hgroup>
    children()
    <footer>
      buttons()
      <button on.click={close()}>"Close"</button>
    </footer>
  </dialog.Dialog>
}

// Lists the other berths, each with its verdict on `boat`. While `is_size_known` is false, the boat
// only sets their order.
pub view MoveForm(
  from: BerthId,
  boat: Boat,
  stay: Stay,
  can_move: Bool,
  is_size_known: Bool = true,
  on.move: BerthId,
) {
  var target: BerthId? = none

  live others = search.ranked(showing.marina, boat, stay, showing.today).filter(at => at != from)

  fn verdict(at: BerthId) -> Text {
    if not is_size_known { return "needs the boat's size" }

    obstacles = showing.marina.obstacles(at, boat, stay, showing.today)
    if obstacles.is_empty() { "will do" } else { wording.obstacles(obstacles, showing.today) }
  }

  <form class="move" on.submit={on.move(@target else return)}>
    <label>
      "Move to"
      <select id="move-to" autofocus value={edit @target}>
        <option value="">"Choose a berth"</option>
        for at in @others {
          <option value="{at}">"{showing.marina.berths[at].name}: {verdict(at)}"</option>
        }
      </select>
    </label>
    <button class="primary" disabled={@target is none or not can_move}>"Move"</button>
  </form>
}

// Saving turns its button off, so the focus has to go somewhere else.
pub fn focus_after_saving() { Window.focus("move-to") }

// `children` go beside the button.
pub view DetailsForm(
  id: HtmlName,
  edit note: BoatNote,
  saved: BoatNote,
  is_changed: Bool,
  children: view(),
  on.save,
) {
  task follow_what_is_saved {
    restart on saved

    @note = saved
  }

  fn submit() {
    on.save()
    focus_after_saving()
  }

  <form on.submit={submit()}>
    <div class="boat-fields"><BoatFields id={id} note={edit @note}/></div>
    <div class="row">
      <button disabled={not is_changed or not @note.is_readable()}>"Save details"</button>
      children()
    </div>
  </form>
}
