// The harbor office's state: today's date, and the marina as it's saved in this browser.
import locale
import storage
import widgets/toasts
import ./berths { Boat, Name }
import ./calls { Call }
import ./days { Day }
import ./edits { Edit }
import ./flags { Flag }
import ./marina { BerthId, GuestHasGone, GuestId, Marina, Unsuitable }
import ./sample
import ./wording

const guest_has_gone = "That guest has already been checked out."

fn current_day() -> Day {
  date = locale.local_date(Clock.now()) else panic("the clock is outside the calendar")
  date.day_number()
}

pub var today = current_day()

var first_marina = sample.marina(current_day())
live saved = storage.slot("marina", @first_marina, area: :unsent)

pub live marina: Marina = @saved.value
pub live raised_flags: List<Flag> = flags.all(@marina, @today)
pub live is_unreadable = @saved.is_unreadable

// The sample is saved at once, or its dates would slide forward at every visit.
task save_the_sample {
  if @saved.found is none and not @saved.is_unreadable { @saved.set(@first_marina) }
}

// The page may be left open overnight.
task follow_the_date {
  loop {
    await sleep(30s)
    @today = current_day()
  }
}

// Makes a change to the newest saved marina, and announces it in the words that the change returns.
fn commit<E>(make_change: pure fn(edit Marina) -> Text fails E) fails E {
  flagged_before = @raised_flags.map(flag => flag.id)
  news = @saved.change(make_change)
  upset = @raised_flags.filter(flag => not flagged_before.has(flag.id)).map(flag => flag.guest.name)
  if upset.is_empty() {
    toasts.show(news, kind: :success)
  } else {
    toasts.show("{news} {upset.join(" and ")} must move.", kind: :warning)
  }
}

// Returns false, for the caller to pass on.
fn refuse(why: Str) -> ignorable Bool {
  toasts.show(why, kind: :error, duration: 10s)
  false
}

fn explain(refusal: Unsuitable) -> Text {
  "{refusal.berth} won't do: {wording.obstacles(refusal.obstacles, @today)}."
}

// Returns false if the berth won't do.
pub fn place(name: Name, call: Call, at: BerthId) -> Bool {
  commit(it => {
    _ = it.place(name, call.boat, call.stay, at)
    "Placed {name} in {it.berths[at].name} for {wording.nights(call.stay.nights())}."
  }) catch refusal {
    return refuse("{name} wasn't placed. {explain(refusal)}")
  }

  true
}

pub fn edit_cells(changes: [Edit]) {
  day = @today
  commit(it => {
    it = edits.apply(it, changes, day)
    edits.describe(changes)
  }) catch failure {
    why = match failure {
      edits.Refusal(refusal) => refusal.explain()
      Unsuitable(refusal) => "For that long a stay, {explain(refusal)}"
      GuestHasGone(_) => guest_has_gone
    }

    refuse("Nothing was changed. {why}")
  }
}

// Returns false if the guest stays where he was.
pub fn move(id: GuestId, to: BerthId) -> ignorable Bool {
  day = @today
  commit(it => {
    guest = it.guest(id)
    news = "Moved {guest.name} from {it.berths[guest.berth].name} to {it.berths[to].name}."
    it.move(id, to, day)
    news
  }) catch failure {
    return refuse(match failure {
      Unsuitable(refusal) => "{explain(refusal)} The boat stays where it was."
      GuestHasGone(_) => guest_has_gone
    })
  }

  true
}

pub fn cut_stay_short(id: GuestId, leaves: Day) {
  day = @today
  commit(it => {
    it.set_leaving_day(id, leaves)
    "{it.guest(id).name} now leaves {days.label(leaves, day)}."
  }) catch failure {
    refuse(match failure {
      Unsuitable(refusal) => explain(refusal)
      GuestHasGone(_) => guest_has_gone
    })
  }
}

pub fn check_out(id: GuestId) {
  commit(it => {
    guest = it.guest(id)
    news = "Checked {guest.name} out of {it.berths[guest.berth].name}."
    it.check_out(id)
    news
  }) catch GuestHasGone(_) {
    refuse(guest_has_gone)
  }
}

pub fn correct_guest(id: GuestId, name: Name, boat: Boat) {
  commit(it => {
    it.correct_guest(id, name, boat)
    "Changed the details of {name}."
  }) catch GuestHasGone(_) {
    refuse(guest_has_gone)
  }
}
