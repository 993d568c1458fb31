// The harbor office's state: today's date, and the marina as it's saved in this browser.
import locale
import storage
import widgets/toasts
import ./berths { Name }
import ./calls { Call }
import ./days { Day }
import ./edits { Edit }
import ./marina { BerthId, GuestHasGone, Marina, Unsuitable }
import ./sample
import ./wording

const guest_has_gone = "That guest has already been checked out."

fn current_day() -> Day {
  date = locale.local_date(Clock.now()) else panic("the clock is outside the calendar")
  date.day_number()
}

pub var today = current_day()

var first_marina = sample.marina(current_day())
live saved = storage.slot("marina", @first_marina, area: :unsent)

pub live marina: Marina = @saved.value
pub live is_unreadable = @saved.is_unreadable

// The sample is saved at once, or its dates would slide forward at every visit.
task save_the_sample {
  if @saved.found is none and not @saved.is_unreadable { @saved.set(@first_marina) }
}

// The page may be left open overnight.
task follow_the_date {
  loop {
    await sleep(30s)
    @today = current_day()
  }
}

// Makes a change to the newest saved marina, and announces it in the words that the change returns.
fn commit<E>(make_change: pure fn(edit Marina) -> Text fails E) fails E {
  news = @saved.change(make_change)
  toasts.show(news, kind: :success)
}

// Returns false, for the caller to pass on.
fn refuse(why: Str) -> ignorable Bool {
  toasts.show(why, kind: :error, duration: 10s)
  false
}

fn explain(refusal: Unsuitable) -> Text {
  "{refusal.berth} won't do: {wording.obstacles(refusal.obstacles, @today)}."
}

// Returns false if the berth won't do.
pub fn place(name: Name, call: Call, at: BerthId) -> Bool {
  commit(it => {
    _ = it.place(name, call.boat, call.stay, at)
    "Placed {name} in {it.berths[at].name} for {wording.nights(call.stay.nights())}."
  }) catch refusal {
    return refuse("{name} wasn't placed. {explain(refusal)}")
  }

  true
}

pub fn edit_cells(changes: [Edit]) {
  day = @today
  commit(it => {
    it = edits.apply(it, changes, day)
    edits.describe(changes)
  }) catch failure {
    why = match failure {
      edits.Refusal(refusal) => refusal.explain()
      Unsuitable(refusal) => "For that long a stay, {explain(refusal)}"
      GuestHasGone(_) => guest_has_gone
    }

    refuse("Nothing was changed. {why}")
  }
}
