// The marina as it's saved in this browser, and the steps that Undo and Redo go through.
import locale
import storage
import extra/undo
import widgets/toasts
import ./booking_flags { BookingFlag }
import ./clock
import ./flags { Flag }
import ./marina { BoatId, Marina }
import ./sample

// A step for Undo: the marina, and the words that announced the change that led to it.
data Version { marina: Marina, news: Text }

var history = undo.History<Version>.new(max_steps: 200)
var latest_news = ""
var first_marina = sample.marina(clock.current_day())

live saved =
  storage.slot("marina", @first_marina, area: :unsent, on.outside_change: @history.clear())

pub live marina: Marina = @saved.value
pub live raised_flags: List<Flag> = flags.all(@saved.value, clock.latest_day)
pub live flagged_bookings: List<BookingFlag> = booking_flags.all(@saved.value, clock.latest_day)
pub live can_undo = @history.can_undo()
pub live can_redo = @history.can_redo()
pub live is_unreadable = @saved.is_unreadable

// The sample is saved at once, or its dates would slide forward at every visit.
task save_the_sample {
  if @saved.found is none and not @saved.is_unreadable { @saved.set(@first_marina) }
}

// Makes a change to the newest saved marina, and announces it in the words that the change returns.
// Any other result is handed back. package.stet lets only the office call this.
pub fn commit<R: Owned, E>(make_change: pure fn(edit Marina) -> (Text, R) fails E) -> ignorable R
    fails E {
  claim if succeeds { toasts.show called }

  before = newest_version()
  flagged_before = flagged_boats().map(((id, _)) => id)
  (news, findings) = @saved.change(it => {
    was = copy it
    outcome = make_change(edit it)
    about_to_save(was, it)
    outcome
  })

  @history.record(before)
  @latest_news = news

  upset = flagged_boats().filter(((id, _)) => not flagged_before.has(id)).map(((_, name)) => name)
  if upset.is_empty() {
    toasts.show(news, kind: :success)
  } else {
    toasts.show("{news} {locale.list(upset)} must move.", kind: :warning)
  }

  findings
}

// The id and name of each guest and booking that has to move.
fn flagged_boats() -> List<(BoatId, Text)> {
  guests: List<(BoatId, Text)> = @raised_flags.map(flag => (flag.id, flag.guest.name))
  guests + @flagged_bookings.map(flag => (flag.id, flag.booking.name))
}

// These do nothing. They show each change to the claims in app.stet, which have to allow it.
fn about_to_save(_was: Marina, _now: Marina) {}
fn about_to_restore(_was: Marina, _now: Marina) {}

pub fn undo_change() {
  var version = newest_version()
  undone = copy version.news
  if @history.undo(edit version) { restore(version, "Undone: {undone}") }
}

pub fn redo_change() {
  var version = newest_version()
  if @history.redo(edit version) { restore(version, "Redone: {version.news}") }
}

// Reading again brings in any change from another tab, which clears the history.
fn newest_version() -> Version {
  @saved.read_again()
  Version { marina: @saved.value, news: @latest_news }
}

fn restore(take version: Version, announcement: Str) {
  claim toasts.show called

  was = @saved.value
  version.marina.skip_ids_used_by(was)
  about_to_restore(was, version.marina)
  @saved.set(version.marina)
  @latest_news = version.news
  toasts.show(announcement)
}
