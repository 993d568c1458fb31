// The marina and the date that the page is drawn from. No change is judged by these, since they
// stand still during a press, and the date may be behind the clock's.
import ./booking_flags { BookingFlag }
import ./clock
import ./days { Day }
import ./flags { Flag }
import ./logbook
import ./marina { Marina }

data Scene { marina: Marina, today: Day, flags: List<Flag>, flagged_bookings: List<BookingFlag> }

var held: Scene? = none

live newest = Scene {
  marina: logbook.marina,
  today: clock.latest_day,
  flags: logbook.raised_flags,
  flagged_bookings: logbook.flagged_bookings,
}

live scene = @held else @newest
pub live marina: Marina = @scene.marina
pub live today: Day = @scene.today
pub live raised_flags: List<Flag> = @scene.flags
pub live flagged_bookings: List<BookingFlag> = @scene.flagged_bookings

// Changes are still saved, but the page doesn't show them until `let_go`.
pub fn hold_still() { @held = @scene }

pub fn let_go() { @held = none }
