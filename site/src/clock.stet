// Today's date, by the device's calendar.
import locale
import ./days { Day }

// The date when the clock was last looked at. Just after midnight, or as a laptop wakes, it's
// behind.
pub var latest_day = current_day()

pub fn current_day() -> Day {
  date = locale.local_date(Clock.now()) else panic("the clock is outside the calendar")
  date.day_number()
}

// Returns the clock's date, and has the page catch up with it.
pub fn update_date() -> ignorable Day {
  day = current_day()
  @latest_day = day
  day
}

// The page may be left open overnight.
task follow_the_date {
  loop {
    await sleep(30s)
    update_date()
  }
}
