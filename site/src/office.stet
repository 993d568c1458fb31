// The harbor office's state: today's date, and the marina as it's saved in this browser.
import locale
import storage
import ./days { Day }
import ./marina { Marina }
import ./sample

fn current_day() -> Day {
  date = locale.local_date(Clock.now()) else panic("the clock is outside the calendar")
  date.day_number()
}

pub var today = current_day()

var first_marina = sample.marina(current_day())
live saved = storage.slot("marina", @first_marina, area: :unsent)

pub live marina: Marina = @saved.value
pub live is_unreadable = @saved.is_unreadable

// The sample is saved at once, or its dates would slide forward at every visit.
task save_the_sample {
  if @saved.found is none and not @saved.is_unreadable { @saved.set(@first_marina) }
}

// The page may be left open overnight.
task follow_the_date {
  loop {
    await sleep(30s)
    @today = current_day()
  }
}
