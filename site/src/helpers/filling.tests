// Writes to the saved marina, as another tab would.
import json
import test_tabs { BrowserTab }
import time { Date }
import ../berths { Boat }
import ../days { Stay }
import ../sample

// Saves the sample with this many bookings of two nights, by turns in Q1, Q2 and Q3 from tomorrow.
pub fn fill_the_book(tab: BrowserTab, count: Int) {
  today = Date.of(2027, 3, 1)?.day_number() else panic("not a date")
  var marina = sample.marina(today)
  for i in 0..count {
    from = today + 1 + 2 * (i / 3)
    boat = Boat { length: 7, beam: 2.5, draft: 0.5 }
    _ = marina.book(
      "Shearwater {i + 1}",
      boat,
      Stay { from, until: from + 2 },
      18 + i % 3,
      today,
    ) catch _ {
      panic("refused")
    }
  }

  tab.store(:unsent, "marina", json.encode(marina))
}

// Saves the sample with a guest in every berth, and with the holders away for a year. All of the
// guests have been due out since March 1.
pub fn fill_the_berths(tab: BrowserTab) {
  today = Date.of(2027, 3, 1)?.day_number() else panic("not a date")
  var marina = sample.marina(today)
  for id in marina.guests.keys() {
    marina.check_out(id) catch _ { panic("refused") }
  }

  for at in marina.berth_ids() {
    var berth = marina.berths[at]
    if edit berth.holder is some(holder) { holder.returns = today + 365 }
    marina.set_berth(at, berth)
    boat = Boat { length: 7, beam: 2.5, draft: 0.5 }
    _ = marina.place("Puffin {at + 1}", boat, Stay { from: today - 1, until: today }, at) catch _ {
      panic("refused")
    }
  }

  tab.store(:unsent, "marina", json.encode(marina))
}

// Leaves the tab as it was, and what `work` does saved by another tab that it hasn't heard from.
pub fn behind_its_back(tab: BrowserTab, work: fn()) {
  before = tab.stored(:unsent, "marina")
  work()
  after = tab.stored(:unsent, "marina")
  tab.store(:unsent, "marina", before)
  tab.store(:unsent, "marina", after, is_heard: false)
}
