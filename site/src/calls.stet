// What the dockmaster jots down while a visitor is on the radio.
import ./berths { Boat }
import ./days { Day, Stay, max_nights }
import ./measures { read_span }

pub type Nights = Int where 1 <= it <= max_nights

pub data BoatNote { name: Text = "", length: Text = "", beam: Text = "", draft: Text = "" }

pub data Call { boat: Boat, stay: Stay } where stay.nights() <= max_nights

pub fn BoatNote.of(name: Str, boat: Boat) -> BoatNote {
  BoatNote { name, length: "{boat.length}", beam: "{boat.beam}", draft: "{boat.draft}" }
}

pub fn BoatNote.boat(self) -> Boat? {
  Boat { length: try read_span(@length), beam: try read_span(@beam), draft: try read_span(@draft) }
}

pub fn read_nights(typed: Str) -> Nights? { Nights.of(try typed.trim().to_int()) }

// Returns none until every figure has been given. A stay always begins tonight.
pub fn read(note: BoatNote, nights: Str, today: Day) -> Call? {
  claim if result is some(call) {
    call.stay.from == today and 1 <= call.stay.until - today <= 365
  }

  Call {
    boat: try note.boat(),
    stay: Stay { from: today, until: today + (try read_nights(nights)) },
  }
}

test "a call needs all four figures" {
  note = BoatNote { length: "9", beam: "3", draft: "1.5" }
  boat = Boat { length: 9, beam: 3, draft: 1.5 }
  expect read(note, "2", 100) == Call { boat, stay: Stay { from: 100, until: 102 } }
  expect read(note, "365", 100)?.stay.until == 465
  expect read(note, each("", "0", "-1", "1.5", "366"), 100) is none
  expect read(BoatNote { ..note, draft: "" }, "2", 100) is none
}
