// What the dockmaster jots down while a visitor is on the radio.
import unicode
import ./berths { Boat, Name }
import ./bookings
import ./days { Day, Stay, max_nights }
import ./measures { read_span }
import ./typed_days

pub type Nights = Int where 1 <= it <= max_nights

pub data BoatNote { name: Text = "", length: Text = "", beam: Text = "", draft: Text = "" }

// `day` is what the text meant when it was typed, so "tomorrow" doesn't slip a day at midnight.
pub data DayNote { text: Text = "", day: Day? = none }

pub data Call { boat: Boat, stay: Stay } where stay.nights() <= max_nights

pub fn BoatNote.of(name: Str, boat: Boat) -> BoatNote {
  BoatNote { name, length: "{boat.length}", beam: "{boat.beam}", draft: "{boat.draft}" }
}

pub fn BoatNote.boat_name(self) -> Name? { Name.of(unicode.trim(@name)) }

pub fn BoatNote.boat(self) -> Boat? {
  Boat { length: try read_span(@length), beam: try read_span(@beam), draft: try read_span(@draft) }
}

pub fn BoatNote.is_readable(self) -> Bool { @boat_name() is not none and @boat() is not none }

pub fn DayNote.is_blank(self) -> Bool { unicode.trim(@text).is_empty() }

// A blank means tonight.
pub fn DayNote.arrival(self, today: Day) -> Day? {
  if @is_blank() { today } else { @day }
}

// Returns what's wrong with this as the day of a call's first night, if anything is.
pub fn DayNote.advice(self, today: Day) -> Text? {
  day = @arrival(today) else return typed_days.why_unread(@text).advice
  bookings.bad_arrival(day, today)?.advice
}

pub fn read_nights(typed: Str) -> Nights? { Nights.of(try typed.trim().to_int()) }

// Returns none until every figure has been given, or if the boat can't arrive on that day.
pub fn read(note: BoatNote, nights: Str, arrives: DayNote, today: Day) -> Call? {
  claim if result is some(call) {
    call.stay.from == arrives.arrival(today)
      and today <= call.stay.from <= today + 365
      and 1 <= call.stay.until - call.stay.from <= 365
  }

  claim if result is some(call) and arrives.is_blank() { call.stay.from == today }

  from = try arrives.arrival(today)
  if bookings.bad_arrival(from, today) is not none { return none }

  Call { boat: try note.boat(), stay: Stay { from, until: from + (try read_nights(nights)) } }
}

test "a call needs all four figures" {
  note = BoatNote { length: "9", beam: "3", draft: "1.5" }
  boat = Boat { length: 9, beam: 3, draft: 1.5 }
  expect read(note, "2", DayNote {}, 100) == Call { boat, stay: Stay { from: 100, until: 102 } }
  expect read(note, "365", DayNote {}, 100)?.stay.until == 465
  expect read(note, each("", "0", "-1", "1.5", "366"), DayNote {}, 100) is none
  expect read(BoatNote { ..note, draft: "" }, "2", DayNote {}, 100) is none
}
