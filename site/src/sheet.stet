// The marina as the rows of a table.
import fields
import time { Date }
import ./berths { Name, is_holder_away }
import ./bookings { is_booked }
import ./days { Day }
import ./flags
import ./marina { BerthId, GuestId, Marina }
import ./measures { Depth, Span }

pub table Status | label: Str {
  must_move      | "Guest must move"
  due_out        | "Guest due out"
  free           | "Free"
  booked         | "Booked"
  guest_in       | "Guest in"
  holder_in      | "Holder in"
}

// `rank` is the row's place before the dockmaster sorts by a column.
//
// The cells `returns` and `leaves` hold their dates as text, such as 2027-03-04. The grid hands
// over text as it was entered, but would read a Date by rules of its own, which follow the browser.
// `searched_dates` is for the table's search alone, which finds a Date by its month's name too.
pub data Row {
  id: BerthId,
  rank: Int,
  name: Name,
  dock: Name,
  status: Status,
  length: Span,
  width: Span,
  depth: Depth,
  holder: Text?,
  returns: Text?,
  guest_id: GuestId?,
  guest: Text?,
  leaves: Text?,
  searched_dates: List<Date>,
  booked_boats: Text,
}

pub Row is fields.Fields

pub fn status_of(marina: Marina, at: BerthId, today: Day) -> Status {
  require at < marina.berths.size
  spec is_empty = every _, guest in marina.guests { guest.berth != at }
  spec is_open = is_empty and is_holder_away(marina.berths[at], today)
  claim (result == :free) == (is_open and not is_booked(marina.bookings, at, today, today, none))
  claim (result == :booked) == (is_open and is_booked(marina.bookings, at, today, today, none))
  claim (result == :holder_in) == (is_empty and not is_holder_away(marina.berths[at], today))
  claim every _, guest in marina.guests {
    is_flagged = flags.must_move(marina, guest, today)
    if guest.berth == at {
      (result == :must_move) == is_flagged
        and (result == :due_out) == (not is_flagged and guest.leaves <= today)
    }
  }

  if marina.guest_in(at) is some(id) {
    if flags.flag_for(marina, id, today) is not none { return :must_move }
    return if marina.guests[id].leaves <= today { :due_out } else { :guest_in }
  }

  if not marina.berths[at].is_clear_until(today + 1) { return :holder_in }
  if marina.is_booked_on(at, today, today) { :booked } else { :free }
}

pub fn rows(marina: Marina, order: [BerthId], today: Day) -> List<Row> {
  claim result.size == order.size
  claim every i, shown in result { shown.id == order[i] and shown.rank == i }

  List.filled_by(order.size, rank => row(marina, order[rank], rank, today))
}

fn row(marina: Marina, id: BerthId, rank: Int, today: Day) -> Row {
  berth = marina.berths[id]
  guest_id = marina.guest_in(id)
  guest = guest_id.map(it => marina.guests[it])
  (returns, leaves) = (berth.holder?.returns, guest?.leaves)
  Row {
    id,
    rank,
    name: berth.name,
    dock: berth.dock,
    status: status_of(marina, id, today),
    length: berth.length,
    width: berth.width,
    depth: berth.depth,
    holder: berth.holder?.name,
    returns: cell_text(returns),
    guest_id,
    guest: guest?.name,
    leaves: cell_text(leaves),
    searched_dates: [returns, leaves].filter_map(day => day.map(days.date)),
    booked_boats: marina.bookings.values()
      .filter(it => it.berth == id)
      .map(it => it.name)
      .join(", "),
  }
}

pub fn cell_text(day: Day?) -> Text? { "{days.date(try day)}" }

// Who has a berth on one night.
pub table Night | label: Str {
  free          | "Free"
  guest         | "Guest"
  due_out       | "Due out"
  booked        | "Booked"
  holder        | "Holder"
  clash         | "Clash"
}

pub fn night_of(marina: Marina, at: BerthId, night: Day, today: Day) -> Night {
  require at < marina.berths.size
  spec has_no_guest = every _, guest in marina.guests {
    guest.berth != at or (night != today and guest.leaves <= night)
  }

  spec is_open = has_no_guest and is_holder_away(marina.berths[at], night)
  claim (result == :free) == (is_open and not is_booked(marina.bookings, at, night, today, none))
  claim (result == :booked) == (is_open and is_booked(marina.bookings, at, night, today, none))

  leaves = marina.guest_in(at).map(id => marina.guests[id].leaves)
  has_booking = marina.is_booked_on(at, night, today)
  has_holder = not marina.berths[at].is_clear_until(night + 1)
  if night == today and leaves is some(day) and day <= today {
    return if has_booking and (has_holder or day < today) { :clash } else { :due_out }
  }

  has_guest = leaves is some(day) and night < day
  match (has_guest or has_booking, has_holder) {
    (false, false) => :free
    (true, false) => if has_guest { :guest } else { :booked }
    (false, true) => :holder
    (true, true) => :clash
  }
}
