// What editing the table's cells has to do. The claims in `edits` judge its code by these.
import unicode
import ./berths { Berth, Holder, Name }
import ./bookings { Bookings }
import ./days { Day }
import ./edits { Edit }
import ./marina { BerthId, Guest, GuestId, Marina }
import ./measures { Margin }

spec fn typed_name(cell: Text?) -> Name? {
  text = cell else return none
  Name.of(unicode.trim(text))
}

// Each edited cell changes its own field. Clearing the holder's name clears her date too.
spec fn edited_berth(was: Berth, change: Edit) -> Berth {
  holder = if change.fields.has("holder") { typed_name(change.holder) } else { was.holder?.name }
  back_on = if change.fields.has("returns") { change.returns } else { was.holder?.returns }
  Berth {
    name: if change.fields.has("name") { unicode.trim(change.name) } else { was.name },
    dock: if change.fields.has("dock") { unicode.trim(change.dock) } else { was.dock },
    length: if change.fields.has("length") { change.length } else { was.length },
    width: if change.fields.has("width") { change.width } else { was.width },
    depth: if change.fields.has("depth") { change.depth } else { was.depth },
    holder: if holder is some(name) { Holder { name, returns: back_on } } else { none },
  }
}

spec fn edited_guest(was: Guest, change: Edit) -> Guest {
  name = if change.fields.has("guest") { typed_name(change.guest) } else { none }
  leaves = if change.fields.has("leaves") { change.leaves } else { none }
  Guest { ..was, name: name else was.name, leaves: leaves else was.leaves }
}

// A berth is changed by the edits to its own row, in order, and by no others.
pub spec fn berth_after(was: Berth, at: BerthId, edits: [Edit]) -> Berth {
  change = edits.last() else return was
  earlier = berth_after(was, at, edits[..edits.size - 1])
  if change.at == at { edited_berth(earlier, change) } else { earlier }
}

pub spec fn guest_after(was: Guest, id: GuestId, edits: [Edit]) -> Guest {
  change = edits.last() else return was
  earlier = guest_after(was, id, edits[..edits.size - 1])
  if change.guest_id == id { edited_guest(earlier, change) } else { earlier }
}

// Only a holder can have a return date.
spec fn may_edit_berth(was: Berth, change: Edit) -> Bool {
  gives_a_date = change.fields.has("returns") and change.returns is not none
  not gives_a_date or edited_berth(was, change).holder is not none
}

pub spec fn is_about_a_guest(change: Edit) -> Bool {
  change.fields.has("guest") or change.fields.has("leaves")
}

// A guest's cells can't be cleared, and his leaving day has to be one that can still be kept.
pub spec fn may_edit_guest(
  was: Guest,
  berth: Berth,
  margin: Margin,
  booked: Bookings,
  change: Edit,
  today: Day,
) -> Bool {
  if change.fields.has("guest") and typed_name(change.guest) is none { return false }
  if not change.fields.has("leaves") { return true }
  change.leaves is some(day)
    and day >= today
    and was.may_leave_on(day, berth, margin, booked, today)
}

pub spec fn may_edit_berths(marina: Marina, edits: [Edit]) -> Bool {
  every i, change in edits {
    marina.berths.get(change.at) is some(was)
      and may_edit_berth(berth_after(was, change.at, edits[..i]), change)
  }
}

// `berths` are the berths as the same edits leave them.
pub spec fn may_edit_guests(marina: Marina, berths: [Berth], edits: [Edit], today: Day) -> Bool {
  every i, change in edits {
    if is_about_a_guest(change) {
      change.guest_id is some(id)
        and marina.guests.get(id) is some(was)
        and berths.get(was.berth) is some(berth)
        and may_edit_guest(
          guest_after(was, id, edits[..i]),
          berth,
          marina.margin,
          marina.bookings,
          change,
          today,
        )
    }
  }
}

pub spec fn berths_after(marina: Marina, edits: [Edit]) -> [Berth] {
  range_list(0, marina.berths.size).map(at => berth_after(marina.berths[at], at, edits))
}

pub spec fn have_different_names(berths: [Berth]) -> Bool {
  every later in 0..berths.size {
    every earlier in 0..later {
      unicode.name_key(berths[earlier].name) != unicode.name_key(berths[later].name)
    }
  }
}
