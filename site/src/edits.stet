// Carries what was typed or pasted into the table's cells back to the marina.
import unicode
import extra/data_table/grid
import ./berths { Holder, Name, fits, is_holder_away }
import ./days { Day }
import ./edit_rules {
  berth_after, berths_after, guest_after, have_different_names, is_about_a_guest, may_edit_berths,
  may_edit_guest, may_edit_guests,
}
import ./marina { BerthId, GuestId, Marina }
import ./measures { Depth, Span }
import ./sheet { Row }
import ./typed_days { Misreading }

// One row's cells as they were entered, with their days read. Only those in `fields` are taken,
// since another tab may have changed the rest.
pub data Edit {
  at: BerthId,
  guest_id: GuestId?,
  fields: List<Text>,
  name: Name,
  dock: Name,
  length: Span,
  width: Span,
  depth: Depth,
  holder: Text?,
  returns: Day?,
  guest: Text?,
  leaves: Day?,
}

pub type Refusal =
  | name_in_use(Text)
  | no_holder(berth: Text)
  | no_guest(berth: Text)
  | would_remove(guest: Text)
  | leaves_in_past(guest: Text)

pub data UnreadDay { berth: BerthId, heading: Text, why: Misreading }

// A cell that only spells its old day another way is left out, as the grid leaves out any other
// that's unchanged.
pub fn read(entered: [grid.Edit<Row>], today: Day) -> List<Edit> {
  entered.map(entry => read_row(entry, today)).filter(change => not change.fields.is_empty())
}

fn read_row(entry: grid.Edit<Row>, today: Day) -> Edit {
  Row { id: at, guest_id, name, dock, length, width, depth, holder, guest, .. } = entry.after
  returns = day_in(entry.after.returns, at, "Returns", today)
  leaves = day_in(entry.after.leaves, at, "Leaves", today)

  var fields = copy entry.fields
  if sheet.cell_text(returns) == entry.before.returns { fields.retain(it => it != "returns") }
  if sheet.cell_text(leaves) == entry.before.leaves { fields.retain(it => it != "leaves") }
  Edit { at, guest_id, fields, name, dock, length, width, depth, holder, returns, guest, leaves }
}

fn day_in(cell: Text?, berth: BerthId, heading: Str, today: Day) -> Day? {
  typed_days.read_pasted(try cell, today) catch why { fail UnreadDay { berth, heading, why } }
}

// Returns the marina with all of the edits made. If one is refused, then so are the others.
pub fn apply(marina: Marina, edits: [Edit], today: Day) -> Marina {
  spec berths = berths_after(marina, edits)
  claim succeeds
    == (may_edit_berths(marina, edits)
      and may_edit_guests(marina, berths, edits, today)
      and have_different_names(berths))
  claim if succeeds { result.berths == berths and result.margin == marina.margin }
  claim if succeeds {
    result.next_id >= marina.next_id and result.bookings == marina.bookings
  }

  claim if succeeds {
    every id: GuestId {
      result.guests.get(id) == marina.guests.get(id).map(was => guest_after(was, id, edits))
    }
  }

  // No edit removes a guest, alters his boat, or promises him a night on which the holder is home.
  claim if succeeds { result.keeps_guests_of(marina) }
  claim if succeeds {
    every id, was in marina.guests {
      now = result.guests[id]
      now.boat == was.boat and every night in was.leaves..now.leaves {
        is_holder_away(result.berths[now.berth], night)
      }
    }
  }

  // Nor does one lengthen his stay in a berth that, as the edits leave it, his boat doesn't fit.
  claim if succeeds {
    every id, was in marina.guests {
      now = result.guests[id]
      now.leaves <= was.leaves or fits(now.boat, result.berths[now.berth], result.margin)
    }
  }

  // Nor does one promise a berth to two boats.
  claim if succeeds and marina.promises_once_from(today) { result.promises_once_from(today) }

  // The berths come first, so that a longer stay is judged by the holders' new dates.
  var edited = copy marina
  edit_berths(edit edited, edits)
  edit_guests(edit edited, edits, today)
  check_names(edited)
  edited
}

fn edit_berths(edit marina: Marina, edits: [Edit]) {
  spec before = old marina
  claim succeeds == may_edit_berths(before, edits)
  claim if succeeds { marina.berths == berths_after(before, edits) }
  claim identical(marina.guests, before.guests) and marina.margin == before.margin
  claim marina.next_id >= before.next_id and marina.bookings == before.bookings

  for i, change in edits {
    invariant marina.berths.size == before.berths.size
    invariant every at, was in before.berths {
      marina.berths[at] == berth_after(was, at, edits[..i])
    }

    edit_berth(edit marina, change)
  }
}

fn edit_guests(edit marina: Marina, edits: [Edit], today: Day) {
  spec before = old marina
  claim succeeds == may_edit_guests(before, before.berths, edits, today)
  claim marina.berths == before.berths and marina.margin == before.margin
  claim if before.promises_once_from(today) { marina.promises_once_from(today) }
  claim marina.next_id >= before.next_id and marina.bookings == before.bookings
  claim every id, _ in marina.guests { before.guests.has(id) }
  claim if succeeds {
    every id, was in before.guests { marina.guests.get(id) == guest_after(was, id, edits) }
  }

  claim every id, was in before.guests {
    marina.guests.get(id) is some(now)
      and now.boat == was.boat
      and now.berth == was.berth
      and (now.leaves <= was.leaves or fits(now.boat, marina.berths[now.berth], marina.margin))
      and every night in was.leaves..now.leaves { is_holder_away(marina.berths[now.berth], night) }
  }

  for i, change in edits {
    invariant every id, was in before.guests {
      marina.guests.get(id) == guest_after(was, id, edits[..i])
    }

    edit_guest(edit marina, change, today)
  }
}

fn edit_berth(edit marina: Marina, change: Edit) {
  var berth = marina.berths[change.at]
  if change.fields.has("name") { berth.name = unicode.trim(change.name) }
  if change.fields.has("dock") { berth.dock = unicode.trim(change.dock) }
  if change.fields.has("length") { berth.length = change.length }
  if change.fields.has("width") { berth.width = change.width }
  if change.fields.has("depth") { berth.depth = change.depth }
  if change.fields.has("holder") {
    returns = berth.holder?.returns
    berth.holder = name_in(change.holder).map(name => Holder { name, returns })
  }

  if change.fields.has("returns") {
    if edit berth.holder is some(holder) {
      holder.returns = change.returns
    } else if change.returns is not none {
      fail Refusal.no_holder(berth.name)
    }
  }

  marina.set_berth(change.at, berth)
}

fn edit_guest(edit marina: Marina, change: Edit, today: Day) {
  spec before = old marina
  claim succeeds
    == (not is_about_a_guest(change)
      or (change.guest_id is some(edited)
        and before.guests.get(edited) is some(was)
        and may_edit_guest(
          was,
          before.berths[was.berth],
          before.margin,
          before.bookings,
          change,
          today,
        )))

  if not change.fields.has("guest") and not change.fields.has("leaves") { return }

  id = change.guest_id else fail Refusal.no_guest(change.name)
  guest = marina.guest(id)
  if change.fields.has("guest") {
    name = name_in(change.guest) else fail Refusal.would_remove(guest.name)
    marina.correct_guest(id, name, guest.boat)
  }

  if change.fields.has("leaves") {
    leaves = change.leaves else fail Refusal.would_remove(guest.name)
    if leaves < today { fail Refusal.leaves_in_past(guest.name) }
    marina.set_leaving_day(id, leaves, today)
  }
}

fn name_in(cell: Text?) -> Name? { Name.of(unicode.trim(try cell)) }

// This comes last, so that one paste can swap two berths' names.
fn check_names(marina: Marina) {
  claim succeeds == have_different_names(marina.berths)

  var seen = Set<Text>()
  for berth in marina.berths {
    if not seen.add(unicode.name_key(berth.name)) { fail Refusal.name_in_use(berth.name) }
  }
}

// What each field that can be edited is called in a sentence.
pub table noun(field: Str) -> Str? {
  "name"    => "name"
  "dock"    => "dock"
  "length"  => "length"
  "width"   => "width"
  "depth"   => "depth"
  "holder"  => "holder"
  "returns" => "holder's return"
  "guest"   => "guest's name"
  "leaves"  => "guest's leaving day"
  else      => none
}

pub fn describe(edits: [Edit]) -> Text {
  if edits is [only] and only.fields is [field] and noun(field) is some(what) {
    if field == "holder" and only.holder is none {
      return "{only.name} has no holder now, so it's open to visitors."
    }

    return "Changed the {what} at {only.name}."
  }

  "Changed {count_cells(edits)} cells."
}

pub fn count_cells(edits: [Edit]) -> Int { edits.sum(change => change.fields.size) }

pub fn Refusal.explain(self) -> Text {
  match self {
    :name_in_use(name) => "There's already a berth called {name}."
    :no_holder(berth) => "{berth} has no holder to return. Name one first."
    :no_guest(berth) => "{berth} has no guest. To place one, fill in the radio slip."
    :would_remove(guest) => "Clearing a cell doesn't remove {guest}. Use Check out for that."
    :leaves_in_past(guest) => "That day has passed. If {guest} has gone, use Check out."
  }
}
