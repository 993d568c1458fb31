// Carries what was typed or pasted into the table's cells back to the marina.
import unicode
import ./berths { Holder, Name }
import ./days { Day }
import ./marina { Marina }
import ./sheet { Row }

// Only `fields` are taken from the row, since another tab may have changed the rest.
pub data Edit { row: Row, fields: List<Text> }

pub type Refusal =
  | name_in_use(Text)
  | no_holder(berth: Text)
  | no_guest(berth: Text)
  | would_remove(guest: Text)
  | leaves_in_past(guest: Text)

// Returns the marina with all of the edits made. If one is refused, then so are the others.
pub fn apply(marina: Marina, edits: [Edit], today: Day) -> Marina {
  claim if succeeds { result.keeps_guests_of(marina) }

  var edited = copy marina
  for change in edits {
    edit_berth(edit edited, change)
    edit_guest(edit edited, change, today)
  }

  check_names(edited)
  edited
}

fn edit_berth(edit marina: Marina, change: Edit) {
  Edit { row, fields } = change
  var berth = marina.berths[row.id]
  if fields.has("name") { berth.name = row.name.trim() }
  if fields.has("dock") { berth.dock = row.dock.trim() }
  if fields.has("length") { berth.length = row.length }
  if fields.has("width") { berth.width = row.width }
  if fields.has("depth") { berth.depth = row.depth }
  if fields.has("holder") {
    returns = berth.holder?.returns
    berth.holder = name_in(row.holder).map(name => Holder { name, returns })
  }

  if fields.has("returns") {
    if edit berth.holder is some(holder) {
      holder.returns = row.returns?.day_number()
    } else if row.returns is not none {
      fail Refusal.no_holder(berth.name)
    }
  }

  marina.set_berth(row.id, berth)
}

fn edit_guest(edit marina: Marina, change: Edit, today: Day) {
  Edit { row, fields } = change
  if not fields.has("guest") and not fields.has("leaves") { return }

  id = row.guest_id else fail Refusal.no_guest(row.name)
  guest = marina.guest(id)
  if fields.has("guest") {
    name = name_in(row.guest) else fail Refusal.would_remove(guest.name)
    marina.correct_guest(id, name, guest.boat)
  }

  if fields.has("leaves") {
    leaves = row.leaves?.day_number() else fail Refusal.would_remove(guest.name)
    if leaves < today { fail Refusal.leaves_in_past(guest.name) }
    marina.set_leaving_day(id, leaves, today)
  }
}

fn name_in(cell: Text?) -> Name? { Name.of((try cell).trim()) }

// This comes last, so that one paste can swap two berths' names.
fn check_names(marina: Marina) {
  var seen = Set<Text>()
  for berth in marina.berths {
    if not seen.add(unicode.name_key(berth.name)) { fail Refusal.name_in_use(berth.name) }
  }
}

// What each field that can be edited is called in a sentence.
pub table noun(field: Str) -> Str? {
  "name"    => "name"
  "dock"    => "dock"
  "length"  => "length"
  "width"   => "width"
  "depth"   => "depth"
  "holder"  => "holder"
  "returns" => "holder's return"
  "guest"   => "guest's name"
  "leaves"  => "guest's leaving day"
  else      => none
}

pub fn describe(edits: [Edit]) -> Text {
  if edits is [only] and only.fields is [field] and noun(field) is some(what) {
    if field == "holder" and only.row.holder is none {
      return "{only.row.name} has no holder now, so it's open to visitors."
    }

    return "Changed the {what} at {only.row.name}."
  }

  "Changed {edits.sum(change => change.fields.size)} cells."
}

pub fn Refusal.explain(self) -> Text {
  match self {
    :name_in_use(name) => "There's already a berth called {name}."
    :no_holder(berth) => "{berth} has no holder to return. Name one first."
    :no_guest(berth) => "{berth} has no guest. To place one, fill in the radio slip."
    :would_remove(guest) => "Clearing a cell doesn't remove {guest}. Use Check out for that."
    :leaves_in_past(guest) => "That day has passed. If {guest} has gone, use Check out."
  }
}
