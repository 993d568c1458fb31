import time { Date }
import extra/data_table/grid
import ./days
import ./office
import ./sheet { Row }

// A cell's editor that understands "tomorrow" and "Friday".
pub view DayEditor(cursor: grid.cursor<Row>, editing: grid.Editing<Row>) {
  var typed = without_year(editing.text)

  <input
    id={cursor.editor_id}
    autocomplete="off"
    aria-label={editing.column.label}
    aria-invalid={editing.problem is not none}
    value={edit @typed}
    on.input={cursor.set_text(for_the_grid(@typed))}
    on.blur={_ = cursor.keep()}
  />
}

fn for_the_grid(typed: Str) -> Text {
  if days.read(typed, office.current_day()) is some(day) { return "{days.date(day)}" }

  // With just one number, it's a date in words that has no year. The grid would pick one by a rule
  // of its own, so a question mark makes it refuse the text instead.
  if days.count_numbers(typed) == 1 { "{typed}?" } else { typed }
}

// The grid starts with a date such as 2027-03-11, and Mar 11 is quicker to change.
fn without_year(text: Str) -> Text {
  day = Date.parse(text)?.day_number() else return text
  short = days.format("%b %-d", day)
  if days.read(short, office.current_day()) == day { short } else { text }
}
