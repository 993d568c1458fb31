import time { Date }
import extra/data_table/grid
import ./days
import ./office
import ./sheet { Row }

// A cell's editor that understands "tomorrow" and "Friday". It hands the grid the date that those
// stand for, and any other text as it is.
pub view DayEditor(cursor: grid.cursor<Row>, editing: grid.Editing<Row>) {
  var typed = without_year(editing.text)

  fn hand_over() {
    day = days.read(@typed, office.today) else return cursor.set_text(@typed)
    cursor.set_text("{days.date(day)}")
  }

  <input
    id={cursor.editor_id}
    autocomplete="off"
    aria-label={editing.column.label}
    aria-invalid={editing.problem is not none}
    value={edit @typed}
    on.input={hand_over()}
    on.blur={_ = cursor.keep()}
  />
}

// The grid starts with a date such as 2027-03-11, and Mar 11 is quicker to change.
fn without_year(text: Str) -> Text {
  day = Date.parse(text)?.day_number() else return text
  short = days.format("%b %-d", day)
  if days.read(short, office.today) == day { short } else { text }
}
