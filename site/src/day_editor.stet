import extra/data_table/grid
import ./days
import ./office
import ./sheet { Row }

// A cell's editor that understands "tomorrow" and "Friday". It hands the grid the date that those
// stand for, and any other text as it is.
pub view DayEditor(cursor: grid.cursor<Row>, editing: grid.Editing<Row>) {
  var typed: Text = editing.text

  fn hand_over() {
    day = days.read(@typed, office.today) else return cursor.set_text(@typed)
    cursor.set_text("{days.date(day)}")
  }

  <input
    id={cursor.editor_id}
    autocomplete="off"
    aria-label={editing.column.label}
    aria-invalid={editing.problem is not none}
    value={edit @typed}
    on.input={hand_over()}
    on.blur={_ = cursor.keep()}
  />
}
