import time { Date }
import extra/data_table/grid
import ./clock
import ./days
import ./refusals
import ./sheet { Row }
import ./typed_days { Misreading }

// A cell's editor that understands "tomorrow" and "Friday".
pub view DayEditor(cursor: grid.cursor<Row>, editing: grid.Editing<Row>) {
  var typed = first_text(editing.text)
  var is_refused = false

  // The office reads a cell's text as if it were pasted, so a typed day is given its year here.
  fn hand_over(is_pasted: Bool) {
    @is_refused = false
    day = if is_pasted { none } else { typed_days.read(@typed, clock.current_day()) }
    cursor.set_text(day.map(it => "{days.date(it)}") else @typed)
  }

  // A day that would be refused stays in its editor, to be corrected.
  fn check_before_keeping(key: KeyEvent) {
    if key.key is not "Enter" | "Tab" { return }

    why = misreading(cursor.editing?.text else return) else return
    key.prevent_default()
    key.stop_propagation()
    @is_refused = true
    refusals.refuse(why.advice)
  }

  <input
    id={cursor.editor_id}
    autocomplete="off"
    aria-label={editing.column.label}
    aria-invalid={@is_refused}
    value={edit @typed}
    on.input={hand_over(event.input_type == "insertFromPaste")}
    on.keydown={check_before_keeping(event)}
    on.blur={_ = cursor.keep()}
  />
}

fn misreading(text: Str) -> Misreading? {
  _ = typed_days.read_pasted(text, clock.current_day()) catch why { return why }
  none
}

// The grid starts with the cell's date, such as 2027-03-11, or with the key that was typed over it.
fn first_text(from_grid: Str) -> Text {
  date = Date.parse(from_grid) else return from_grid
  typed_days.write(date.day_number(), clock.current_day())
}
