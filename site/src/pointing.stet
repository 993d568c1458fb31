// Keeps the berth table's cursor on the cell that was pressed, where the grid by itself wouldn't.
import browser
import page
import extra/data_table
import extra/data_table/cells { Cell }
import extra/data_table/grid
import ./presses
import ./sheet { Row }

// `row` is the key that stays with a row wherever it moves.
data Press { row: Text }

pub helper pointer(table: data_table.table<Row>, cursor: grid.cursor<Row>) {
  var pressed: Press? = none
  var last_tapped: (Text, Size)? = none

  // The grid has already saved any open edit, and selected the cell.
  pub fn press(event: PointerEvent) {
    cell = cell_under(event) else return
    @pressed = Press { row: row_of(cell) }
  }

  // The grid begins a drag at a mousedown and ends it at a pointerup, but a tap sends those in the
  // other order. The next touch would carry on the drag, which gives up any open edit.
  pub fn release() { cursor.end_drag() }

  // A finger may have no double click, so a second tap on a cell edits it.
  pub fn tap(event: PointerEvent) {
    cell = cell_under(event) else return
    tapped = (row_of(cell), cell.column)
    if tapped == @last_tapped and cursor.editing is none { _ = cursor.begin() }
    @last_tapped = tapped
  }

  // The edit that a press saved can take the pressed row out of a search or a filter. The cursor is
  // then on another berth, so the keys mustn't reach it.
  task end_press {
    run while not presses.is_down

    ended = @pressed.take() else return
    if not cursor.lines.any(line => cursor.key_of(line) == ended.row) { Window.focus("show-all") }
  }

  // The cursor has followed its row. If the grid has lost the focus, that row has gone, or there's
  // a question to answer.
  task finish_double_click {
    run while presses.has_strayed_from_cell

    if page.exists("[role=grid]:focus") { cursor.open() }
  }

  fn row_of(cell: Cell) -> Text { cursor.key_of(cursor.lines[cell.line]) }

  fn cell_under(event: PointerEvent) -> Cell? {
    id = try browser.event_of(event.handle)?.target_element?.closest("td")?.id
    for line in 0..cursor.lines.size {
      for column in 0..table.visible_columns.size {
        cell = Cell { line, column }
        if cursor.id_of(cell) == id { return cell }
      }
    }

    none
  }
}
