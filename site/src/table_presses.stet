// Keeps the berth table's cursor on the cell that was pressed, where the grid by itself wouldn't.
import browser
import page
import extra/data_table
import extra/data_table/cells { Cell }
import extra/data_table/grid
import ./double_clicks
import ./page_presses
import ./sheet { Row }

// A press that moves no further than this is a click, even if it slips onto the next cell.
const slip_pixels = 4.0

// `row` is the key that stays with a row wherever it moves.
data CellPress { row: Text, x: F64, y: F64, is_drag: Bool = false }

data Scroll { id: Text, left: Int, top: Int }

// `on.lose_row` says that the edit that a press saved has taken the pressed row out of the table,
// which leaves the cursor on another berth.
pub helper pointer(table: data_table.table<Row>, cursor: grid.cursor<Row>, on.lose_row) {
  var pressed: CellPress? = none
  var scrolls: List<Scroll> = []
  var last_tapped: (Text, Size)? = none

  pub fn before_press() { @scrolls = read_scrolls() }

  // The grid has saved any open edit, selected the cell and begun a drag of its own. That takes in
  // any cell that comes under the pointer, and after a tap it goes on until the next touch, which
  // then gives up an open edit. So `drag` takes its place.
  pub fn press_cell(event: PointerEvent) {
    cursor.end_drag()
    if cursor.editing is not none { return }

    cell = cell_under(event) else return
    scroll_back(@scrolls)
    @pressed = CellPress { row: row_of(cell), x: event.client_x, y: event.client_y }
  }

  pub fn drag(event: PointerEvent) {
    if browser.event_of(event.handle)?.as<MouseEvent>()?.buttons != 1 { return }

    edit began = @pressed else return
    if max((event.client_x - began.x).abs(), (event.client_y - began.y).abs()) > slip_pixels {
      began.is_drag = true
    }

    if began.is_drag and cell_under(event) is some(cell) {
      before = read_scrolls()
      cursor.go_to(cell, extend: true)
      scroll_back(before)
    }
  }

  // A finger may have no double click, so a second tap on a cell edits it.
  pub fn tap(event: PointerEvent) {
    cell = cell_under(event) else return
    tapped = (row_of(cell), cell.column)
    if tapped == @last_tapped and cursor.editing is none { _ = cursor.begin() }
    @last_tapped = tapped
  }

  task end_press {
    run while not page_presses.is_down

    ended = @pressed.take() else return
    if not cursor.lines.any(line => cursor.key_of(line) == ended.row) { on.lose_row() }
  }

  // The cursor has followed its row. If the grid has lost the focus, that row has gone, or there's
  // a question to answer.
  task finish_double_click {
    run while double_clicks.has_strayed_from_cell and not page_presses.is_down

    if page.exists("[role=grid]:focus") { cursor.open() }
  }

  fn row_of(cell: Cell) -> Text { cursor.key_of(cursor.lines[cell.line]) }

  fn cell_under(event: PointerEvent) -> Cell? {
    id = try browser.event_of(event.handle)?.target_element?.closest("td")?.id
    for line in 0..cursor.lines.size {
      for column in 0..table.visible_columns.size {
        cell = Cell { line, column }
        if cursor.id_of(cell) == id { return cell }
      }
    }

    none
  }
}

fn read_scrolls() -> List<Scroll> { [scroll_of("html", "html"), scroll_of("sheet", "#sheet")] }

fn scroll_of(id: Str, selector: Str) -> Scroll {
  box = document.query_selector(selector) else panic("the table isn't drawn")
  Scroll { id, left: whole(box.scroll_left), top: whole(box.scroll_top) }
}

fn whole(pixels: F64) -> Int { pixels.round().to_int() else panic("a scroll has no size") }

// The grid scrolls its cursor well clear of the edges, which would put another cell under the
// pointer.
fn scroll_back(scrolls: [Scroll]) {
  for was in scrolls { Window.scroll(was.id, was.left, was.top) }
}
