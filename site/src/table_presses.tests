// Clicking and dragging at the edges of the scrolled table.
import random
import test_tabs { BoundingBox, BrowserTab, css, wait }
import ./helpers/gestures { point_to }
import ./helpers/opening { open_laptop, open_office, show_every_row }
import ./helpers/reading { cell_text, has_announced, messages, returns }
import ./helpers/typing { take_call, type_over }

with test_tabs

const row_height = 36.0
const b2_to_b6: [Str] = ["B2", "B3", "B4", "B5", "B6"]

// The whole of a cell, with its padding.
fn box_of(tab: BrowserTab, berth: Str, field: Str) -> BoundingBox {
  tab.bounding_box(css("td:has([data-berth='{berth}'][data-field='{field}'])"))
}

fn scroll(tab: BrowserTab, right: F64, down: F64) {
  tab.scroll_by(css(".sheet"), right, down)
  wait(1s)
}

// The mouse slips a pixel sideways while it's down.
fn slipping_click(tab: BrowserTab, x: F64, y: F64, time: Duration = 100ms) {
  point_to(tab, x, y)
  tab.pointer_down()
  wait(time)
  point_to(tab, x + 1, y)
  tab.pointer_up()
}

fn drag(tab: BrowserTab, from: (F64, F64), to: (F64, F64)) {
  point_to(tab, from.0, from.1)
  tab.pointer_down()
  point_to(tab, to.0, to.1)
  wait(500ms)
  tab.pointer_up()
}

test "a slipping click on the top row edits that berth alone" {
  set_time_limit(120s)
  tab = open_laptop()
  (hidden, time) = each((0.0, 100ms), (0.0, 1s), (12.0, 100ms))
  scroll(tab, 0, 8 * row_height + hidden)
  box = box_of(tab, "B3", "returns")
  slipping_click(tab, box.x + 30, box.y + hidden + 10, time: time)
  type_over(tab, "Mar 4")
  expect messages(tab) == ["Changed the holder's return at B3. Kittiwake must move."]
  show_every_row(tab)
  expect returns(tab, b2_to_b6) == "Fri Mar 5, Thu Mar 4, tomorrow, Sat Mar 13, Mon Mar 8"
}

test "a paste or a Delete after a slipping click on the top row changes that berth alone" {
  set_time_limit(120s)
  tab = open_laptop()
  scroll(tab, 0, 8 * row_height)
  box = box_of(tab, "B3", "returns")
  slipping_click(tab, box.x + 30, box.y + 10)
  is_paste = each(true, false)
  if is_paste { tab.paste(css("[role=grid]"), "Mar 20") } else { tab.press("delete") }
  expect messages(tab).size == 1 and has_announced(tab, "Changed the holder's return at B3.")
  show_every_row(tab)
  expect returns(tab, ["B3"]) == if is_paste { "Sat Mar 20" } else { "at home" }
}

test "a drag from the top row, or up to it, selects just the cells that it crossed" {
  set_time_limit(120s)
  tab = open_laptop()
  scroll(tab, 0, 8 * row_height)
  box = box_of(tab, "B3", "returns")
  b3 = (box.x + 30, box.y + 10)
  b5 = (box.x + 30, box.y + 2.5 * row_height)
  if each(true, false) { drag(tab, b3, b5) } else { drag(tab, b5, b3) }
  tab.paste(css("[role=grid]"), "Mar 20")
  expect messages(tab) == ["Changed 3 cells."]
  show_every_row(tab)
  expect returns(tab, b2_to_b6) == "Fri Mar 5, Sat Mar 20, Sat Mar 20, Sat Mar 20, Mon Mar 8"
}

test "a slipping click beside the Berth column edits that cell alone" {
  tab = open_office()
  tab.resize(700, 1200)
  scroll(tab, 432, 0)
  box = box_of(tab, "A2", "holder")
  slipping_click(tab, box.x + 14, box.y + 18)
  type_over(tab, "Ann Lee")
  expect messages(tab) == ["Changed the holder at A2."]
  expect cell_text(tab, "A2", "holder") == "Ann Lee"
}

test "Place on the top row puts the visitor in that berth" {
  set_time_limit(120s)
  tab = open_laptop()
  take_call(tab, "Tern", "7.5 2.7 1.1 2")
  berth = tab.texts(css(".cell[data-field='name']"))[3]
  scroll(tab, 0, 3 * row_height + 12)
  button = tab.bounding_box("Place the visitor in {berth}")
  slipping_click(tab, button.x + 10, button.y + 12)
  expect messages(tab) == ["Placed Tern in {berth} for 2 nights."]
}

// A point up to 40 pixels inside one edge of the area, and anywhere along it.
fn near_edge(area: BoundingBox, edge: Int, edit draws: random.Rng) -> (F64, F64) {
  depth = 2 + 38 * draws.float()
  x = area.x + 2 + (area.width - 8) * draws.float()
  y = area.y + 2 + (area.height - 4) * draws.float()
  match edge {
    0 => (x, area.y + depth)
    1 => (area.x + depth, y)
    2 => (x, area.y + area.height - depth)
    else => (area.x + area.width - 4 - depth, y)
  }
}

// What's in sight of the cells that scroll both ways, short of the scroll bars.
fn open_area(tab: BrowserTab, window_height: Int) -> BoundingBox {
  (sheet, corner) = (tab.bounding_box(css(".sheet")), tab.bounding_box(css("th:first-child")))
  (x, y) = (corner.x + corner.width, corner.y + corner.height)
  BoundingBox {
    x,
    y,
    width: sheet.x + sheet.width - 16 - x,
    height: min(sheet.y + sheet.height - 16, F64(window_height)) - y,
  }
}

// The browser rounds a point on a line between cells, so this moves it off the line.
fn inside(cells: [BoundingBox], point: (F64, F64)) -> (F64, F64) {
  dot = BoundingBox { x: point.0, y: point.1, width: 0.01, height: 0.01 }
  box = cells.first_where(it => it.overlaps(dot)) else panic("no cell is there")
  (
    point.0.clamp(box.x + 1.5, box.x + box.width - 1.5),
    point.1.clamp(box.y + 1.5, box.y + box.height - 1.5),
  )
}

test "at any edge and any scroll, a click selects its cell, and a drag the block between its ends" {
  set_time_limit(180s)
  (width, height) = each((1366, 768), (1000, 650), (700, 1200))
  tab = open_office()
  tab.resize(width, height)
  var draws = random.new(u64(width))
  for round in 0..8 {
    scroll(tab, -2000, -2000)
    scroll(tab, F64(draws.below(400)), F64(draws.below(400)))
    cells = tab.bounding_boxes(css("td:not(:first-child)"))
    area = open_area(tab, height)
    from = inside(cells, near_edge(area, round % 4, edit draws))
    is_drag = round >= 4
    to = if is_drag { inside(cells, near_edge(area, draws.below(4), edit draws)) } else { from }
    if is_drag { drag(tab, from, to) } else { slipping_click(tab, from.0, from.1) }

    span = BoundingBox {
      x: min(from.0, to.0),
      y: min(from.1, to.1),
      width: (from.0 - to.0).abs() + 0.01,
      height: (from.1 - to.1).abs() + 0.01,
    }

    expect tab.bounding_boxes(css("td[aria-selected=true]"))
      == cells.filter(it => it.overlaps(span))
  }
}

test "a click that slips over the line between two cells selects just the one that was pressed" {
  tab = open_laptop()
  box = box_of(tab, "A2", "returns")
  drag(tab, (box.x + 30, box.y + box.height - 1.5), (box.x + 30, box.y + box.height + 1.5))
  expect tab.texts(css("td[aria-selected=true]")) == ["Wed Mar 10"]
}
