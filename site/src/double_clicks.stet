// Makes a double click or a double tap act once. Its first half may change the page, and each of
// the three guards here stops a second half that the other two would let through.
import browser

// The browser counts a mouse's clicks, but can't be relied on to count taps.
const double_tap_time = 500ms
const double_click_pixels = 24.0
const settling_time = 500ms

// ## A second half that lands on something else
//
// This is called a stray, and is dropped anywhere on the page. It's the only guard that needs no
// help from the control. It lets through a second half that finds the same control with the same
// words, and a second press that the browser doesn't count as part of a double click.

// A control can stay where it is and change its words, as Place in B6 does.
data Half { x: F64, y: F64, time: MonotonicTime, control: Element?, words: Text, is_on_cell: Bool }

var first_half: Half? = none
var is_finger = false
var is_stray = false

pub live has_strayed_from_cell = @is_stray and @first_half?.is_on_cell == true

// These hear each event before any control does.
pub fn listen() {
  window.on_pointerdown(event => @is_finger = event.pointer_type == "touch", capture: true)
  window.on_mousedown(event => judge_half(event), capture: true)
  window.on_mouseup(event => drop_if_stray(event), capture: true)
  window.on_click(event => drop_if_stray(event), capture: true)
  window.on_dblclick(event => drop_if_stray(event), capture: true)

  // Two presses with typing between them aren't a double click.
  window.on_input(_ => @first_half = none, capture: true)
}

fn judge_half(event: MouseEvent) {
  this = Half.of(event)
  @is_stray = @first_half is some(first)
    and (event.detail > 1 or (@is_finger and this.time - first.time <= double_tap_time))
    and this.strays_from(first)
  if not @is_stray { @first_half = this }
  drop_if_stray(event)
}

fn Half.of(event: MouseEvent) -> Half {
  control = event.target_element?.closest("button, input, select, label, td")
  Half {
    x: event.client_x,
    y: event.client_y,
    time: Clock.monotonic(),
    control,
    words: control?.text_content else "",
    is_on_cell: control?.local_name == "td",
  }
}

fn Half.strays_from(self, first: Half) -> Bool {
  is_near = max((@x - first.x).abs(), (@y - first.y).abs()) <= double_click_pixels
  is_near and (@control != first.control or @words != first.words)
}

// A click that's made by a key has a count of 0.
fn drop_if_stray(event: MouseEvent) {
  if @is_stray and event.detail > 0 {
    event.prevent_default()
    event.stop_propagation()
  }
}

// ## A second half on a button that has stayed
//
// One more night keeps its place and its words after a refusal, or when a new date has brought new
// notices. So its second half is no stray, and the button has to ask this.

pub fn is_first_half(click: PointerEvent) -> Bool { click.click_count <= 1 }

// ## A quick press while the table's rows move
//
// Placing a boat from its row reorders every row, so the table ignores the pointer for a moment.
// That catches a second press wherever in the table it lands, even if the hand has moved too far
// for it to count as a double click.

pub live are_rows_settling = let_rows_settle.running

pub fn reorder_rows(reorder: fn()) {
  if @are_rows_settling { return }

  reorder()
  let_rows_settle()
}

action let_rows_settle() {
  skip if running

  await sleep(settling_time)
}
