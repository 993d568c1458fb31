// Keeps a click, a double click or a tap on what was pressed, anywhere on the page. A press saves
// the field or the cell that it leaves, which could move or relabel whatever is under the pointer.
//
// So the page stands still until the click. It may have changed by a double click's second half,
// which is called a stray if it lands on something else, and is dropped.
import browser
import ./showing

// The browser counts a mouse's clicks, but can't be relied on to count taps.
const double_tap_time = 500ms
const double_click_pixels = 24.0

// A control can stay where it is and change its words, as Place in B6 does.
data Press { x: F64, y: F64, time: MonotonicTime, control: Element?, words: Text, is_on_cell: Bool }

var first_half: Press? = none
var is_finger = false
var is_stray = false

pub var is_down = false
pub live has_strayed_from_cell = @is_stray and not @is_down and @first_half?.is_on_cell == true

// These hear each event before any control does.
pub fn listen() {
  window.on_pointerdown(event => @is_finger = event.pointer_type == "touch", capture: true)
  window.on_mousedown(event => press(event), capture: true)
  window.on_mouseup(event => release(event), capture: true)
  window.on_click(event => drop_if_stray(event), capture: true)
  window.on_dblclick(event => drop_if_stray(event), capture: true)

  // Two presses with typing between them aren't a double click.
  window.on_input(_ => @first_half = none, capture: true)

  // The release isn't heard if the press opened one of the browser's own menus.
  window.on_mousemove(event => if event.buttons == 0 { let_go() }, capture: true)
  window.on_keydown(event => if not event.repeat { let_go() }, capture: true)
}

fn press(event: MouseEvent) {
  this = Press.of(event)
  @is_stray = @first_half is some(first)
    and (event.detail > 1 or (@is_finger and this.time - first.time <= double_tap_time))
    and this.strays_from(first)
  if not @is_stray { @first_half = this }
  drop_if_stray(event)

  let_go_after_click.stop()
  @is_down = true
  showing.hold_still()
}

fn Press.of(event: MouseEvent) -> Press {
  control = event.target_element?.closest("button, input, select, label, td")
  Press {
    x: event.client_x,
    y: event.client_y,
    time: Clock.monotonic(),
    control,
    words: control?.text_content else "",
    is_on_cell: control?.local_name == "td",
  }
}

fn Press.strays_from(self, first: Press) -> Bool {
  is_near = max((@x - first.x).abs(), (@y - first.y).abs()) <= double_click_pixels
  is_near and (@control != first.control or @words != first.words)
}

// A click that's made by a key has a count of 0.
fn drop_if_stray(event: MouseEvent) {
  if @is_stray and event.detail > 0 {
    event.prevent_default()
    event.stop_propagation()
  }
}

fn release(event: MouseEvent) {
  drop_if_stray(event)
  let_go_after_click()
}

// The click, and any form that it sends, come straight after the release.
action let_go_after_click() {
  restart if running

  await sleep(0ms)
  let_go()
}

fn let_go() {
  @is_down = false
  showing.let_go()
}
