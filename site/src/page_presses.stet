// Keeps a click or a tap on what was pressed, anywhere on the page. A press saves the field or the
// cell that it leaves, which could move or relabel whatever is under the pointer. So the page
// stands still until the click.
import browser
import ./double_clicks
import ./showing

pub var is_down = false

// These hear each event before any control does.
pub fn listen() {
  window.on_mousedown(_ => hold_page(), capture: true)
  window.on_mouseup(_ => let_go_after_click(), capture: true)

  // The release isn't heard if the press opened one of the browser's own menus.
  window.on_mousemove(event => if event.buttons == 0 { let_go() }, capture: true)
  window.on_keydown(event => if not event.repeat { let_go() }, capture: true)

  // This comes last, so that a press is known to be down by the time that it's found to be a stray.
  double_clicks.listen()
}

fn hold_page() {
  let_go_after_click.stop()
  @is_down = true
  showing.hold_still()
}

// The click, and any form that it sends, come straight after the release.
action let_go_after_click() {
  restart if running

  await sleep(0ms)
  let_go()
}

fn let_go() {
  @is_down = false
  showing.let_go()
}
