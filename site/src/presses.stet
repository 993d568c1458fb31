// Keeps a click or a tap on what was pressed, anywhere on the page. A press saves the field or the
// cell that it leaves, and that could move or relabel whatever is under the pointer.
import browser
import ./office

// These hear each event before any control does.
pub fn listen() {
  window.on_mousedown(_ => press(), capture: true)
  window.on_mouseup(_ => let_go_after_click(), capture: true)

  // The release isn't heard if the press opened one of the browser's own menus.
  window.on_mousemove(event => if event.buttons == 0 { office.let_go() }, capture: true)
  window.on_keydown(event => if not event.repeat { office.let_go() }, capture: true)
}

fn press() {
  let_go_after_click.stop()
  office.hold_still()
}

// The click, and any form that it sends, come straight after the release.
action let_go_after_click() {
  restart if running

  await sleep(0ms)
  office.let_go()
}
