// Presses a point of the screen, as a hand does, whatever has come to be there.
import test_tabs { BrowserTab, css, wait }

// Moves the mouse to a point of the window, whatever is there.
pub fn point_to(tab: BrowserTab, x: F64, y: F64) {
  page = tab.bounding_box(css("html"))
  tab.point_at(css("html"), x - page.x, y - page.y)
}

// Presses the target's middle, and lets go a pixel to the right, wherever the target has gone.
pub fn click_slowly(tab: BrowserTab, target: Str, time: Duration) {
  tab.hover(target)
  box = tab.bounding_box(target)
  tab.pointer_down()
  wait(time)
  point_to(tab, box.x + box.width / 2 + 1, box.y + box.height / 2)
  tab.pointer_up()
}

// Taps the same point of the screen twice, wherever the target has gone.
pub fn double_tap(tab: BrowserTab, target: Str) {
  tab.hover(target)
  box = tab.bounding_box(target)
  for _ in 0..2 {
    top = css(if tab.count(css("dialog")) > 0 { "dialog" } else { "html" })
    corner = tab.bounding_box(top)
    tab.finger_down(top, box.x + box.width / 2 - corner.x, box.y + box.height / 2 - corner.y)
    tab.finger_up()
  }
}
