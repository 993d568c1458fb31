import test_tabs { css, wait }
import ./helpers/gestures { double_tap, point_to }
import ./helpers/opening { open_office, open_touch_screen, show_every_row }
import ./helpers/reading { cell, fits, guests, messages }
import ./helpers/typing { edit_cell, leave_open, take_call, tern }

with test_tabs

// ## A second half that lands on something else

test "a double tap's second half doesn't reach the berth that the first half put under it" {
  set_time_limit(120s)
  tab = open_touch_screen(1024, 1500)
  take_call(tab, "Tern", "{tern} 3")
  leave_open(tab, "B6", "returns", "tomorrow")
  (target, news) = each(
    (fits("C1"), "Placed Tern in C1 for 3 nights."),
    ("Place the visitor in C1", "Placed Tern in C1 for 3 nights."),
    ("Place the visitor in B6", "Tern wasn't placed. B6 won't do: holder back tomorrow."),
    ("Place in B6", "Tern wasn't placed. B6 won't do: holder back tomorrow."),
  )
  double_tap(tab, target)
  expect messages(tab).sorted() == ["Changed the holder's return at B6.", news]
  expect tab.count(css("dialog, .sheet input")) == 0
}

test "a double tap that brings a question doesn't answer it, or open a cell behind it" {
  tab = open_touch_screen()
  leave_open(tab, "B3", "guest", "Fulmar")
  double_tap(tab, cell("B2", "guest"))
  expect tab.is_focused("Cancel") and tab.count(css(".sheet input")) == 0 and messages(tab) == []
}

test "a double click on a notice doesn't place the visitor in the berth that slides under it" {
  tab = open_office()
  tab.resize(1024, 768)
  tab.click("Check out Petrel")
  wait(1s)
  edit_cell(tab, "B3", "returns", "Mar 3")
  take_call(tab, "Tern", "{tern} 3")
  tab.double_click("Move Kittiwake to B6")
  show_every_row(tab)
  expect guests(tab) == "B6 Kittiwake, C4 Morgenster, A3 Dabchick"
  expect tab.value(css("#visitor")) == "Tern"
}

// ## A second half on a button that has stayed

test "a double click on a One more night that's refused, and so stays, is refused once" {
  tab = open_office()
  edit_cell(tab, "Q2", "depth", "2")
  tab.double_click("One more night for Petrel")
  expect messages(tab).count(message => message.starts_with("Nothing was changed.")) == 1
}

// ## A quick press while the table's rows move

test "for half a second after Place in a row, a press on any other row does nothing" {
  tab = open_office()
  take_call(tab, "Tern", "{tern} 2")
  tab.click("Place the visitor in C3")
  button = tab.bounding_box("Move or check out Petrel")
  for dialogs in [0, 1] {
    point_to(tab, button.x + 5, button.y + 5)
    tab.pointer_down()
    tab.pointer_up()
    expect tab.count(css("dialog")) == dialogs
    wait(500ms)
  }
}
