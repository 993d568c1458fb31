// A press saves the field or the cell that it leaves, and still acts on what was pressed.
import random
import test_tabs { BrowserTab, css, role }
import ./helpers/gestures { click_slowly, double_tap }
import ./helpers/opening { open_laptop, open_office, open_touch_screen, show_every_row }
import ./helpers/reading { booked, cell, cell_text, fits, guests, has_announced, messages, returns }
import ./helpers/typing { leave_open, take_call, tern, type_over }

with test_tabs

test "a double click edits the cell that was pressed, though the open one raises a notice" {
  tab = open_laptop()
  leave_open(tab, "B3", "returns", "Wed")
  tab.double_click(cell("B2", "returns"))
  tab.type(css(".sheet input"), "Mar 20")
  tab.press("enter")
  show_every_row(tab)
  expect returns(tab, ["B3", "B2", "B1"]) == "Wed Mar 3, Sat Mar 20, at home"
  expect tab.texts(css(".must-move cite")) == ["Kittiwake"]
}

test "a click selects the cell that was pressed, though the open one reorders the rows" {
  tab = open_laptop()
  tab.click(role(:button, "Returns"))
  leave_open(tab, "B4", "returns", "Mar 30")
  tab.click(cell("B2", "returns"))
  type_over(tab, "Mar 20")
  show_every_row(tab)
  expect returns(tab, ["B4", "B2", "C1"]) == "Tue Mar 30, Sat Mar 20, Sat Mar 6"
}

test "Fits and Place put the visitor in the berth that was pressed, though the rows are reordered" {
  set_time_limit(120s)
  tab = open_laptop()
  take_call(tab, "Tern", "{tern} 3")
  leave_open(tab, "B6", "returns", "tomorrow")
  if each(true, false) {
    tab.double_click(fits("C1"))
  } else {
    click_slowly(tab, "Place the visitor in C1", 2s)
  }

  show_every_row(tab)
  expect returns(tab, ["B6"]) == "tomorrow"
  expect guests(tab) == "A3 Dabchick, B3 Kittiwake, C1 Tern, C4 Morgenster, Q2 Petrel"
}

test "if the pressed berth drops out of a search, typing doesn't go to the one in its place" {
  set_time_limit(120s)
  tab = open_laptop()
  tab.type("Search", "inner")
  tab.press("enter")
  leave_open(tab, "A2", "dock", "Middle")
  if each(true, false) {
    tab.click(cell("A2", "length"))
  } else {
    tab.double_click(cell("A2", "length"))
  }

  tab.press("9")
  expect tab.count(css(".sheet input")) == 0 and tab.is_focused("Show all 21 berths")
  expect messages(tab) == ["Changed the dock at A2."]
}

test "nor does it if the pressed berth goes into a folded group" {
  tab = open_office()
  tab.click("Group by dock")
  tab.click(css(".table-group button", showing: "Quay"))
  leave_open(tab, "A2", "dock", "Quay")
  tab.click(cell("A2", "length"))
  tab.press("9")
  expect tab.count(css(".sheet input")) == 0 and tab.is_focused("Group by dock")
}

test "Place in B6 saves the margin, and places her in B6 however long it's held" {
  set_time_limit(120s)
  tab = open_laptop()
  take_call(tab, "Tern", "{tern} 3")
  tab.type(css("#margin"), "0.2")
  click_slowly(tab, "Place in B6", each(100ms, 2s))
  show_every_row(tab)
  expect tab.value(css("#margin")).to_float() == 0.2
  expect guests(tab) == "A3 Dabchick, B3 Kittiwake, B6 Tern, C4 Morgenster, Q2 Petrel"
}

test "Book in B6 saves the margin, and books her in B6" {
  tab = open_laptop()
  take_call(tab, "Tern", "{tern} 3")
  tab.type(css("#arrives"), "Mar 2")
  tab.type(css("#margin"), "0.2")
  tab.click("Book in B6")
  expect tab.value(css("#margin")).to_float() == 0.2
    and booked(tab) == ["Tern B6 tomorrow to Fri Mar 5"]
}

test "a margin that's entered first changes the offer" {
  tab = open_laptop()
  take_call(tab, "Tern", "{tern} 3")
  tab.type(css("#margin"), "0.2")
  tab.press("enter")
  tab.click("Place in B5")
  expect has_announced(tab, "Placed Tern in B5")
}

test "Place in B6 is refused if the open cell rules B6 out, and the call stays on the slip" {
  set_time_limit(120s)
  tab = open_laptop()
  take_call(tab, "Tern", "{tern} 3")
  leave_open(tab, "B6", "returns", "tomorrow")
  if each(true, false) { tab.click("Place in B6") } else { tab.double_click("Place in B6") }
  expect has_announced(tab, "Tern wasn't placed. B6 won't do: holder back tomorrow.")
  show_every_row(tab)
  expect returns(tab, ["B6"]) == "tomorrow" and not guests(tab).contains("Tern")
  tab.click("Place in C1")
  expect guests(tab) == "A3 Dabchick, B3 Kittiwake, C1 Tern, C4 Morgenster, Q2 Petrel"
}

test "a message that a press brings up doesn't take the click from the button under it" {
  set_time_limit(120s)
  tab = open_touch_screen()
  take_call(tab, "Tern", "{tern} 3")
  button = tab.bounding_box("Place in B6")
  tab.resize(390, (button.y + 120).to_int() else panic("not a number"))
  tab.type(css("#margin"), "0.2")
  if each(true, false) { tab.tap("Place in B6") } else { tab.click("Place in B6") }
  expect has_announced(tab, "Placed Tern in B6")
  expect tab.bounding_boxes(css(".toast")).any(toast => toast.overlaps(button))
}

// Each way in which the edit that a press saves can move the table's cells.
table Upheaval   | news: Str {
  notice_raised  | "Changed the holder's return at B3. Kittiwake must move."
  notice_cleared | "Changed the guest's leaving day at Q2."
  sorted         | "Changed the holder's return at B4."
  regrouped      | "Changed the dock at A2."
  ranked         | "Changed the holder's return at B6."
  new_margin     | "Set the depth margin to 0.50 m. Kittiwake and Dabchick must move."
}

fn Upheaval.prepare(self, tab: BrowserTab) {
  match self {
    :sorted => tab.click(role(:button, "Returns"))
    :regrouped => tab.click("Group by dock")
    :ranked | :new_margin => tab.click("Try a sample call")
    else => {}
  }

  match self {
    :notice_raised => leave_open(tab, "B3", "returns", "Wed")
    :notice_cleared => leave_open(tab, "Q2", "leaves", "Mar 5")
    :sorted => leave_open(tab, "B4", "returns", "Mar 30")
    :regrouped => leave_open(tab, "A2", "dock", "Quay")
    :ranked => leave_open(tab, "B6", "returns", "tomorrow")
    :new_margin => tab.type(css("#margin"), "0.5")
  }
}

type Gesture = click | long_click | double_click | tap | double_tap

test "whatever a press saves, what's typed next goes to the cell that was pressed" {
  set_time_limit(240s)
  upheaval = Upheaval.all[each(0..Upheaval.all.size)]
  var draws = random.new(u64(Int(upheaval)))
  tab = open_touch_screen(1366, 1500)
  sample = tab.stored(:unsent, "marina")
  for gesture in Gesture.all {
    tab.store(:unsent, "marina", sample)
    tab.reload()
    upheaval.prepare(tab)

    // The top row's second press may land on a heading, a filter or a notice. No time passes within
    // a test's double click, so it's the double tap that sees the page change between its halves.
    berths = tab.texts(css(".cell[data-field='name']"))
    berth =
      berths[if gesture is :double_click | :double_tap { 0 } else { draws.below(berths.size) }]
    field = ["length", "width", "depth"][draws.below(3)]
    target = cell(berth, field)
    match gesture {
      :click => tab.click(target)
      :long_click => click_slowly(tab, target, 2s)
      :double_click => tab.double_click(target)
      :tap => tab.tap(target)
      :double_tap => double_tap(tab, target)
    }

    if gesture is :click | :long_click | :tap { tab.press("9") }
    tab.type(css(".sheet input"), "9.87")
    tab.press("enter")
    expect cell_text(tab, berth, field) == "9.87"
    expect messages(tab).size == 2 and messages(tab).has(upheaval.news)
  }
}
