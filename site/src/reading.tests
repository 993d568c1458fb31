// Helpers for page tests. Their clock starts on Monday, March 1, 2027.
import json
import test_tabs { BrowserTab, css, open_blank_tab, wait }
import time { Date }
import ./berths { Boat }
import ./days { Stay }
import ./sample

// The window is tall, since the table draws only the rows that are in view.
pub fn open_office(language: Str = "en-US") -> BrowserTab {
  tab = open_blank_tab()
  tab.set_language(language)
  tab.resize(1500, 2000)
  tab.visit("/")
  tab
}

pub fn open_laptop() -> BrowserTab {
  tab = open_office()
  tab.resize(1366, 768)
  tab
}

pub fn show_every_row(tab: BrowserTab) { tab.resize(1500, 2000) }

// This is another browser, with a marina of its own.
pub fn open_touch_screen(width: Int = 390, height: Int = 800) -> BrowserTab {
  tab = open_blank_tab(browser: "touch")
  tab.add_touch_screen()
  tab.resize(width, height)
  tab.visit("/")
  tab
}

pub fn cell(berth: Str, field: Str) -> Text {
  css(".cell[data-berth='{berth}'][data-field='{field}']")
}

pub fn cell_text(tab: BrowserTab, berth: Str, field: Str) -> Text {
  tab.texts(cell(berth, field)).join("|")
}

pub fn berth_order(tab: BrowserTab) -> Text { tab.texts(css(".cell[data-field='name']")).join(" ") }

// `figures` is the length, beam, draft and nights, with spaces between them.
pub fn take_call(tab: BrowserTab, name: Str, figures: Str) {
  tab.type(css("#visitor"), name)
  ids = ["#visitor-length", "#visitor-beam", "#visitor-draft", "#nights"]
  for i, figure in figures.split(' ').list() { tab.type(css(ids[i]), figure) }
}

pub const tern = "10.9 3.6 1.9"

pub fn take_later_call(tab: BrowserTab, name: Str, figures: Str, arrives: Str) {
  take_call(tab, name, figures)
  tab.type(css("#arrives"), arrives)
}

pub fn book_tern(tab: BrowserTab, berth: Str, arrives: Str, nights: Int) {
  take_later_call(tab, "Tern", "{tern} {nights}", arrives)
  tab.click("Book the visitor in {berth}")
  wait(1s)  // The table ignores the pointer while its rows settle.
}

// Saves the sample with this many bookings of two nights, by turns in Q1, Q2 and Q3 from tomorrow.
pub fn fill_the_book(tab: BrowserTab, count: Int) {
  today = Date.of(2027, 3, 1)?.day_number() else panic("not a date")
  var marina = sample.marina(today)
  for i in 0..count {
    from = today + 1 + 2 * (i / 3)
    boat = Boat { length: 7, beam: 2.5, draft: 0.5 }
    _ = marina.book(
      "Shearwater {i + 1}",
      boat,
      Stay { from, until: from + 2 },
      18 + i % 3,
      today,
    ) catch _ {
      panic("refused")
    }
  }

  tab.store(:unsent, "marina", json.encode(marina))
}

// Saves the sample with a guest in every berth, and with the holders away for a year. All of the
// guests have been due out since March 1.
pub fn fill_the_berths(tab: BrowserTab) {
  today = Date.of(2027, 3, 1)?.day_number() else panic("not a date")
  var marina = sample.marina(today)
  for id in marina.guests.keys() {
    marina.check_out(id) catch _ { panic("refused") }
  }

  for at in marina.berth_ids() {
    var berth = marina.berths[at]
    if edit berth.holder is some(holder) { holder.returns = today + 365 }
    marina.set_berth(at, berth)
    boat = Boat { length: 7, beam: 2.5, draft: 0.5 }
    _ = marina.place("Puffin {at + 1}", boat, Stay { from: today - 1, until: today }, at) catch _ {
      panic("refused")
    }
  }

  tab.store(:unsent, "marina", json.encode(marina))
}

// On a booking's card.
pub fn set_dates(tab: BrowserTab, arrives: Str, leaves: Str) {
  tab.type(css("#booking-arrives"), arrives)
  tab.type(css("#booking-leaves"), leaves)
  tab.click("Save dates")
}

// The page is closed meanwhile, or every one of its timers would have to run.
pub fn skip_days(edit tab: BrowserTab, count: Int) {
  tab.close()
  wait(24h * count)
  tab = open_office()
}

// The berths that will do for the call, in the table's order.
pub fn offered(tab: BrowserTab) -> Text {
  tab.texts(css("tr:has(.suitable) .cell[data-field='name']")).join(" ")
}

pub fn has_announced(tab: BrowserTab, news: Str) -> Bool { tab.has_text(css(".toasts"), news) }

// Leaves out each message's close button.
pub fn messages(tab: BrowserTab) -> List<Text> {
  tab.texts(css(".toast")).map(text => text.replace(" ×", ""))
}

// Lists the guests in the table's order, as in "A3 Dabchick, B3 Kittiwake".
pub fn guests(tab: BrowserTab) -> Text {
  berths = tab.texts(css("tr:has(cite) .cell[data-field='name']"))
  names = tab.texts(css(".cell[data-field='guest'] cite"))
  List.filled_by(names.size, i => "{berths[i]} {names[i]}").join(", ")
}

// Lists the bookings, as in "Tern B3 Sat Mar 6 to Thu Mar 11".
pub fn booked(tab: BrowserTab) -> List<Text> {
  (names, berths) = (tab.texts(css(".bookings cite")), tab.texts(css(".bookings b")))
  dates = tab.texts(css(".bookings .when"))
  List.filled_by(names.size, i => "{names[i]} {berths[i]} {dates[2 * i]} to {dates[2 * i + 1]}")
}

pub const first_guests = "A3 Dabchick, B3 Kittiwake, C4 Morgenster, Q2 Petrel"

pub fn leave_open(tab: BrowserTab, berth: Str, field: Str, text: Str) {
  tab.double_click(cell(berth, field))
  tab.type(css(".sheet input"), text)
}

pub fn edit_cell(tab: BrowserTab, berth: Str, field: Str, text: Str) {
  leave_open(tab, berth, field, text)
  tab.press("enter")
}

// Types over whichever cell is selected.
pub fn type_over(tab: BrowserTab, text: Str) {
  tab.press("x")
  tab.type(css(".sheet input"), text)
  tab.press("enter")
}

pub fn leave_open_by_touch(tab: BrowserTab, berth: Str, field: Str, text: Str) {
  for _ in 0..2 { tab.tap(cell(berth, field)) }
  tab.type(css(".sheet input"), text)
}

pub fn paste_at(tab: BrowserTab, berth: Str, field: Str, text: Str) {
  tab.click(cell(berth, field))
  tab.paste(css("[role=grid]"), text)
}

// Leaves the tab as it was, and what `work` does saved by another tab that it hasn't heard from.
pub fn behind_its_back(tab: BrowserTab, work: fn()) {
  before = tab.stored(:unsent, "marina")
  work()
  after = tab.stored(:unsent, "marina")
  tab.store(:unsent, "marina", before)
  tab.store(:unsent, "marina", after, is_heard: false)
}

// Moves the mouse to a point of the window, whatever is there.
pub fn point_to(tab: BrowserTab, x: F64, y: F64) {
  page = tab.bounding_box(css("html"))
  tab.point_at(css("html"), x - page.x, y - page.y)
}

// Presses the target's middle, and lets go a pixel to the right, wherever the target has gone.
pub fn click_slowly(tab: BrowserTab, target: Str, time: Duration) {
  tab.hover(target)
  box = tab.bounding_box(target)
  tab.pointer_down()
  wait(time)
  point_to(tab, box.x + box.width / 2 + 1, box.y + box.height / 2)
  tab.pointer_up()
}

// Taps the same point of the screen twice, wherever the target has gone.
pub fn double_tap(tab: BrowserTab, target: Str) {
  tab.hover(target)
  box = tab.bounding_box(target)
  for _ in 0..2 {
    top = css(if tab.count(css("dialog")) > 0 { "dialog" } else { "html" })
    corner = tab.bounding_box(top)
    tab.finger_down(top, box.x + box.width / 2 - corner.x, box.y + box.height / 2 - corner.y)
    tab.finger_up()
  }
}
