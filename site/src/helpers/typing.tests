// Types on the slip, on a card and in the table.
import test_tabs { BrowserTab, css, wait }
import ./reading { cell }

// The length, beam and draft of the usual visitor.
pub const tern = "11 3.7 1.9"

// `figures` is the length, beam, draft and nights, with spaces between them.
pub fn take_call(tab: BrowserTab, name: Str, figures: Str) {
  tab.type(css("#visitor"), name)
  ids = ["#visitor-length", "#visitor-beam", "#visitor-draft", "#nights"]
  for i, figure in figures.split(' ').list() { tab.type(css(ids[i]), figure) }
}

pub fn take_later_call(tab: BrowserTab, name: Str, figures: Str, arrives: Str) {
  take_call(tab, name, figures)
  tab.type(css("#arrives"), arrives)
}

pub fn book_tern(tab: BrowserTab, berth: Str, arrives: Str, nights: Int) {
  take_later_call(tab, "Tern", "{tern} {nights}", arrives)
  tab.click("Book the visitor in {berth}")
  wait(1s)  // The table ignores the pointer while its rows settle.
}

// On a booking's card.
pub fn set_dates(tab: BrowserTab, arrives: Str, leaves: Str) {
  tab.type(css("#booking-arrives"), arrives)
  tab.type(css("#booking-leaves"), leaves)
  tab.click("Save dates")
}

pub fn leave_open(tab: BrowserTab, berth: Str, field: Str, text: Str) {
  tab.double_click(cell(berth, field))
  tab.type(css(".sheet input"), text)
}

pub fn leave_open_by_touch(tab: BrowserTab, berth: Str, field: Str, text: Str) {
  for _ in 0..2 { tab.tap(cell(berth, field)) }
  tab.type(css(".sheet input"), text)
}

pub fn edit_cell(tab: BrowserTab, berth: Str, field: Str, text: Str) {
  leave_open(tab, berth, field, text)
  tab.press("enter")
}

// Types over whichever cell is selected.
pub fn type_over(tab: BrowserTab, text: Str) {
  tab.press("x")
  tab.type(css(".sheet input"), text)
  tab.press("enter")
}

pub fn paste_at(tab: BrowserTab, berth: Str, field: Str, text: Str) {
  tab.click(cell(berth, field))
  tab.paste(css("[role=grid]"), text)
}
