// Reads what the page shows, and changes nothing.
import test_tabs { BrowserTab, css }

pub fn cell(berth: Str, field: Str) -> Text {
  css(".cell[data-berth='{berth}'][data-field='{field}']")
}

// The word Fits or Snuggest in a berth's row, during a call.
pub fn fits(berth: Str) -> Text { css(".cell[data-berth='{berth}'] .suitable") }

pub fn cell_text(tab: BrowserTab, berth: Str, field: Str) -> Text {
  tab.texts(cell(berth, field)).join("|")
}

// Lists these berths' Returns cells, as in "tomorrow, at home".
pub fn returns(tab: BrowserTab, berths: [Str]) -> Text {
  berths.map(berth => cell_text(tab, berth, "returns")).join(", ")
}

pub fn berth_order(tab: BrowserTab) -> Text { tab.texts(css(".cell[data-field='name']")).join(" ") }

// The berths that will do for the call, in the table's order.
pub fn offered(tab: BrowserTab) -> Text {
  tab.texts(css("tr:has(.suitable) .cell[data-field='name']")).join(" ")
}

pub fn has_announced(tab: BrowserTab, news: Str) -> Bool { tab.has_text(css(".toasts"), news) }

// Leaves out each message's close button.
pub fn messages(tab: BrowserTab) -> List<Text> {
  tab.texts(css(".toast")).map(text => text.replace(" ×", ""))
}

// Lists the guests in the table's order, as in "A3 Dabchick, B3 Kittiwake".
pub fn guests(tab: BrowserTab) -> Text {
  berths = tab.texts(css("tr:has(cite) .cell[data-field='name']"))
  names = tab.texts(css(".cell[data-field='guest'] cite"))
  List.filled_by(names.size, i => "{berths[i]} {names[i]}").join(", ")
}

pub const first_guests = "A3 Dabchick, B3 Kittiwake, C4 Morgenster, Q2 Petrel"

// Lists the bookings, as in "Tern B3 Sat Mar 6 to Thu Mar 11".
pub fn booked(tab: BrowserTab) -> List<Text> {
  (names, berths) = (tab.texts(css(".bookings cite")), tab.texts(css(".bookings b")))
  dates = tab.texts(css(".bookings .when"))
  List.filled_by(names.size, i => "{names[i]} {berths[i]} {dates[2 * i]} to {dates[2 * i + 1]}")
}
