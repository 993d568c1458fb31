// What the page does as midnight passes.
import test_tabs { BrowserTab, css, open_blank_tab, wait }
import time
import ./helpers/opening { open_office }
import ./helpers/reading { booked, cell_text, first_guests, guests, has_announced, messages }
import ./helpers/typing {
  book_tern, edit_cell, leave_open, paste_at, set_dates, take_call, take_later_call, tern,
}

with test_tabs

// There the tests' clock starts at 11 at night on Sunday, February 28.
fn open_in_hawaii() -> BrowserTab {
  tab = open_blank_tab()
  tab.resize(1500, 2000)
  tab.set_time_zone("Pacific/Honolulu")
  tab.visit("/")
  tab
}

test "a stay begins tonight by the device's calendar, and not by UTC" {
  tab = open_in_hawaii()
  expect tab.texts(css(".date")) == ["Sunday, February 28, 2027"]
  take_call(tab, "Tern", "{tern} 2")
  tab.press("enter")
  expect cell_text(tab, "B6", "leaves") == "Tue Mar 2"
}

// Does `prepare` in the last minute of Sunday, and stops just after midnight, which the page hasn't
// yet noticed. It's in the same state when a laptop wakes in the morning.
fn slip_past_midnight(tab: BrowserTab, prepare: fn()) {
  midnight = time.parse("2027-03-01T10:00:00Z") else panic("not a time")

  // The page looks at the clock every 30 seconds, so after this it's at 25 and 55 past the minute.
  wait(midnight - 65s - Clock.now())
  tab.reload()
  prepare()
  wait(midnight + 2s - Clock.now())
}

test "a visitor isn't placed by yesterday's date, even before the page has noticed midnight" {
  tab = open_in_hawaii()
  slip_past_midnight(tab, () => take_call(tab, "Tern", "{tern} 1"))

  // B4's holder is back on March 1.
  tab.click("Place in B4")
  expect cell_text(tab, "B4", "guest") == ""
  expect has_announced(tab, "Tern wasn't placed. The date has just changed")
  expect cell_text(tab, "B4", "verdict") == "holder back today" and tab.is_visible("Place in B6")
}

test "a guest isn't moved by yesterday's date to a berth whose holder is back today" {
  tab = open_in_hawaii()
  slip_past_midnight(tab, () => edit_cell(tab, "C1", "returns", "Mar 1"))
  tab.click("Move or check out Petrel")
  tab.type("Move to", "C1: will do")
  tab.click("Move")
  expect guests(tab) == first_guests and has_announced(tab, "C1 won't do: holder back today.")
}

test "a day that's typed just after midnight is counted from the new date" {
  tab = open_in_hawaii()
  slip_past_midnight(tab, () => {})
  edit_cell(tab, "B2", "returns", "tomorrow")
  tab.reload()
  expect cell_text(tab, "B2", "returns") == "tomorrow"
}

test "a day that's pasted just after midnight is counted from the new date" {
  tab = open_in_hawaii()
  slip_past_midnight(tab, () => {})
  paste_at(tab, "B2", "returns", "tomorrow")
  tab.reload()
  expect cell_text(tab, "B2", "returns") == "tomorrow"
}

test "an arrival that's typed just before midnight keeps the day that it meant" {
  tab = open_in_hawaii()
  slip_past_midnight(tab, () => take_later_call(tab, "Tern", "{tern} 1", "tomorrow"))
  tab.click("Book in B6")
  expect has_announced(tab, "Booked Tern in B6 for 1 night from today.")
}

test "an arrival that's typed just after midnight is counted from the new date" {
  tab = open_in_hawaii()
  slip_past_midnight(tab, () => {})
  take_later_call(tab, "Tern", "{tern} 1", "tomorrow")
  expect tab.has_text(css(".answer"), "Arrives tomorrow. Leaves Wed Mar 3.")
}

test "a booking whose leaving day came at midnight can't be checked in" {
  set_time_limit(120s)
  tab = open_in_hawaii()
  slip_past_midnight(tab, () => {
    book_tern(tab, "B6", "tomorrow", 1)
    tab.click("Move or change Tern")
    set_dates(tab, "", "tomorrow")
    tab.click("Close")
  })

  tab.click("Check in Tern at B6")
  expect has_announced(tab, "that booking can only be canceled.")
  expect guests(tab) == first_guests and booked(tab) == ["Tern B6 yesterday to today"]
}

test "a stay isn't ended on a day that passed at midnight" {
  tab = open_in_hawaii()
  slip_past_midnight(tab, () => edit_cell(tab, "B3", "returns", "today"))
  tab.click("End the stay today")
  expect cell_text(tab, "B3", "leaves") == "Fri Mar 5"
    and messages(tab).has("Nothing was changed. That day has passed.")
}

test "one more night goes by the clock, even while the page shows yesterday's date" {
  tab = open_in_hawaii()
  slip_past_midnight(tab, () => {})
  expect tab.texts(css(".date")) == ["Sunday, February 28, 2027"]
  tab.click("One more night for Petrel")
  expect tab.texts(css(".date")) == ["Monday, March 1, 2027"]
  expect cell_text(tab, "Q2", "leaves") == "tomorrow"
}

test "one more night for all leaves out a guest who came due at midnight, and had no notice" {
  tab = open_in_hawaii()
  slip_past_midnight(tab, () => {
    edit_cell(tab, "A3", "leaves", "today")
    edit_cell(tab, "B3", "leaves", "tomorrow")
  })

  tab.click("One more night for all")
  expect has_announced(tab, "Dabchick and Petrel now leave tomorrow.")
  expect cell_text(tab, "A3", "leaves") == "tomorrow" and cell_text(tab, "B3", "leaves") == "today"
}

test "one more night for all leaves out a guest whose notice came of the cell that it saved" {
  tab = open_in_hawaii()
  slip_past_midnight(tab, () => {
    edit_cell(tab, "A3", "leaves", "today")
    edit_cell(tab, "B3", "leaves", "tomorrow")
    leave_open(tab, "C1", "depth", "2.9")
  })

  tab.click("One more night for all")
  expect has_announced(tab, "Dabchick and Petrel now leave tomorrow.")
  expect cell_text(tab, "B3", "leaves") == "today" and cell_text(tab, "C1", "depth") == "2.90"
}

test "a double click on one more night for all doesn't reach the notices that midnight brings" {
  set_time_limit(120s)
  tab = open_in_hawaii()
  slip_past_midnight(tab, () => {
    edit_cell(tab, "A3", "leaves", "today")
    for berth in ["B3", "C4"] { edit_cell(tab, berth, "leaves", "tomorrow") }
  })

  tab.double_click("One more night for all")
  expect tab.texts(css(".due-out cite")) == ["Kittiwake", "Morgenster"]
}

test "a yes after midnight is judged by the new date" {
  tab = open_in_hawaii()
  slip_past_midnight(tab, () => paste_at(tab, "B3", "guest", "Fulmar\ttoday"))
  tab.click("Make the change")
  expect guests(tab) == first_guests and has_announced(tab, "That day has passed.")
}

test "the page follows the date overnight, and the sample's dates stay put" {
  set_time_limit(120s)
  tab = open_office()
  wait(16h)
  expect tab.texts(css(".date")) == ["Tuesday, March 2, 2027"]
  tab.reload()
  expect cell_text(tab, "B4", "returns") == "today"
  expect cell_text(tab, "B4", "status") == "Holder in"
  expect cell_text(tab, "Q2", "guest") == "Petrel"
}
