import test_tabs { BrowserTab, css, open_blank_tab, wait }
import time
import ./helpers/filling { behind_its_back }
import ./helpers/opening { open_office }
import ./helpers/reading { booked, cell_text, first_guests, guests, has_announced, messages }
import ./helpers/typing {
  book_tern, edit_cell, leave_open, paste_at, set_dates, take_call, take_later_call, tern,
}

with test_tabs

type Errand = move | correct | check_out | edit_a_cell | end_the_stay

test "nothing brings back a guest whom another tab has just checked out" {
  set_time_limit(120s)
  tab = open_office()
  edit_cell(tab, "B3", "returns", "Friday")
  behind_its_back(tab, () => {
    tab.click("Move or check out Kittiwake")
    tab.click("Check out now")
  })

  without_him = tab.stored(:unsent, "marina")

  errand = Errand.all[each(0..Errand.all.size)]
  match errand {
    :move => tab.click("Move Kittiwake to B6")
    :correct => {
      tab.click("Move or check out Kittiwake")
      tab.type(css("#guest-draft"), "2")
      tab.click("Save details")
    }
    :check_out => {
      tab.click("Move or check out Kittiwake")
      tab.click("Check out now")
    }
    :edit_a_cell => edit_cell(tab, "B3", "guest", "Fulmar")
    :end_the_stay => tab.click("End the stay Fri Mar 5")
  }

  opening = if errand == :edit_a_cell { "Nothing was changed. " } else { "" }
  expect messages(tab).has("{opening}That guest has already been checked out.")
  expect cell_text(tab, "B3", "guest") == "" and tab.stored(:unsent, "marina") == without_him
}

test "a move to a berth that another tab has just given away leaves the boat where it was" {
  tab = open_office()
  edit_cell(tab, "B3", "returns", "Friday")
  behind_its_back(tab, () => {
    take_call(tab, "Skua", "{tern} 2")
    tab.click("Place in B6")
  })

  tab.click("Move Kittiwake to B6")
  expect messages(tab).has("B6 won't do: taken by Skua. The boat stays where it was.")
  expect guests(tab) == "A3 Dabchick, B3 Kittiwake, B6 Skua, C4 Morgenster, Q2 Petrel"
}

test "End the stay is refused if another tab has ended it sooner, and booked the nights between" {
  set_time_limit(120s)
  tab = open_office()
  edit_cell(tab, "B3", "returns", "Friday")
  behind_its_back(tab, () => {
    edit_cell(tab, "B3", "leaves", "Mar 3")
    book_tern(tab, "B3", "Mar 3", 1)
  })

  tab.click("End the stay Fri Mar 5")
  expect messages(tab).has("B3 won't do: booked for Tern from Wed Mar 3.")
}

test "checking out a guest whom another tab has taken back never removes a later one" {
  set_time_limit(120s)
  tab = open_office()
  take_call(tab, "Tern", "{tern} 2")
  tab.click("Place in B6")
  taking_back: List<Text> = each(["Undo"], ["Reset", "Replace them"])
  behind_its_back(tab, () => {
    for button in taking_back { tab.click(button) }
    take_call(tab, "Skua", "18 5 2 2")
    tab.click("Place in Q3")
  })

  tab.click("Move or check out Tern")
  tab.click("Check out now")
  expect guests(tab) == "{first_guests}, Q3 Skua"
  expect has_announced(tab, "That guest has already been checked out.")
}

// There the tests' clock starts at 11 at night on Sunday, February 28.
fn open_in_hawaii() -> BrowserTab {
  tab = open_blank_tab()
  tab.resize(1500, 2000)
  tab.set_time_zone("Pacific/Honolulu")
  tab.visit("/")
  tab
}

test "a stay begins tonight by the device's calendar, and not by UTC" {
  tab = open_in_hawaii()
  expect tab.texts(css(".date")) == ["Sunday, February 28, 2027"]
  take_call(tab, "Tern", "{tern} 2")
  tab.press("enter")
  expect cell_text(tab, "B6", "leaves") == "Tue Mar 2"
}

// Does `prepare` in the last minute of Sunday, and stops just after midnight, which the page hasn't
// yet noticed. It's in the same state when a laptop wakes in the morning.
fn slip_past_midnight(tab: BrowserTab, prepare: fn()) {
  midnight = time.parse("2027-03-01T10:00:00Z") else panic("not a time")

  // The page looks at the clock every 30 seconds, so after this it's at 25 and 55 past the minute.
  wait(midnight - 65s - Clock.now())
  tab.reload()
  prepare()
  wait(midnight + 2s - Clock.now())
}

test "a visitor isn't placed by yesterday's date, even before the page has noticed midnight" {
  tab = open_in_hawaii()
  slip_past_midnight(tab, () => take_call(tab, "Tern", "{tern} 1"))

  // B4's holder is back on March 1.
  tab.click("Place in B4")
  expect cell_text(tab, "B4", "guest") == ""
  expect has_announced(tab, "Tern wasn't placed. The date has just changed")
  expect cell_text(tab, "B4", "verdict") == "holder back today" and tab.is_visible("Place in B6")
}

test "a guest isn't moved by yesterday's date to a berth whose holder is back today" {
  tab = open_in_hawaii()
  slip_past_midnight(tab, () => edit_cell(tab, "C1", "returns", "Mar 1"))
  tab.click("Move or check out Petrel")
  tab.type("Move to", "C1: will do")
  tab.click("Move")
  expect guests(tab) == first_guests and has_announced(tab, "C1 won't do: holder back today.")
}

test "a day that's typed just after midnight is counted from the new date" {
  tab = open_in_hawaii()
  slip_past_midnight(tab, () => {})
  edit_cell(tab, "B2", "returns", "tomorrow")
  tab.reload()
  expect cell_text(tab, "B2", "returns") == "tomorrow"
}

test "a day that's pasted just after midnight is counted from the new date" {
  tab = open_in_hawaii()
  slip_past_midnight(tab, () => {})
  paste_at(tab, "B2", "returns", "tomorrow")
  tab.reload()
  expect cell_text(tab, "B2", "returns") == "tomorrow"
}

test "an arrival that's typed just before midnight keeps the day that it meant" {
  tab = open_in_hawaii()
  slip_past_midnight(tab, () => take_later_call(tab, "Tern", "{tern} 1", "tomorrow"))
  tab.click("Book in B6")
  expect has_announced(tab, "Booked Tern in B6 for 1 night from today.")
}

test "an arrival that's typed just after midnight is counted from the new date" {
  tab = open_in_hawaii()
  slip_past_midnight(tab, () => {})
  take_later_call(tab, "Tern", "{tern} 1", "tomorrow")
  expect tab.has_text(css(".answer"), "Arrives tomorrow. Leaves Wed Mar 3.")
}

test "a booking whose leaving day came at midnight can't be checked in" {
  set_time_limit(120s)
  tab = open_in_hawaii()
  slip_past_midnight(tab, () => {
    book_tern(tab, "B6", "tomorrow", 1)
    tab.click("Move or change Tern")
    set_dates(tab, "", "tomorrow")
    tab.click("Close")
  })

  tab.click("Check in Tern at B6")
  expect has_announced(tab, "that booking can only be canceled.")
  expect guests(tab) == first_guests and booked(tab) == ["Tern B6 yesterday to today"]
}

test "a stay isn't ended on a day that passed at midnight" {
  tab = open_in_hawaii()
  slip_past_midnight(tab, () => edit_cell(tab, "B3", "returns", "today"))
  tab.click("End the stay today")
  expect cell_text(tab, "B3", "leaves") == "Fri Mar 5"
    and messages(tab).has("Nothing was changed. That day has passed.")
}

test "one more night goes by the clock, even while the page shows yesterday's date" {
  tab = open_in_hawaii()
  slip_past_midnight(tab, () => {})
  expect tab.texts(css(".date")) == ["Sunday, February 28, 2027"]
  tab.click("One more night for Petrel")
  expect tab.texts(css(".date")) == ["Monday, March 1, 2027"]
  expect cell_text(tab, "Q2", "leaves") == "tomorrow"
}

test "one more night for all leaves out a guest who came due at midnight, and had no notice" {
  tab = open_in_hawaii()
  slip_past_midnight(tab, () => {
    edit_cell(tab, "A3", "leaves", "today")
    edit_cell(tab, "B3", "leaves", "tomorrow")
  })

  tab.click("One more night for all")
  expect has_announced(tab, "Dabchick and Petrel now leave tomorrow.")
  expect cell_text(tab, "A3", "leaves") == "tomorrow" and cell_text(tab, "B3", "leaves") == "today"
}

test "one more night for all leaves out a guest whose notice came of the cell that it saved" {
  tab = open_in_hawaii()
  slip_past_midnight(tab, () => {
    edit_cell(tab, "A3", "leaves", "today")
    edit_cell(tab, "B3", "leaves", "tomorrow")
    leave_open(tab, "C1", "depth", "2.9")
  })

  tab.click("One more night for all")
  expect has_announced(tab, "Dabchick and Petrel now leave tomorrow.")
  expect cell_text(tab, "B3", "leaves") == "today" and cell_text(tab, "C1", "depth") == "2.90"
}

test "a double click on one more night for all doesn't reach the notices that midnight brings" {
  set_time_limit(120s)
  tab = open_in_hawaii()
  slip_past_midnight(tab, () => {
    edit_cell(tab, "A3", "leaves", "today")
    for berth in ["B3", "C4"] { edit_cell(tab, berth, "leaves", "tomorrow") }
  })

  tab.double_click("One more night for all")
  expect tab.texts(css(".due-out cite")) == ["Kittiwake", "Morgenster"]
}

test "a yes after midnight is judged by the new date" {
  tab = open_in_hawaii()
  slip_past_midnight(tab, () => paste_at(tab, "B3", "guest", "Fulmar\ttoday"))
  tab.click("Make the change")
  expect guests(tab) == first_guests and has_announced(tab, "That day has passed.")
}

test "Undo and Redo name each of several steps, and a refused change isn't one" {
  tab = open_office()
  tab.click("Check out Petrel")
  edit_cell(tab, "A1", "depth", "1.3")
  edit_cell(tab, "A1", "name", "B3")
  tab.press("ctrl+z")
  expect has_announced(tab, "Undone: Changed the depth at A1.")
  tab.press("ctrl+z")
  expect has_announced(tab, "Undone: Checked Petrel out of Q2.") and guests(tab) == first_guests
  tab.press("ctrl+shift+z")
  expect has_announced(tab, "Redone: Checked Petrel out of Q2.")
  expect cell_text(tab, "Q2", "guest") == "" and cell_text(tab, "A1", "depth") == "1.20"
}

// This is how the page saved a marina before it took bookings.
const older_save = `{"berths":[{"name":"Q2","dock":"Quay","length":13.50,"width":4.50,`
  + `"depth":2.50}],"guests":[[3,{"name":"Petrel","boat":{"length":12.20,"beam":3.90,`
  + `"draft":1.80},"berth":0,"arrived":20877,"leaves":20880}]],"margin":0.30,"next_id":4}`

test "a marina that was saved before there were bookings opens unchanged, and can take one" {
  tab = open_office()
  tab.store(:unsent, "marina", older_save)
  tab.reload()
  expect guests(tab) == "Q2 Petrel" and cell_text(tab, "Q2", "leaves") == "Wed Mar 3"
  expect booked(tab) == [] and tab.stored(:unsent, "marina") == older_save
  book_tern(tab, "Q2", "Mar 3", 2)
  expect guests(tab) == "Q2 Petrel" and booked(tab) == ["Tern Q2 Wed Mar 3 to Fri Mar 5"]
}
