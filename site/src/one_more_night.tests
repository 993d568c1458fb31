// The One more night buttons, on the page.
import test_tabs { BrowserTab, css, wait }
import ./helpers/filling { behind_its_back }
import ./helpers/gestures { click_slowly, double_tap }
import ./helpers/opening { open_office, open_touch_screen, skip_days }
import ./helpers/reading { berth_order, cell_text, has_announced, messages }
import ./helpers/typing { book_tern, edit_cell, leave_open }

with test_tabs

const for_all = "One more night for all"

fn open_on_march(day: Int) -> BrowserTab {
  var tab = open_office()
  skip_days(edit tab, day - 1)
  tab
}

fn due_out(tab: BrowserTab) -> List<Text> { tab.texts(css(".due-out cite")) }

// These are Dabchick's, Kittiwake's, Morgenster's and Petrel's.
fn leaving_days(tab: BrowserTab) -> Text {
  ["A3", "B3", "C4", "Q2"].map(berth => cell_text(tab, berth, "leaves")).join(", ")
}

test "one more night can be undone, is saved, and can be given again the next day" {
  set_time_limit(120s)
  var tab = open_office()
  expect not tab.is_visible(for_all)
  tab.click("One more night for Petrel")
  expect messages(tab) == ["Petrel now leaves tomorrow."] and due_out(tab) == []
  expect cell_text(tab, "Q2", "leaves") == "tomorrow"
    and cell_text(tab, "Q2", "status") == "Guest in"

  tab.click("Undo")
  expect cell_text(tab, "Q2", "leaves") == "today" and due_out(tab) == ["Petrel"]
  tab.click("Redo")
  tab.reload()
  expect cell_text(tab, "Q2", "leaves") == "tomorrow"

  skip_days(edit tab, 1)
  tab.click("One more night for Petrel")
  expect leaving_days(tab) == "tomorrow, Sat Mar 6, Tue Mar 9, tomorrow"
}

test "an overdue guest's one more night is tonight, and nobody else gets it" {
  tab = open_on_march(4)
  expect tab.is_visible(for_all)
  tab.click("One more night for Petrel")
  expect leaving_days(tab) == "yesterday, Sat Mar 6, Tue Mar 9, tomorrow"
  expect due_out(tab) == ["Dabchick"] and not tab.is_visible(for_all)
}

test "a guest whom another tab has checked out or kept longer is left as he is" {
  tab = open_office()
  has_gone = each(true, false)
  behind_its_back(tab, () => {
    if has_gone { tab.click("Check out Petrel") } else { edit_cell(tab, "Q2", "leaves", "Mar 6") }
  })

  saved = tab.stored(:unsent, "marina")
  tab.click("One more night for Petrel")
  why = if has_gone { "has already been checked out" } else { "is no longer due out" }
  expect has_announced(tab, "Nothing was changed. Petrel {why}.")
  expect tab.stored(:unsent, "marina") == saved and due_out(tab) == [] and tab.is_disabled("Undo")
}

test "one more night is refused in a berth that's booked tonight, and that isn't a step for Undo" {
  set_time_limit(120s)
  var tab = open_office()
  book_tern(tab, "Q2", "Mar 2", 1)
  skip_days(edit tab, 1)
  tab.click("One more night for Petrel")
  expect messages(tab)
    == ["Nothing was changed. Petrel can't stay in Q2: booked for Tern from today."]
  expect cell_text(tab, "Q2", "leaves") == "yesterday" and tab.is_disabled("Undo")
}

test "one more night for all ignores the search, names every boat, and is one step for Undo" {
  tab = open_on_march(3)
  tab.type("Search", "rosa")
  expect berth_order(tab) == "C1"
  tab.click(for_all)
  expect messages(tab) == ["Dabchick and Petrel now leave tomorrow."]
  tab.type("Search", "")
  expect leaving_days(tab) == "tomorrow, Sat Mar 6, Tue Mar 9, tomorrow"

  tab.click("Undo")
  expect leaving_days(tab) == "today, Sat Mar 6, Tue Mar 9, Mon Mar 1" and tab.is_disabled("Undo")
}

test "one more night for all doesn't shorten a stay that another tab has just lengthened" {
  set_time_limit(120s)
  (first, second) = (open_on_march(3), open_office())
  untouched = first.stored(:unsent, "marina")
  edit_cell(first, "Q2", "leaves", "Mar 6")
  lengthened = first.stored(:unsent, "marina")
  second.store(:unsent, "marina", untouched)
  second.store(:unsent, "marina", lengthened, is_heard: false)
  expect due_out(second) == ["Dabchick", "Petrel"]

  second.click(for_all)
  expect messages(second) == ["Dabchick now leaves tomorrow."]
  for tab in [first, second] {
    expect leaving_days(tab) == "tomorrow, Sat Mar 6, Tue Mar 9, Sat Mar 6"
  }

  second.click("Undo")
  expect leaving_days(second) == "today, Sat Mar 6, Tue Mar 9, Sat Mar 6"
}

test "one more night for all says so if another tab has left it nothing to do" {
  tab = open_on_march(3)
  behind_its_back(tab, () => {
    tab.click("Check out Petrel")
    edit_cell(tab, "A3", "leaves", "Mar 5")
  })

  tab.click(for_all)
  why = "Dabchick is no longer due out. Petrel has already been checked out."
  expect has_announced(tab, "Nothing was changed. {why}")
  expect leaving_days(tab) == "Fri Mar 5, Sat Mar 6, Tue Mar 9, " and tab.is_disabled("Undo")
}

test "guests whose holders are home keep their notices, and the rest get their night" {
  tab = open_on_march(9)
  tab.click(for_all)
  expect messages(tab).sorted() == [
    "Dabchick can't stay in A3: holder at home. Morgenster can't stay in C4: holder back today.",
    "Kittiwake and Petrel now leave tomorrow.",
  ]
  expect leaving_days(tab) == "Wed Mar 3, tomorrow, today, tomorrow"
  expect due_out(tab) == ["Dabchick", "Morgenster"]
}

test "a double click gives one guest one night, and doesn't touch the notice that slides up" {
  set_time_limit(120s)
  tab = open_on_march(3)
  tab.resize(each(1366, 390), 768)
  tab.double_click("One more night for Dabchick")
  expect messages(tab) == ["Dabchick now leaves tomorrow."] and due_out(tab) == ["Petrel"]
  tab.resize(1500, 2000)
  expect leaving_days(tab) == "tomorrow, Sat Mar 6, Tue Mar 9, Mon Mar 1"
}

test "a double click on the last notice doesn't touch the table that slides up" {
  set_time_limit(120s)
  tab = open_office()
  tab.resize(each(1366, 390), 768)
  tab.double_click("One more night for Petrel")
  expect messages(tab) == ["Petrel now leaves tomorrow."]
  expect tab.count(css(".sheet input")) == 0 and berth_order(tab).starts_with("A1 A2 A3")
}

test "a double click on a button that's refused, and so stays, acts once" {
  set_time_limit(120s)
  tab = open_on_march(9)
  (button, count) = each(("One more night for Dabchick", 1), (for_all, 2))
  tab.double_click(button)
  expect messages(tab).size == count
}

test "one more night for all goes by the notices that were showing when it was pressed" {
  set_time_limit(120s)
  tab = open_on_march(3)
  (berth, typed, after) = each(
    ("B3", "today", "tomorrow, today, Tue Mar 9, tomorrow"),
    ("Q2", "Mar 6", "tomorrow, Sat Mar 6, Tue Mar 9, Sat Mar 6"),
  )

  // The press saves this cell.
  leave_open(tab, berth, "leaves", typed)
  tab.click(for_all)
  expect leaving_days(tab) == after
}

test "one more night for all goes by those notices however long it's held" {
  tab = open_on_march(3)
  leave_open(tab, "B3", "leaves", "today")
  click_slowly(tab, for_all, 2s)
  expect leaving_days(tab) == "tomorrow, today, Tue Mar 9, tomorrow"
}

test "both buttons work by touch on a phone, where a double tap acts once" {
  set_time_limit(120s)
  open_touch_screen().close()
  wait(48h)
  tab = open_touch_screen()
  (button, left): (Text, List<Text>) =
    each(("One more night for Dabchick", ["Petrel"]), (for_all, []))
  double_tap(tab, button)
  expect messages(tab).size == 1 and due_out(tab) == left
}

test "both buttons work from the keyboard, and so does Undo" {
  tab = open_on_march(3)
  tab.press_in(each(for_all, "One more night for Petrel"), "enter")
  expect cell_text(tab, "Q2", "leaves") == "tomorrow"
  tab.press("ctrl+z")
  expect leaving_days(tab) == "today, Sat Mar 6, Tue Mar 9, Mon Mar 1"
}

test "a berth that's too shallow refuses one more night, as it does a later day in Leaves" {
  tab = open_office()
  edit_cell(tab, "Q2", "depth", "2")
  tab.click("One more night for Petrel")
  expect messages(tab).has("Nothing was changed. Petrel can't stay in Q2: 0.10 m too shallow.")
  edit_cell(tab, "Q2", "leaves", "tomorrow")
  why = "For that long a stay, Q2 won't do: 0.10 m too shallow."
  expect messages(tab).has("Nothing was changed. {why}")
}

test "beside guests who stay, a refusal names only those still due out, as they're now saved" {
  set_time_limit(120s)
  tab = open_on_march(9)
  behind_its_back(tab, () => {
    tab.click("Check out Kittiwake")
    edit_cell(tab, "A3", "guest", "Coot")
    tab.click("Make the change")
  })

  tab.click(for_all)
  expect messages(tab).has("Petrel now leaves tomorrow.")
  expect messages(tab)
    .has("Coot can't stay in A3: holder at home. Morgenster can't stay in C4: holder back today.")
}

test "one more night is refused after a stay's 365th" {
  var tab = open_office()
  skip_days(edit tab, 364)
  tab.click("One more night for Petrel")
  why = "A stay lasts up to 365 nights, so Petrel has to leave by today."
  expect messages(tab) == ["Nothing was changed. {why}"]
}
