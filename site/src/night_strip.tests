import test_tabs { BrowserTab, css }
import ./helpers/opening { open_office, skip_days }
import ./helpers/typing { book_tern, edit_cell, take_call, take_later_call, tern }

with test_tabs

// The initials of a berth's nights that are drawn with this class.
fn nights(tab: BrowserTab, berth: Str, class: Str) -> Text {
  tab.texts(css("[data-berth='{berth}'] .{class}")).join("")
}

test "a strip shows the guest's nights, the gap, and then the holder's" {
  tab = open_office()
  kinds = ["for-guest", "for-clash", "for-free", "for-holder"]
  expect kinds.map(kind => nights(tab, "B3", kind)) == ["MTWTF", "", "SSMTW", "TFSS"]
  edit_cell(tab, "B3", "returns", "Thursday")
  expect kinds.map(kind => nights(tab, "B3", kind)) == ["MTW", "TF", "", "SSMTWTFSS"]
}

test "the visitor's nights are marked only in berths that will do" {
  tab = open_office()
  take_call(tab, "Tern", "{tern} 3")
  expect nights(tab, "B6", "offered") == "MTW" and nights(tab, "A2", "offered") == ""
}

test "tonight isn't drawn as free until a guest who is due out has gone" {
  tab = open_office()
  expect nights(tab, "Q2", "for-due_out") == "M"
  tab.click("Check out Petrel")
  expect nights(tab, "Q2", "for-free").size == 14
}

test "a later call's nights are drawn from its arrival" {
  tab = open_office()
  take_later_call(tab, "Tern", "{tern} 3", "Friday")
  expect nights(tab, "B6", "offered") == "FSS"
}

test "booked nights are drawn unlike a guest's, and marked where the holder is home" {
  tab = open_office()
  book_tern(tab, "B3", "Mar 7", 3)
  kinds = ["for-guest", "for-free", "for-booked", "for-clash", "held"]
  expect kinds.map(kind => nights(tab, "B3", kind)) == ["MTWTF", "SW", "SMT", "", "SMT"]
  edit_cell(tab, "B3", "returns", "Mar 9")
  expect kinds.map(kind => nights(tab, "B3", kind)) == ["MTWTF", "S", "SM", "T", "SMT"]
  expect tab.texts(css(".legend li")).has("Booked")
}

test "a booked night clashes with a guest who is overdue, but not with one who leaves that day" {
  set_time_limit(120s)
  var tab = open_office()
  book_tern(tab, "Q2", "Mar 2", 3)
  skip_days(edit tab, 1)
  kinds = ["for-due_out", "for-clash", "held"]
  expect kinds.map(kind => nights(tab, "Q2", kind)) == ["", "T", "TWT"]
  edit_cell(tab, "Q2", "leaves", "today")
  expect kinds.map(kind => nights(tab, "Q2", kind)) == ["T", "", "TWT"]
}
