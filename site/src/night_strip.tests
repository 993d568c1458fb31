import test_tabs { BrowserTab, css }
import ./reading { edit_cell, open_office, take_call, take_later_call }

with test_tabs

// The initials of a berth's nights that are drawn with this class.
fn nights(tab: BrowserTab, berth: Str, class: Str) -> Text {
  tab.texts(css("[data-berth='{berth}'] .{class}")).join("")
}

test "a strip shows the guest's nights, the gap, and then the holder's" {
  tab = open_office()
  kinds = ["for-guest", "for-clash", "for-free", "for-holder"]
  expect kinds.map(kind => nights(tab, "B3", kind)) == ["MTWTF", "", "SSMTW", "TFSS"]
  edit_cell(tab, "B3", "returns", "Thursday")
  expect kinds.map(kind => nights(tab, "B3", kind)) == ["MTW", "TF", "", "SSMTWTFSS"]
}

test "the visitor's nights are marked only in berths that will do" {
  tab = open_office()
  take_call(tab, "Tern", "11 3.7 1.9 3")
  expect nights(tab, "B6", "offered") == "MTW" and nights(tab, "A2", "offered") == ""
}

test "tonight isn't drawn as free until a guest who is due out has gone" {
  tab = open_office()
  expect nights(tab, "Q2", "for-due_out") == "M"
  tab.click("Check out Petrel")
  expect nights(tab, "Q2", "for-free").size == 14
}

test "a later call's nights are drawn from its arrival" {
  tab = open_office()
  take_later_call(tab, "Tern", "11 3.7 1.9 3", "Friday")
  expect nights(tab, "B6", "offered") == "FSS"
}
