// The question before an edit renames a guest or clears a holder.
import test_tabs { BrowserTab, css }
import ./helpers/filling { behind_its_back }
import ./helpers/opening { open_office }
import ./helpers/reading { cell, cell_text, first_guests, guests, has_announced }
import ./helpers/typing { edit_cell, leave_open, paste_at, take_call }

with test_tabs

fn is_asking(tab: BrowserTab) -> Bool { tab.count(css("dialog")) > 0 }

fn asks(tab: BrowserTab, words: Str) -> Bool {
  is_asking(tab) and tab.has_text(css("dialog"), words)
}

test "typing over a guest's name asks first" {
  tab = open_office()
  edit_cell(tab, "B3", "guest", "Fulmar")
  expect guests(tab) == first_guests
  expect asks(tab, "B3: Kittiwake becomes Fulmar. The boat's size is kept.")
  expect tab.is_focused("Cancel")
  tab.press(each("escape", "enter"))
  expect guests(tab) == first_guests and tab.is_disabled("Undo")
  expect not is_asking(tab) and tab.is_focused(css("[role=grid]"))

  edit_cell(tab, "B3", "guest", "Fulmar")
  tab.click("Make the change")
  expect cell_text(tab, "B3", "guest") == "Fulmar" and cell_text(tab, "B3", "leaves") == "Sat Mar 6"
  tab.click("Move or check out Fulmar")
  expect tab.value(css("#guest-length")).to_float() == 10.9
}

test "Delete over two holders asks once, and is one step for Undo" {
  tab = open_office()
  tab.click(cell("B1", "holder"))
  tab.press("shift+down")
  tab.press("delete")
  expect cell_text(tab, "B1", "status") == "Holder in" and not tab.screen().contains("Changed ")
  expect asks(tab, "B1: Ines Duarte is cleared, and her berth opens to visitors.")
  expect asks(tab, "B2: Hugh Rowe is cleared, and her berth opens to visitors.")
  tab.click("Cancel")
  expect cell_text(tab, "B1", "status") == "Holder in" and not tab.screen().contains("Changed ")

  tab.press("delete")
  tab.click("Make the change")
  expect not is_asking(tab) and has_announced(tab, "Changed 2 cells.")
  expect ["B1", "B2"].map(berth => cell_text(tab, berth, "status")) == ["Free", "Free"]
  tab.click("Undo")
  expect ["B1", "B2"].map(berth => cell_text(tab, berth, "holder")) == ["Ines Duarte", "Hugh Rowe"]
  expect cell_text(tab, "B2", "returns") == "Fri Mar 5" and tab.is_disabled("Undo")
}

test "a paste that renames a guest waits whole for its yes, unless it's refused anyway" {
  tab = open_office()
  paste_at(tab, "B3", "guest", "Fulmar\tMar 8")
  expect guests(tab) == first_guests
  tab.click("Cancel")
  expect guests(tab) == first_guests and cell_text(tab, "B3", "leaves") == "Sat Mar 6"

  paste_at(tab, "B3", "guest", "Fulmar\tMar 12")
  expect not is_asking(tab) and has_announced(tab, "holder back Thu Mar 11")
  expect guests(tab) == first_guests

  paste_at(tab, "B3", "guest", "Fulmar\tMar 8")
  tab.click("Make the change")
  expect cell_text(tab, "B3", "guest") == "Fulmar" and cell_text(tab, "B3", "leaves") == "Mon Mar 8"
}

test "a yes renames nobody if another tab has given the berth to a new guest" {
  (tab, other) = (open_office(), open_office())
  edit_cell(tab, "B3", "guest", "Fulmar")
  expect guests(other) == first_guests
  other.click("Move or check out Kittiwake")
  other.click("Check out now")
  take_call(other, "Tern", "10 3.5 1.5 2")
  other.click("Place the visitor in B3")

  tab.click("Make the change")
  expect has_announced(tab, "That guest has already been checked out.")
  expect guests(tab) == "A3 Dabchick, B3 Tern, C4 Morgenster, Q2 Petrel"
}

test "a yes doesn't cover a name that another tab has entered since" {
  set_time_limit(120s)
  (tab, other) = (open_office(), open_office())
  (field, text) = each(("guest", "Fulmar"), ("holder", ""))
  edit_cell(tab, "B3", field, text)
  edit_cell(other, "B3", field, "Zoe")
  if field == "guest" { other.click("Make the change") }

  tab.click("Make the change")
  expect cell_text(tab, "B3", field) == "Zoe" and has_announced(tab, "changed in another tab")
}

test "a yes goes by a sounding that another tab has entered since, and keeps it" {
  set_time_limit(120s)
  (tab, other) = (open_office(), open_office())
  (depth, guest) = each(("2.20", "Fulmar"), ("2.10", "Kittiwake"))
  paste_at(tab, "B3", "guest", "Fulmar\tMar 8")
  edit_cell(other, "B3", "depth", depth)
  tab.click("Make the change")
  expect cell_text(tab, "B3", "guest") == guest and cell_text(tab, "B3", "depth") == depth
}

test "leaving a new name by a click elsewhere asks too, and Cancel returns to the table" {
  set_time_limit(120s)
  tab = open_office()
  leave_open(tab, "B3", "guest", "Fulmar")
  tab.click(each(css("#nights"), cell("A2", "dock"), "Reset"))
  expect tab.count(css("dialog")) == 1 and asks(tab, "Fulmar") and tab.is_focused("Cancel")
  tab.click("Cancel")
  expect guests(tab) == first_guests and tab.is_focused(css("[role=grid]"))
}

test "there's no question about a name that comes out the same, a holder's new name or the card" {
  tab = open_office()
  edit_cell(tab, "B3", "guest", " Kittiwake\u{a0}")
  expect not is_asking(tab) and guests(tab) == first_guests
  edit_cell(tab, "B3", "holder", "Zoe")
  expect not is_asking(tab) and cell_text(tab, "B3", "holder") == "Zoe"

  tab.click("Move or check out Kittiwake")
  tab.type(css("#guest"), "Fulmar")
  tab.click("Save details")
  expect cell_text(tab, "B3", "guest") == "Fulmar"
}

test "a question about every holder lists them all, and keeps its heading in view on a phone" {
  tab = open_office()
  tab.click(cell("A1", "holder"))
  tab.press("ctrl+shift+down")
  tab.resize(390, 700)
  tab.press("delete")
  expect tab.texts(css("dialog p")).join("").split_text("opens to visitors").list().size == 18 + 1
  expect tab.is_focused("Cancel")

  heading = tab.bounding_box(css("dialog h2"))
  expect heading.y >= 0 and not heading.overlaps(tab.bounding_box(css("dialog p")))
}

test "the question names the holder who is saved, even in a tab that's out of date" {
  tab = open_office()
  behind_its_back(tab, () => edit_cell(tab, "B1", "holder", "Zoe"))
  edit_cell(tab, "B1", "holder", "")
  expect tab.has_text(css("dialog"), "B1: Zoe is cleared")
}
