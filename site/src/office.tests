import test_tabs { css }
import ./helpers/filling { behind_its_back }
import ./helpers/opening { open_office }
import ./helpers/reading { cell_text, first_guests, guests, has_announced, messages }
import ./helpers/typing { book_tern, edit_cell, take_call, tern }

with test_tabs

type Errand = move | correct | check_out | edit_a_cell | end_the_stay

test "nothing brings back a guest whom another tab has just checked out" {
  set_time_limit(120s)
  tab = open_office()
  edit_cell(tab, "B3", "returns", "Friday")
  behind_its_back(tab, () => {
    tab.click("Move or check out Kittiwake")
    tab.click("Check out now")
  })

  without_him = tab.stored(:unsent, "marina")

  errand = Errand.all[each(0..Errand.all.size)]
  match errand {
    :move => tab.click("Move Kittiwake to B6")
    :correct => {
      tab.click("Move or check out Kittiwake")
      tab.type(css("#guest-draft"), "2")
      tab.click("Save details")
    }
    :check_out => {
      tab.click("Move or check out Kittiwake")
      tab.click("Check out now")
    }
    :edit_a_cell => edit_cell(tab, "B3", "guest", "Fulmar")
    :end_the_stay => tab.click("End the stay Fri Mar 5")
  }

  opening = if errand == :edit_a_cell { "Nothing was changed. " } else { "" }
  expect messages(tab).has("{opening}That guest has already been checked out.")
  expect cell_text(tab, "B3", "guest") == "" and tab.stored(:unsent, "marina") == without_him
}

test "a move to a berth that another tab has just given away leaves the boat where it was" {
  tab = open_office()
  edit_cell(tab, "B3", "returns", "Friday")
  behind_its_back(tab, () => {
    take_call(tab, "Skua", "{tern} 2")
    tab.click("Place in B6")
  })

  tab.click("Move Kittiwake to B6")
  expect messages(tab).has("B6 won't do: taken by Skua. The boat stays where it was.")
  expect guests(tab) == "A3 Dabchick, B3 Kittiwake, B6 Skua, C4 Morgenster, Q2 Petrel"
}

test "End the stay is refused if another tab has ended it sooner, and booked the nights between" {
  set_time_limit(120s)
  tab = open_office()
  edit_cell(tab, "B3", "returns", "Friday")
  behind_its_back(tab, () => {
    edit_cell(tab, "B3", "leaves", "Mar 3")
    book_tern(tab, "B3", "Mar 3", 1)
  })

  tab.click("End the stay Fri Mar 5")
  expect messages(tab).has("B3 won't do: booked for Tern from Wed Mar 3.")
}

test "checking out a guest whom another tab has taken back never removes a later one" {
  set_time_limit(120s)
  tab = open_office()
  take_call(tab, "Tern", "{tern} 2")
  tab.click("Place in B6")
  taking_back: List<Text> = each(["Undo"], ["Reset", "Replace them"])
  behind_its_back(tab, () => {
    for button in taking_back { tab.click(button) }
    take_call(tab, "Skua", "18 5 2 2")
    tab.click("Place in Q3")
  })

  tab.click("Move or check out Tern")
  tab.click("Check out now")
  expect guests(tab) == "{first_guests}, Q3 Skua"
  expect has_announced(tab, "That guest has already been checked out.")
}
