// README.md's example, word for word.
import test_tabs { BrowserTab, css, wait }
import ./helpers/opening { open_office, skip_days }
import ./helpers/reading { berth_order, cell_text, messages, offered }
import ./helpers/typing { edit_cell, take_call, tern }

with test_tabs

fn follow_the_example(tab: BrowserTab) {
  take_call(tab, "Tern", "{tern} 3")
  expect offered(tab) == "B6 C1 C6 C3 Q3" and berth_order(tab).starts_with("B6 C1 C6 C3 Q3 ")
  expect tab.texts(css(".headline")) == ["B6, Middle is the snuggest of 5"]
  expect cell_text(tab, "B5", "verdict") == "0.10 m too shallow"

  tab.click("Place in B6")
  expect messages(tab).has("Placed Tern in B6 for 3 nights.")

  expect cell_text(tab, "B3", "holder") == "Maggie Carne"
  edit_cell(tab, "B3", "returns", "tomorrow")
  expect messages(tab).has("Changed the holder's return at B3. Kittiwake must move.")

  expect tab.texts(css(".must-move p")) is [notice]
    and notice.starts_with("Kittiwake must move from B3: holder back tomorrow.")
  expect tab.texts(css(".refuge")) == ["C1", "C3", "Q3"]
  tab.click(css(".refuge", text: "C1"))
  expect messages(tab).has("Moved Kittiwake from B3 to C1.")
  expect cell_text(tab, "B3", "status") == "Free 1 night"
}

test "the example runs as shown on each day of the week, at New Year and on February 29" {
  set_time_limit(120s)
  wait(24h * each(0, 1, 2, 3, 4, 5, 6, 305, 365))
  follow_the_example(open_office())
}

test "the example runs as shown after Reset, on a page that was used days before" {
  set_time_limit(120s)
  var tab = open_office()
  follow_the_example(tab)
  skip_days(edit tab, 10)
  tab.click("Reset")
  tab.click("Replace them")
  follow_the_example(tab)
}
