import test_tabs { css, open_blank_tab }
import ./reading { cell, open_office }

with test_tabs

test "the page fits a phone, where a second tap edits a cell" {
  tab = open_blank_tab()
  tab.add_touch_screen()
  tab.resize(390, 800)
  tab.visit("/")
  tab.tap("Try a sample call")
  expect not tab.overflows_horizontally(css("html"))

  tab.tap(cell("B6", "returns"))
  expect tab.count(css(".sheet input")) == 0
  tab.tap(cell("B6", "returns"))
  expect tab.value(css(".sheet input")) == "Mar 8"
}

test "every column fits on a small laptop during a call" {
  tab = open_office()
  tab.resize(1280, 2000)
  tab.click("Try a sample call")
  expect not tab.overflows_horizontally(css(".sheet"))
}

test "clicking and typing at random never breaks the page" {
  set_time_limit(180s)
  tab = open_office()
  tab.click("Try a sample call")
  tab.run_random_steps(80)
}
