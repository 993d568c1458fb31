import test_tabs { becomes_true, css }
import ./helpers/filling { fill_the_berths, fill_the_book }
import ./helpers/opening { open_office, open_touch_screen, skip_days }
import ./helpers/reading { cell, has_announced, messages }

with test_tabs

test "the page fits a phone, where a second tap edits a cell" {
  tab = open_touch_screen()
  tab.tap("Try a sample call")
  expect not tab.overflows_horizontally(css("html"))

  tab.tap(cell("B6", "returns"))
  expect tab.count(css(".sheet input")) == 0
  tab.tap(cell("B6", "returns"))
  expect tab.value(css(".sheet input")) == "Mar 8"
}

test "every column fits on a small laptop during a call" {
  tab = open_office()
  tab.resize(1280, 2000)
  tab.click("Try a sample call")
  expect not tab.overflows_horizontally(css(".sheet"))
}

test "thirty bookings and their notices leave the table in view on a laptop" {
  set_time_limit(120s)
  var tab = open_office()
  fill_the_book(tab, 30)
  skip_days(edit tab, 1)
  (width, height) = each((1366, 768), (1280, 650), (1000, 650))
  tab.resize(width, height)
  tab.click("Try a sample call")
  sheet = tab.bounding_box(css(".sheet"))
  expect sheet.height > 130 and sheet.y + sheet.height < F64(height)
  expect not tab.overflows_horizontally(css(".bookings"))

  tab.scroll_by(css(".bookings"), 0, 5000)
  expect becomes_true(5s, () => tab.is_visible("Cancel the booking for Shearwater 30"))
}

test "a booking can be changed on a phone, among thirty" {
  tab = open_office()
  fill_the_book(tab, 30)
  tab.resize(390, 800)
  expect not tab.overflows_horizontally(css("html"))
    and not tab.overflows_horizontally(css(".bookings"))
  tab.click("Move or change Shearwater 2")
  tab.type(css("#booking-leaves"), "Mar 3")
  tab.click("Save dates")
  expect has_announced(tab, "Shearwater 2 is now booked from tomorrow until Wed Mar 3.")
  expect not tab.overflows_horizontally(css("dialog"))
}

test "messages stay clear of the legend, however short the table is" {
  set_time_limit(120s)
  tab = open_office()
  (width, height) = each((1366, 768), (1000, 650), (800, 1000), (390, 800))
  tab.resize(width, height)
  tab.click("Check out Petrel")
  tab.click("Undo")
  for search in ["", "rosa"] {
    tab.type("Search", search)
    tab.hover(css(".legend"))
    toasts = tab.bounding_boxes(css(".toast"))
    expect toasts.size == 2
    expect not toasts.any(toast => toast.overlaps(tab.bounding_box(css(".legend"))))
  }
}

test "a message that names hundreds of bookings still stays clear of the legend" {
  set_time_limit(120s)
  tab = open_office()
  fill_the_book(tab, 540)
  tab.resize(1366, 768)
  tab.type(css("#margin"), "2.5")
  tab.press("enter")
  expect has_announced(tab, "Shearwater 539")
  expect not tab.bounding_box(css(".toast")).overlaps(tab.bounding_box(css(".legend")))
}

test "the count and One more night for all stay in sight while the notices scroll" {
  set_time_limit(120s)
  tab = open_office()
  fill_the_berths(tab)
  (width, height) = each((1366, 768), (1000, 650), (800, 600), (390, 800), (320, 600))
  tab.resize(width, height)
  tab.hover("One more night for Puffin 21")

  // At 320 pixels the masthead is too wide for the window, with or without notices.
  expect not tab.overflows_horizontally(css(if width == 320 { ".desk" } else { "html" }))
  for target in [css(".notices h2", text: "To see to (21)"), "One more night for all"] {
    box = tab.bounding_box(target)
    expect box.y >= 0 and box.y + box.height < tab.bounding_box("One more night for Puffin 21").y
  }

  if width >= 1000 {
    sheet = tab.bounding_box(css(".sheet"))
    expect sheet.height > 130 and sheet.y + sheet.height < F64(height)
  }

  tab.click("One more night for all")
  others = List.filled_by(20, i => "Puffin {i + 1}").join(", ")
  expect messages(tab) == ["{others} and Puffin 21 now leave tomorrow."]
}

test "clicking and typing at random never breaks the page" {
  set_time_limit(180s)
  tab = open_office()
  tab.click("Try a sample call")
  tab.run_random_steps(80)
}
