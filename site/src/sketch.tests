import test_tabs { css }
import ./helpers/opening { open_office }
import ./helpers/typing { take_call }

test "the sketch is to scale" with test_tabs {
  tab = open_office()

  // Only Q3, which is 20 by 6 m and 3.8 m deep, is free for a month.
  take_call(tab, "Tern", "15 3 1.9 30")
  (berth, boat) = (tab.bounding_box(css(".above .water")), tab.bounding_box(css(".boat")))
  expect (100 * boat.width / berth.width).round() == 75
  expect (100 * boat.height / berth.height).round() == 50
  expect (100 * (boat.y - berth.y) / berth.height).round() == 25

  water = tab.bounding_box(css(".ahead .water"))
  expect (100 * tab.bounding_box(css(".keel")).height / water.height).round() == 50
  expect (100 * tab.bounding_box(css(".margin")).height / water.height).round() == 8
}
