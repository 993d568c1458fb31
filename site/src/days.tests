// Day 10 is Sunday, January 11, 1970.
expect [9, 10, 11, 12].map(day => label(day, 10))
  == ["yesterday", "today", "tomorrow", "Tue Jan 13"]

expect label(377, 10) == "Jan 13, 1971"

test "a day is read as a holder would say it" {
  expect read(each("today", "Tonight", "sun"), 10) == 10
  expect read(each("tomorrow", " Monday ", "Jan 12", "12 january", "Mon Jan 12"), 10) == 11
  expect read("sat", 10) == 16
  expect read(each("", "soon", "Feb 30", "Tue Jan 12"), 10) is none
}

test "a day with no year is the nearest one, even across New Year" {
  expect read("Dec 28", 10) == -4
  expect read("Jan 3", 360) == 367
}
