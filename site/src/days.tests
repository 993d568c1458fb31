// Day 10 is Sunday, January 11, 1970.
expect [9, 10, 11, 12].map(day => label(day, 10))
  == ["yesterday", "today", "tomorrow", "Tue Jan 13"]

expect label(377, 10) == "Jan 13, 1971"
