test "meters are read however they're written" {
  expect read_span(each("11.5", "11,5", " 11.50 m ", "11.5M", "11.491")) == 11.5
  expect read_span(".9") == 0.9
  expect read_span("11.") == 11
}

test "feet and inches are turned into meters, and rounded up" {
  expect read_span(each("38ft", "38 FT", "38 feet", "38'", "38’")) == 11.59
  expect read_span(each("6'6", "6' 6\"", "6 ft 6 in", "6.5ft")) == 1.99
  expect read_span("25 ft") == 7.62
}

test "what isn't a size is refused" {
  expect read_span(each("", "0", "-3", "501", "long", "ft", "6'-1", "1.2.3", "3 mm")) is none
  expect read_span("9000000000000000 ft") is none
}

test "a size reads back as it's printed" (span: Span) { expect read_span("{span}") == span }

test "no text causes a panic" (text: Text) { _ = read_span(text) }
