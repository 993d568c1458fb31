// Lengths are exact to the centimeter, so a boat that just fits is never lost to rounding.

pub type Meters = Decimal(2)

// No ship is 500 m long, so anything larger is a slip of the keys.
pub type Span = Meters where 0 < it <= 500, "must be from 0.01 to 500 m"

// A berth that dries at low water has a depth of zero.
pub type Depth = Meters where 0 <= it <= 500, "must be from 0 to 500 m"

// The water that has to be left under a keel at low tide.
pub type Margin = Meters where 0 <= it <= 5, "must be from 0 to 5 m"

type Figure = Decimal(3)

const inches_per_foot = 12
const microns_per_inch = 25_400
const microns_per_centimeter = 10_000

// Reads a boat's size as a skipper gives it, in meters (11.5, 11,5 or 11.5 m) or in feet (38 ft or
// 6'6"). It rounds up, so that a boat is never taken for smaller than it is.
pub fn read_span(typed: Str) -> Span? {
  text = typed.lower_ascii().replace("feet", "'").replace("ft", "'").replace("’", "'")
  microns = match text.cut('\'') {
    (feet, some(inches)) => try imperial_microns(feet, inches)
    (meters, none) => 1000 * (try thousandths(without_unit(meters, ["m"])))
  }

  Span.of(Meters.units(microns.ceil_div(microns_per_centimeter)))
}

fn imperial_microns(feet: Str, inches: Str) -> Int? {
  extra = if inches.is_blank() {
    0
  } else {
    try thousandths(without_unit(inches, ["in", "\"", "”"]))
  }

  total = inches_per_foot * (try thousandths(feet)) + extra
  (total * microns_per_inch).ceil_div(1000)
}

fn without_unit(text: Str, units: [Str]) -> Text {
  for unit in units {
    if text.trim().strip_suffix(unit) is some(figure) { return figure }
  }

  text
}

// A figure that's far beyond any Span is dropped here, before it can overflow.
fn thousandths(text: Str) -> Int? {
  digits = text.trim().replace(",", ".")
  figure = try Figure.read(digits.strip_suffix(".") else digits)
  if 0 <= figure <= 100_000 { figure.units } else { none }
}
