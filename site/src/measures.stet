// Lengths are exact to the centimeter, so a boat that just fits is never lost to rounding.

pub type Meters = Decimal(2)

// No ship is 500 m long, so anything larger is a slip of the keys.
pub type Span = Meters where 0 < it <= 500, "must be from 0.01 to 500 m"

// A berth that dries at low water has a depth of zero.
pub type Depth = Meters where 0 <= it <= 500, "must be from 0 to 500 m"

// The water that has to be left under a keel at low tide.
pub type Margin = Meters where 0 <= it <= 5, "must be from 0 to 5 m"
