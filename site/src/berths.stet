// What one berth can take, leaving aside its guest and its bookings.
import json { Json }
import ./days { Day, Stay }
import ./measures { Depth, Margin, Meters, Span }

pub type Name = Text where not it.is_blank(), "can't be blank"

pub data Boat is Json { length: Span, beam: Span, draft: Span }

// A holder who has no return date is at home.
pub data Holder is Json { name: Name, returns: Day? }

// A berth that has no holder is kept for visitors.
pub data Berth is Json {
  name: Name,
  dock: Name,
  length: Span,
  width: Span,
  depth: Depth,
  holder: Holder? = none,
}

// A reason that a berth can't take a boat. The first three say by how much it misses.
pub type Obstacle =
  | too_short(Meters)
  | too_narrow(Meters)
  | too_shallow(Meters)
  | held(Holder)
  | taken(name: Text, leaves: Day)
  | booked(name: Text, arrives: Day)

// These two are the brief's rule in its own words. The claims judge the code by them.
pub spec fn fits(boat: Boat, berth: Berth, margin: Margin) -> Bool {
  boat.length <= berth.length and boat.beam <= berth.width and boat.draft + margin <= berth.depth
}

pub spec fn is_holder_away(berth: Berth, night: Int) -> Bool {
  holder = berth.holder else return true
  holder.returns is some(day) and night < day
}

// Whether this is a true thing to tell a skipper about the berth, down to the figure.
pub spec fn Berth.has_obstacle(
  self,
  reason: Obstacle,
  boat: Boat,
  leaves: Int,
  margin: Margin,
) -> Bool {
  match reason {
    :too_short(gap) => gap > 0 and @length + gap == boat.length
    :too_narrow(gap) => gap > 0 and @width + gap == boat.beam
    :too_shallow(gap) => gap > 0 and @depth + gap == boat.draft + margin
    :held(holder) => @holder == holder and not is_holder_away(self, leaves - 1)
    :taken(_, _) | :booked(_, _) => false
  }
}

// Whether the holder stays away long enough for a boat that leaves on this day.
pub fn Berth.is_clear_until(self, leaves: Int) -> Bool {
  claim result == is_holder_away(self, leaves - 1)

  holder = @holder else return true
  holder.returns is some(day) and leaves <= day
}

// Returns every reason that the berth won't do for a boat that leaves on this day.
pub fn Berth.obstacles(self, boat: Boat, leaves: Int, margin: Margin) -> List<Obstacle> {
  claim result.is_empty() == (fits(boat, self, margin) and is_holder_away(self, leaves - 1))
  claim every reason: Obstacle {
    result.has(reason) == @has_obstacle(reason, boat, leaves, margin)
  }

  var found = List<Obstacle>()
  water_needed = boat.draft + margin
  if boat.length > @length { found.push(:too_short(boat.length - @length)) }
  if boat.beam > @width { found.push(:too_narrow(boat.beam - @width)) }
  if water_needed > @depth { found.push(:too_shallow(water_needed - @depth)) }
  if @holder is some(holder) and not @is_clear_until(leaves) { found.push(:held(holder)) }
  found
}

pub proof fn leaving_as_the_holder_returns_is_fine(berth: Berth, day: Day) {
  require berth.holder is some(holder) and holder.returns == day
  claim berth.is_clear_until(day) and not berth.is_clear_until(day + 1)
}
