// The phrases that several parts of the page share.
import ./berths { Boat, Obstacle }
import ./bookings { Booking }
import ./days { Day }

pub fn nights(count: Int) -> Text { count.with_noun("night", "nights") }

pub fn dates(booking: Booking, today: Day) -> Text {
  "from {days.label(booking.arrives, today)} until {days.label(booking.leaves, today)}"
}

pub fn now_leave_tomorrow(boats: [Text]) -> Text {
  require not boats.is_empty()
  claim every boat in boats { result.contains(boat) }

  (others, last) = (boats[..boats.size - 1], boats[boats.size - 1])
  if others.is_empty() { return "{last} now leaves tomorrow." }
  "{others.join(", ")} and {last} now leave tomorrow."
}

pub fn obstacle(reason: Obstacle, today: Day) -> Text {
  match reason {
    :too_short(gap) => "{gap} m too short"
    :too_narrow(gap) => "{gap} m too narrow"
    :too_shallow(gap) => "{gap} m too shallow"
    :held(holder) if holder.returns is some(day) and day >= today =>
      "holder back {days.label(day, today)}"
    :held(_) => "holder at home"
    :taken(name, leaves) if leaves <= today => "{name} not checked out"
    :taken(name, _) => "taken by {name}"
    :booked(name, arrives) => "booked for {name} from {days.label(arrives, today)}"
  }
}

pub fn obstacles(reasons: [Obstacle], today: Day) -> Text {
  reasons.map(reason => obstacle(reason, today)).join(", ")
}
