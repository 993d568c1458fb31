import ./berths { Holder }

fn held_until(day: Day?) -> Obstacle { :held(Holder { name: "Ann", returns: day }) }

// Day 10 is Sunday, January 11, 1970.
test obstacle {
  held_until(none), 10    => "holder at home"
  held_until(9), 10       => "holder at home"
  held_until(10), 10      => "holder back today"
  held_until(12), 10      => "holder back Tue Jan 13"
  :taken("Tern", 9), 10   => "Tern not checked out"
  :taken("Tern", 10), 10  => "Tern not checked out"
  :taken("Tern", 11), 10  => "taken by Tern"
  :booked("Tern", 12), 10 => "booked for Tern from Tue Jan 13"
}

test now_leave_tomorrow {
  ["Tern"]                 => "Tern now leaves tomorrow."
  ["Tern", "Skua"]         => "Tern and Skua now leave tomorrow."
  ["Tern", "Skua", "Tern"] => "Tern, Skua and Tern now leave tomorrow."
}
