// A berth's coming nights as a row of boxes, so that its gaps show at a glance.
import ./days
import ./marina { BerthId }
import ./radio
import ./sheet { Night }
import ./showing

pub const nights_shown = 14

live initials = List.filled_by(nights_shown, i => days.initial(showing.today + i))

pub view NightStrip(at: BerthId, booked_boats: Text) {
  live nights = List.filled_by(
    nights_shown,
    i => sheet.night_of(showing.marina, at, showing.today + i, showing.today),
  )
  live free = @nights.count(night => night == :free)
  live offered = if radio.suitable.has(at) { radio.call?.stay } else { none }
  live tip: Text? = if booked_boats.is_empty() { none } else { "Booked for {booked_boats}" }

  <span
    class="strip"
    role="img"
    aria-label="{@free} of the next {nights_shown} nights free"
    data-tip={@tip}
  >
    for i, night in @nights key i {
      is_offered = @offered is some(stay) and stay.from <= showing.today + i < stay.until
      <span
        class="night for-{night.name}"
        class.held={showing.marina.is_booked_on(at, showing.today + i, showing.today)}
        class.offered={is_offered}
      >
        {@initials[i]}
      </span>
    }
  </span>
}

pub view Legend() {
  <ul class="legend" aria-label="Key to the nights">
    for night in Night.all {
      <li><span class="night for-{night.name}"></span>{night.label}</li>
    }
    <li><span class="night offered"></span>"This visitor"</li>
  </ul>
}
