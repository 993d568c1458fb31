// What to tell the visitor.
import ./calls { Call }
import ./days
import ./marina { BerthId }
import ./radio
import ./search
import ./showing
import ./sketch { Sketch }
import ./wording

pub view Answer() {
  <div class="answer" role="status">
    if radio.call is some(call) {
      if radio.suitable.first() is some(best) {
        <Offer call={call} at={best} count={radio.suitable.size}/>
      } else {
        <Regrets call={call}/>
      }
    } else if radio.arrival_advice is some(advice) {
      <p class="caution">"Arrives: {advice}"</p>
    } else {
      <Prompt/>
    }
  </div>
}

view Prompt() {
  <div class="words">
    <p>
      "Type the length, beam, draft and nights. The berths that will do rise to the top, snuggest first."
    </p>
    if radio.is_blank {
      <button type="button" on.click={radio.take_sample_call()}>"Try a sample call"</button>
    }
  </div>
}

view Offer(call: Call, at: BerthId, count: Int) {
  live berth = showing.marina.berths[at]

  <div class="words offer">
    <p class="headline">
      <strong>"{@berth.name}, {@berth.dock}"</strong>
      if count == 1 { " is the only one that will do" } else { " is the snuggest of {count}" }
    </p>
    <p class="detail">
      "To spare: " <b>"{@berth.length - call.boat.length} m"</b> " in length, "
      <b>"{@berth.width - call.boat.beam} m"</b> " in width and "
      <b>"{@berth.depth - call.boat.draft} m"</b> " under the keel. "
      if radio.is_for_later { "Arrives {days.label(call.stay.from, showing.today)}. " }
      "Leaves {days.label(call.stay.until, showing.today)}."
    </p>
    for flag in showing.raised_flags {
      if flag.refuges == [at] and call.stay.overlaps(flag.guest.rest_of_stay(showing.today)) {
        <Caution boat={flag.guest.name}/>
      }
    }
    for flag in showing.flagged_bookings {
      if flag.refuges == [at] and call.stay.overlaps(flag.stay) {
        <Caution boat={flag.booking.name}/>
      }
    }
    <button class="primary">"{radio.verb} in {@berth.name}"</button>
  </div>
  <Sketch boat={call.boat} berth={@berth} margin={showing.marina.margin}/>
}

view Caution(boat: Text) {
  <p class="caution"><cite>{boat}</cite>" must move, and has nowhere else to go."</p>
}

view Regrets(call: Call) {
  <div class="words regrets">
    <p class="headline"><strong>"No berth for {wording.nights(call.stay.nights())}"</strong></p>
    if search.longest_shorter_stay(showing.marina, call.boat, call.stay, showing.today)
        is some(stay) {
      <p class="detail">"The most you can offer this boat is {wording.nights(stay.nights())}."</p>
      <button type="button" on.click={radio.set_nights(stay.nights())}>
        "Try {wording.nights(stay.nights())}"
      </button>
    } else {
      night = if radio.is_for_later { days.label(call.stay.from, showing.today) } else { "tonight" }
      <p class="detail">"Nothing that's free {night} fits. The table says why each berth fails."</p>
    }
  </div>
}
