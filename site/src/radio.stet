// The visitor who is on the radio now, and the slip on which the call is taken.
import icons { Icon }
import widgets/toasts
import ./boat_fields { BoatFields }
import ./calls { BoatNote, Call, DayNote }
import ./day_field { DayField }
import ./days { max_nights }
import ./marina { BerthId }
import ./office
import ./search
import ./showing

var note = BoatNote {}
var nights = ""
var arrives = DayNote {}

pub live call: Call? = calls.read(@note, @nights, @arrives, showing.today)
pub live arrival_advice: Text? = @arrives.advice(showing.today)
pub live is_for_later: Bool = @arrives.day is some(day) and day > showing.today
pub live verb: Text = if @is_for_later { "Book" } else { "Place" }

pub live suitable: List<BerthId> = match @call {
  some(call) => search.suitable(showing.marina, call.boat, call.stay, showing.today)
  none => []
}

pub live is_blank: Bool = @note == BoatNote {} and @nights == "" and @arrives == DayNote {}

pub fn take_sample_call() {
  @note = BoatNote { name: "Halcyon", length: "37 ft", beam: "3.7", draft: "1.9" }
  @nights = "3"
  Window.focus("visitor")
}

pub fn set_nights(count: Int) {
  @nights = "{count}"
  Window.focus("nights")
}

fn clear() {
  @note = BoatNote {}
  @nights = ""
  @arrives = DayNote {}
  Window.focus("visitor")
}

pub fn place_in(at: BerthId) {
  visitor = @call else return
  name = @note.boat_name() else {
    toasts.show("Give the boat's name first.", kind: :warning)
    return Window.focus("visitor")
  }

  is_done = if @is_for_later {
    office.book(name, visitor, at)
  } else {
    office.place(name, visitor, at)
  }

  if is_done { clear() }
}

// `children` is the answer, which is drawn beside the fields.
pub view CallSlip(children: view()) {
  live is_wrong = calls.read_nights(@nights) is none and not @nights.is_blank()

  <form
    class="slip"
    aria-label="Visitor on the radio"
    on.keydown.escape={clear()}
    on.submit={place_in(@suitable.first() else return)}
  >
    <div class="asking">
      <header>
        <h2><Icon name={icons.radio}/>"Visitor on the radio"</h2>
        if not @is_blank {
          <button type="button" class="link" on.click={clear()}>"Clear"</button>
        }
      </header>
      <div class="boat-fields">
        <BoatFields id="visitor" note={edit @note} autofocus/>
        <label class="figure">
          "Nights"
          <input
            id="nights"
            inputmode="numeric"
            autocomplete="off"
            aria-invalid={@is_wrong}
            value={edit @nights}
          />
          <small class.danger={@is_wrong}>
            if @is_wrong {
              "1 to {max_nights}"
            } else if @is_for_later {
              "from arrival"
            } else {
              "from tonight"
            }
          </small>
        </label>
        <DayField
          id="arrives"
          label="Arrives"
          note={edit @arrives}
          hint="tonight, or a day"
          is_wrong={@arrival_advice is not none}
        />
      </div>
    </div>
    children()
  </form>
}
