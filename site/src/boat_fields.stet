import ./calls { BoatNote }
import ./measures { Meters, read_span }

// The fields for a boat's name and size. `id` is the name's, and begins the others' ids.
pub view BoatFields(id: HtmlName, edit note: BoatNote, autofocus: Bool = false) {
  <label class="name">
    "Boat's name"
    <input id={id} autocomplete="off" autofocus={autofocus} value={edit @note.name}/>
  </label>
  <SpanField id="{id}-length" label="Length" text={edit @note.length}/>
  <SpanField id="{id}-beam" label="Beam" text={edit @note.beam}/>
  <SpanField id="{id}-draft" label="Draft" text={edit @note.draft}/>
}

view SpanField(id: HtmlName, label: Str, edit text: Text) {
  live span = read_span(@text)
  live is_wrong = @span is none and not @text.is_blank()

  <label class="figure">
    {label}
    <input
      id={id}
      inputmode="decimal"
      autocomplete="off"
      aria-invalid={@is_wrong}
      value={edit @text}
    />
    <small class.danger={@is_wrong}>
      if @span is some(span) {
        "{span} m"
      } else if @is_wrong {
        "Not a size"
      } else {
        "m" <span class="with-letters">", or add ft"</span>
      }
    </small>
  </label>
}
