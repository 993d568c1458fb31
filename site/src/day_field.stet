import ./calls { DayNote }
import ./clock
import ./days
import ./showing
import ./typed_days

// A field that understands "tomorrow" and "Friday". `hint` shows while it's blank.
pub view DayField(id: HtmlName, label: Str, edit note: DayNote, hint: Str, is_wrong: Bool) {
  <label class="day-field">
    {label}
    <input
      id={id}
      autocomplete="off"
      aria-invalid={is_wrong}
      value={@note.text}
      on.input={@note = DayNote { text: value, day: typed_days.read(value, clock.update_date()) }}
    />
    <small class.danger={is_wrong}>
      if @note.day is some(day) {
        {days.label(day, showing.today)}
      } else if @note.is_blank() {
        {hint}
      } else {
        "Not a day"
      }
    </small>
  </label>
}
