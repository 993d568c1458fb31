// Every booking, by arrival.
import fields
import extra/data_table { Column, column }
import ./boat_card
import ./bookings { Booking, BookingId }
import ./days { Day }
import ./flag_mark { FlagMark }
import ./office
import ./showing

data Line { id: BookingId, boat: Text, berth: Text, arrives: Day, leaves: Day }
Line is fields.Fields

fn columns(count: Int) -> List<Column> {
  [
    column("boat", "Bookings ({count})", sortable: false, width: 136),
    column("berth", "Berth", sortable: false, width: 60),
    column("arrival", "Arrives", width: 100, has_data: false),
    column("leaving", "Leaves", width: 100, has_data: false),
    data_table.actions_column("What to do", width: 216),
  ]
}

fn line(id: BookingId, booking: Booking) -> Line {
  berth = showing.marina.berths[booking.berth].name
  Line { id, boat: booking.name, berth, arrives: booking.arrives, leaves: booking.leaves }
}

pub view BookingList() {
  live booked = showing.marina.bookings
  live lines = bookings.by_arrival(@booked).map(id => line(id, @booked[id]))
  live table = data_table.table(@lines, it => "{it.id}", columns(@lines.size), is_paged: false)

  if not @lines.is_empty() {
    <section>
      <h2>"Bookings ({@lines.size})"</h2>
      <data_table.Table table={@table} label="Bookings" class="bookings" cell={Cell}/>
    </section>
  }
}

view Cell(line: Line, field: Text) {
  match field {
    "boat" => <BoatName line={line}/>
    "berth" => <b>{line.berth}</b>
    "arrival" => <span class="when">{days.label(line.arrives, showing.today)}</span>
    "leaving" => <span class="when">{days.label(line.leaves, showing.today)}</span>
    else => <Buttons line={line}/>
  }
}

view BoatName(line: Line) {
  <span class="boat">
    if showing.flagged_bookings.any(flag => flag.id == line.id) { <FlagMark/> }
    <cite data-tip={line.boat}>{line.boat}</cite>
  </span>
}

view Buttons(line: Line) {
  <span class="buttons">
    if line.leaves <= showing.today {
      <i class="lapsed">"never checked in"</i>
    } else {
      <button class="small" aria-label="Check in {line.boat}" on.click={office.check_in(line.id)}>
        "Check in"
      </button>
      <button
        class="small"
        aria-label="Move or change {line.boat}"
        on.click={boat_card.open(:booking(line.id))}
      >
        "Change"
      </button>
    }
    <button
      class="small"
      aria-label="Cancel the booking for {line.boat}"
      on.click={office.cancel_booking(line.id)}
    >
      "Cancel"
    </button>
  </span>
}
