// What's drawn in each cell of the berth table.
import icons { Icon }
import ./boat_card
import ./calls { Call }
import ./days
import ./double_clicks
import ./flag_mark { FlagMark }
import ./night_strip { NightStrip }
import ./radio
import ./sheet { Row }
import ./showing
import ./wording

pub view Cell(row: Row, field: Text) {
  <span class="cell" data-berth={row.name} data-field={field}>
    match field {
      "name" => <b>{row.name}</b>
      "status" => <Tonight row={row}/>
      "verdict" => if radio.call is some(call) { <Verdict row={row} call={call}/> }
      "dock" => "{row.dock}"
      "length" => "{row.length}"
      "width" => "{row.width}"
      "depth" => "{row.depth}"
      "holder" => if row.holder is some(name) { "{name}" } else { <i>"for visitors"</i> }
      "returns" => <Returns row={row}/>
      "guest" => <GuestName row={row}/>
      "leaves" => <Leaves row={row}/>
      "nights" => <NightStrip at={row.id} booked_boats={row.booked_boats}/>
      else => {}
    }
  </span>
}

view Tonight(row: Row) {
  <span class="tonight is-{row.status.name}">
    if row.status == :free and showing.marina.gap_ends(row.id, showing.today) is some(day) {
      "Free {wording.nights(day - showing.today)}"
    } else {
      "{row.status.label}"
    }
  </span>
}

view Verdict(row: Row, call: Call) {
  live obstacles = showing.marina.obstacles(row.id, call.boat, call.stay, showing.today)

  if @obstacles.is_empty() {
    <span class="verdict">
      <span class="suitable">
        if row.rank == 0 { "Snuggest" } else { "Fits" }
        ", {row.length - call.boat.length} m to spare"
      </span>
      <button
        class="small"
        tabindex="-1"
        aria-label="{radio.verb} the visitor in {row.name}"
        on.click={double_clicks.reorder_rows(() => radio.place_in(row.id))}
      >
        {radio.verb}
      </button>
    </span>
  } else {
    <span class="reasons">
      for i, obstacle in @obstacles key i {
        if i > 0 { ", " }
        <span>{wording.obstacle(obstacle, showing.today)}</span>
      }
    </span>
  }
}

view GuestName(row: Row) {
  (some(id), some(name)) = (row.guest_id, row.guest) else return

  <span class="guest">
    if row.status == :must_move { <FlagMark/> }
    <cite data-tip={name}>{name}</cite>
    <button
      class="small icon"
      tabindex="-1"
      aria-label="Move or check out {name}"
      data-tip="Move or check out"
      on.click={
        event.stop_propagation()
        boat_card.open(:guest(id))
      }
    >
      <Icon name={icons.ellipsis}/>
    </button>
  </span>
}

view Returns(row: Row) {
  holder = showing.marina.berths[row.id].holder else return

  if holder.returns is some(day) { {days.label(day, showing.today)} } else { <i>"at home"</i> }
}

view Leaves(row: Row) {
  guest = showing.marina.guests.get(row.guest_id else return) else return

  {days.label(guest.leaves, showing.today)}
}
