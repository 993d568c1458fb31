// What's drawn in each cell of the berth table.
import time { Date }
import ./days
import ./office
import ./sheet { Row }

pub view Cell(row: Row, field: Text) {
  <span class="cell" data-berth={row.name} data-field={field}>
    match field {
      "name" => <b>{row.name}</b>
      "status" => <Tonight row={row}/>
      "dock" => "{row.dock}"
      "length" => "{row.length}"
      "width" => "{row.width}"
      "depth" => "{row.depth}"
      "holder" => if row.holder is some(name) { "{name}" } else { <i>"for visitors"</i> }
      "returns" => <Returns row={row}/>
      "guest" => if row.guest is some(name) { <cite>{name}</cite> }
      "leaves" => if row.leaves is some(date) { "{label(date)}" }
      else => {}
    }
  </span>
}

fn label(date: Date) -> Text { days.label(date.day_number(), office.today) }

view Tonight(row: Row) {
  <span class="tonight is-{row.status.name}">
    if row.status == :free and row.returns is some(date) {
      "Free {(date.day_number() - office.today).with_noun("night", "nights")}"
    } else {
      "{row.status.label}"
    }
  </span>
}

view Returns(row: Row) {
  if row.returns is some(date) {
    "{label(date)}"
  } else if row.holder is not none {
    <i>"at home"</i>
  }
}
