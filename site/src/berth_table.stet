import extra/data_table { Column, FilterOption, column }
import extra/data_table/grid
import widgets/dialog
import ./boat_card
import ./cells { Cell }
import ./day_editor { DayEditor }
import ./double_clicks
import ./edits
import ./night_strip { Legend, nights_shown }
import ./office
import ./radio
import ./search
import ./sheet { Row, Status }
import ./showing
import ./table_presses

const statuses: List<FilterOption> =
  Status.all.map(status => FilterOption { value: status.name, label: status.label })

// During a call, each berth's verdict takes the place of its status.
fn columns(has_call: Bool) -> List<Column> {
  [
    column("name", "Berth", width: 68),
    column("status", "Tonight", options: statuses, hidden: has_call, width: 148),
    column("verdict", "For this visitor", hidden: not has_call, width: 260, has_data: false),
    column("dock", "Dock", filter: true, width: 66),
    column("length", "Length", width: 78),
    column("width", "Width", width: 70),
    column("depth", "Depth", width: 70),
    column("holder", "Holder", width: 118),
    column("returns", "Returns", width: 102, also_shows: ["searched_dates"]),
    column("guest", "Guest", width: 140, also_shows: ["booked_boats"]),
    column("leaves", "Leaves", width: 102),
    column("nights", "Next {nights_shown} nights", width: 152, has_data: false),
  ]
}

pub view BerthTable() {
  var is_grouped = false
  var was_all_saved = true

  live order = match radio.call {
    some(call) => search.ranked(showing.marina, call.boat, call.stay, showing.today)
    none => showing.marina.berth_ids()
  }

  live rows = sheet.rows(showing.marina, @order, showing.today)
  live table =
    data_table.table(@rows, row => "{row.id}", columns(radio.call is not none), is_paged: false)
  live cursor = grid.cursor(
    @table,
    can_edit: (_, field) => edits.noun(field) is not none,
    group_by: if @is_grouped { "dock" } else { "" },
    on.edit: save(value),
    on.open: open(value),
  )
  live pointer = table_presses.pointer(@table, @cursor, on.lose_row: focus_way_back())

  // The grid reports a paste or a Delete as done, even if the office hasn't saved those cells.
  live has_false_news = not @was_all_saved and @cursor.news.starts_with("Changed")

  action save(entered: List<grid.Edit<Row>>) {
    queue if running

    @was_all_saved = false
    changes = office.read_edits(entered) else return
    if changes.is_empty() { return }

    is_saved = office.edit_cells(changes) catch question { await ask(question) }
    @was_all_saved = is_saved and edits.count_cells(changes) == entered.sum(it => it.fields.size)
  }

  // Returns false if no cell was changed.
  fn ask(question: office.Question) -> Bool {
    is_sure = await dialog.confirm(
      "Take {question.losses.size.with_noun("name", "names")} off the table?",
      detail: question.losses.map(loss => loss.explain(showing.marina)).join("\n"),
      accept: "Make the change",
      is_destructive: true,
    )
    Window.focus(@cursor.id)
    is_sure and office.edit_as_agreed(question)
  }

  // In a cell that can't be edited, Enter does what one of the row's buttons would.
  fn open(row: Row) {
    cell = @cursor.cell else return
    match @table.visible_columns[cell.column].field {
      "verdict" => radio.place_in(row.id)
      else => boat_card.open(:guest(row.guest_id else return))
    }
  }

  // The keys go to the control that would bring a hidden row back, and not to its neighbor.
  fn focus_way_back() {
    Window.focus(if @table.shown_query.is_filtered() { "show-all" } else { "group-by-dock" })
  }

  // A new call puts the best berths at the top, whatever the table was sorted by.
  task show_best_first {
    restart on radio.call

    if radio.call is not none {
      @table.sort_by(none)
      Window.scroll("sheet", 0, 0)
    }
  }

  <section class="berths" class.false-news={@has_false_news} aria-label="Berth table">
    <Tools table={@table} is_grouped={edit @is_grouped}/>
    <grid.Grid
      table={@table}
      cursor={@cursor}
      label="Berths"
      id="sheet"
      class="sheet pin-first"
      class.settling={double_clicks.are_rows_settling}
      role="presentation"
      cell={Cell}
      on.pointerdown={@pointer.before_press()}
      on.mousedown={@pointer.press_cell(event)}
      on.mousemove={@pointer.drag(event)}
      on.mouseover={@pointer.drag(event)}
      on.click={if event.touch { @pointer.tap(event) }}
    >
      view editor(editing) {
        if editing.column.field is "returns" | "leaves" {
          <DayEditor cursor={@cursor} editing={editing}/>
        } else {
          <grid.Editor cursor={@cursor} editing={editing}/>
        }
      }
      view subtotal(group, field) {
        if field == "holder" { <Subtotal rows={@table.rows_at(group.positions)}/> }
      }
    </grid.Grid>
    <footer>
      <Hint field={@cursor.editing?.column.field else ""}/>
      <Legend/>
    </footer>
  </section>
}

view Tools(table: data_table.table<Row>, edit is_grouped: Bool) {
  live shown = table.matching_rows().map(row => row.id)
  live hidden = radio.suitable.count(at => not @shown.has(at))

  fn put_snuggest_first() {
    table.sort_by(none)
    @is_grouped = false
  }

  <div class="tools">
    <data_table.Search table={table}/>
    <data_table.Filter table={table} field="status"/>
    <data_table.Filter table={table} field="dock"/>
    <label>
      <input id="group-by-dock" type="checkbox" checked={edit @is_grouped}/>"Group by dock"
    </label>
    if table.shown_query.is_filtered() {
      <button id="show-all" class="link" on.click={table.show(table.shown_query.unfiltered())}>
        "Show all {table.records.size} berths"
      </button>
    }
    if @hidden > 0 {
      <span class="hidden-berths" role="status">
        "{@hidden.with_noun("suitable berth is", "suitable berths are")} hidden"
      </span>
    }
    if radio.call is not none and (table.sort is not none or @is_grouped) {
      <button class="link" on.click={put_snuggest_first()}>"Snuggest first"</button>
    }
  </div>
}

view Subtotal(rows: List<Row>) {
  <span class="subtotal">
    if radio.call is none {
      "{rows.count(row => row.status == :free)} free tonight"
    } else {
      "{rows.count(row => radio.suitable.has(row.id))} will do"
    }
  </span>
}

// `field` is the one that's being edited, if any.
view Hint(field: Str) {
  <p class="hint">
    match field {
      "returns" => "Type a day, such as tomorrow, Friday or Mar 9. Leave it blank for a holder at home."
      "leaves" => "Type a day, such as tomorrow, Friday or Mar 9."
      else => "Meters, with depth at low water. To change a cell, double-click it, tap it twice or just type."
    }
  </p>
}
