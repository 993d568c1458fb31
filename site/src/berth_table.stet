import extra/data_table { Column, FilterOption, column }
import extra/data_table/grid
import ./cells { Cell }
import ./office
import ./sheet { Row, Status }

const statuses: List<FilterOption> =
  Status.all.map(status => FilterOption { value: status.name, label: status.label })

fn columns() -> List<Column> {
  [
    column("name", "Berth", width: 84),
    column("status", "Tonight", options: statuses, width: 170),
    column("dock", "Dock", filter: true, width: 84),
    column("length", "Length", width: 92),
    column("width", "Width", width: 84),
    column("depth", "LW depth", width: 108),
    column("holder", "Holder", width: 130),
    column("returns", "Returns", width: 110),
    column("guest", "Guest", width: 140),
    column("leaves", "Leaves", width: 110),
  ]
}

pub view BerthTable() {
  var is_grouped = false

  live rows = sheet.rows(office.marina, office.marina.berth_ids(), office.today)
  live table = data_table.table(@rows, row => "{row.id}", columns(), is_paged: false)
  live cursor =
    grid.cursor(@table, can_edit: (_, _) => false, group_by: if @is_grouped { "dock" } else { "" })

  <section class="berths" aria-label="Berth table">
    <div class="tools">
      <data_table.Search table={@table}/>
      <data_table.Filter table={@table} field="status"/>
      <data_table.Filter table={@table} field="dock"/>
      <label><input type="checkbox" checked={edit @is_grouped}/>"Group by dock"</label>
      if @table.shown_query.is_filtered() {
        <button class="link" on.click={@table.show(@table.shown_query.unfiltered())}>
          "Show all {@rows.size} berths"
        </button>
      }
    </div>
    <grid.Grid table={@table} cursor={@cursor} label="Berths" class="sheet pin-first" cell={Cell}>
      view subtotal(group, field) {
        if field == "holder" {
          free = @table.rows_at(group.positions).count(row => row.status == :free)
          <span class="subtotal">"{free} free tonight"</span>
        }
      }
    </grid.Grid>
  </section>
}
