// The chart of drive times, which has a row and a column for each district.
import editing { Draft }
import extra/data_table
import widgets/toasts
import ../../src/districts { District }
import ../../src/drives { ChartRow, DriveMinutes }
import ./districts_screen { DistrictButton }

pub view DriveChart(rows: List<ChartRow>) {
  live columns = columns_for(rows)
  live table = data_table.table(rows, row => row.id, @columns, is_paged: false)

  <data_table.Table table={@table} label="Drive times" cards={false} class="pin-first chart">
    view cell(from, field) {
      if rows.find_where(row => row.id == field) is some(column) {
        <DriveField from={from} to={rows[column]} minutes={from.minutes.get(column) else none}/>
      } else {
        <DistrictButton district={District { id: from.id, name: from.name }}/>
      }
    }
  </data_table.Table>
}

fn columns_for(rows: [ChartRow]) -> List<data_table.Column> {
  [data_table.column("name", "Minutes from", sortable: false, width: 160)] + rows.map(
    row => data_table.column(row.id, row.name, sortable: false, width: 120, has_data: false)
  )
}

// Each cell is a form of its own, which is saved as the dispatcher leaves it.
view DriveField(from: ChartRow, to: ChartRow, minutes: DriveMinutes?) {
  var draft = Draft.of(minutes)

  <form
    edits={edit @draft}
    key={(from.id, to.id)}
    on.submit={await Server.drives.set(from.id, to.id, form) catch refusal {
      if refusal.kind is not :invalid or refusal.code == "changed_elsewhere" { fail refusal }

      // A cell is too narrow for the reason, and it mustn't go on showing a time that isn't saved.
      toasts.show("{refusal.message}", kind: :error, duration: 15s)
      form.reset()
    }}
  >
    <input
      aria-label="{from.name} to {to.name}"
      inputmode="numeric"
      class.missing={minutes is none}
      class.within={from.id == to.id}
      value={edit @draft}
      on.change={form.submit()}
    />
  </form>
}
