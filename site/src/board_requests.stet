// The day's requests, as the board counts and lists them.
import extra/data_table
import ../../src/board { Board }
import ../../src/summary { Summary }
import ./request_parts { StageBadge }

pub view Tally(board: Board) {
  live unfilled = board.requests.count(request => request.stage is :needs_helper | :no_longer_fits)

  <dl class="stats">
    <div><dt>"Jobs"</dt><dd>"{board.jobs.size}"</dd></div>
    <div><dt>"Need a helper"</dt><dd class.danger={@unfilled > 0}>"{@unfilled}"</dd></div>
    <div>
      <dt>"Awaiting an answer"</dt>
      <dd>"{board.requests.count(request => request.stage is :waiting)}"</dd>
    </div>
    <div>
      <dt>"Covered"</dt>
      <dd>"{board.requests.count(request => request.stage is :covered | :done)}"</dd>
    </div>
  </dl>
}

pub view RequestTable(requests: List<Summary>) {
  live columns = [
    data_table.column("load", "Lift", width: 340),
    data_table.column("hours", "When", sortable: false, has_data: false),
    data_table.column("requester", "For"),
    data_table.column("district", "District"),
    data_table.column("stage", "Status"),
  ]
  live table = data_table.table(requests, request => request.id, @columns, is_paged: false)

  <data_table.Table
    table={@table}
    label="Requests"
    empty="Nobody has asked for a hand on this day."
  >
    view cell(request, field) {
      match field {
        "load" => <a class="row-link" href="/requests/{request.id}">{request.load}</a>
        "hours" => "{request.span.text()}"
        "stage" => <StageBadge request={request}/>
        else => "{@table.cell_text(request, field)}"
      }
    }
  </data_table.Table>
}
