// A service's latest reports, and who made each.
import fields
import locale
import extra/data_table { DataTable }
import ../../share/channels { Channel }
import ../../share/status { Condition }
import ../../src/history { PastReport }
import ./status_parts { ChannelTag }

// The search reads a row's fields, and not its cells. So `report_words` has what the Report cell
// says before its note, and `condition` is what that sorts by.
data Row {
  id: Text,
  at: Moment,
  step: Text,
  channel: Channel,
  condition: Condition,
  report_words: Text,
  note: Text,
  is_undo: Bool,
  author: Text,
}

Row is fields.Fields

fn Row.new(report: PastReport) -> Row {
  condition = Condition.of(report.finding)
  Row {
    id: report.id,
    at: report.at,
    step: "{report.task_title}: {report.step_title}",
    channel: report.channel,
    condition,
    report_words: if report.is_undo { "Undo Back to {condition.label}" } else { condition.label },
    note: if report.finding is some(:broken(outage)) { outage.note } else { "" },
    is_undo: report.is_undo,
    author: report.author,
  }
}

pub view HistoryTable(service_id: Str) {
  live past_reports = Server.history.recent(service_id)
  live rows = @past_reports.map(all => all.map(report => Row(report)))
  live columns = [
    data_table.column("step", "Step", cell_class: "wrap"),
    data_table.column("channel", "Channel"),
    data_table.column("condition", "Report", cell_class: "wrap", also_shows: [
      "report_words", "note",
    ]),
    data_table.column("author", "By"),
    data_table.column("at", "When"),
  ]
  var query = data_table.Query { page_size: 10 }
  live table = data_table.table(@rows, row => row.id, @columns, @query, on.query: @query = value)

  <DataTable table={@table} label="Recent reports" empty="Nobody has reported yet.">
    view cell(row, field) {
      match field {
        "channel" => <ChannelTag channel={row.channel}/>
        "condition" => {
          <span class="option-state">
            if row.is_undo { <span><span class="badge">"Undo"</span> " Back to"</span> }
            <span class="status {row.condition.tone}">{row.condition.label}</span>
            if not row.note.is_blank() { <small>{row.note}</small> }
          </span>
        }
        "at" => "{locale.date_time(row.at)}"
        else => "{@table.cell_text(row, field)}"
      }
    }
  </DataTable>
}
