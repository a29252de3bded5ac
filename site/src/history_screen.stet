// What has been done in a round.
import locale
import extra/data_table
import ../../src/history
import ./round_layout { RoundLayout }

view HistoryScreen(id: Text) at "/rounds/{id}/history" in RoundLayout {
  live events = await Server.history.list(id)
  live columns = [
    data_table.column("sentence", "What happened", sortable: false, cell_class: "wrap"),
    data_table.column("at", "When", width: 200),
  ]
  live table = data_table.table(@events, event => event.id, @columns)

  <div class="row table-tools">
    <p class="muted">"Every change to this round but its scores. Nobody can edit this record."</p>
    <data_table.Search table={@table} label="Search the history" class="end"/>
  </div>
  <data_table.Table table={@table} label="History">
    view cell(event, field) {
      match field {
        "at" => <span class="muted">{locale.date_time(event.at)}</span>
        else => <span class="event">{event.sentence}</span>
      }
    }
  </data_table.Table>
  <data_table.Footer table={@table}/>
}
