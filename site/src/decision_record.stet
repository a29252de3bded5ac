// What lets the panel check a decision and pass it on: the draw's tickets, and a spreadsheet.
import browser
import csv
import fields
import icons { Icon }
import extra/data_table
import ../../share/labels { proposal_label }
import ../../src/decision { Decision }
import ./wording

pub view DownloadButton(decision: Decision) {
  <button on.click={Files.download(File([spreadsheet(decision)], "decision.csv"))}>
    <Icon name={icons.download}/>
    "Download as a spreadsheet"
  </button>
}

fn spreadsheet(decision: Decision) -> Text {
  var sheet = csv.Writer.for_people(',', [:general, :words, :words])
  var header: List<Text> = [
    "Number", "Proposal", "Laboratory", "Lowest", "Highest", "Could finish", "Outcome", "Lot",
  ]
  if decision.placings.any(placing => placing.first_range is not none) {
    header += ["First lowest", "First highest"]
  }

  sheet.write_row(header)
  for placing in decision.placings {
    (entry, outcome) = (placing.entry, placing.outcome.label)
    var row: List<Text> = [
      "{entry.number}",
      placing.title,
      placing.laboratory,
      "{entry.low}",
      "{entry.high}",
      wording.places(decision.contest, entry),
      if decision.is_set_aside { "Set aside (was: {outcome})" } else { outcome },
      placing.lot.map(lot => "{lot.place}") else "",
    ]
    if placing.first_range is some(first) { row += ["{first.low}", "{first.high}"] }
    sheet.write_row(row)
  }

  // Excel needs this mark to read letters beyond ASCII.
  "\u{feff}{sheet.take_text()}"
}

data TicketRow { place: Text, proposal: Text, ticket: Text }

TicketRow is fields.Fields

fn ticket_rows(decision: Decision) -> List<TicketRow> {
  decision.placings.filter_map(placing => {
    lot = try placing.lot
    TicketRow {
      place: wording.ordinal(lot.place),
      proposal: proposal_label(placing.entry.number, placing.title),
      ticket: "{lot.ticket.first_bytes(12)}…",
    }
  })
}

pub view DrawRecord(decision: Decision, seed: Text) {
  live columns = [
    data_table.column("proposal", "Proposal", sortable: false, cell_class: "wrap"),
    data_table.column("ticket", "Ticket", sortable: false, width: 180, cell_class: "ticket"),
    data_table.column("place", "Drawn", sortable: false, width: 90),
  ]
  live table = data_table.table(ticket_rows(decision), row => row.place, @columns, is_paged: false)

  <section>
    <h2>"Check the draw"</h2>
    if decision.is_set_aside {
      <p class="status danger">"Set aside. This draw no longer stands."</p>
    }
    <p class="muted prose">
      "The server made a random seed when the button was pressed. Each proposal's ticket comes from that seed and its number, and the lowest tickets won. To work one out yourself, run this with the number in place of N."
    </p>
    <p class="prose"><code class="command">"printf {seed}:N | sha256sum"</code></p>
    <data_table.Table table={@table} label="Tickets" class="tickets"/>
  </section>
}
