// A round's first screen, which lists its proposals.
import icons { Icon }
import extra/data_table
import ../../src/proposals { Listed }
import ../../src/rounds { Overview }
import ./proposal_forms { NewProposalDialog }
import ./round_layout { RoundLayout }

view ProposalsScreen(id: Text) at "/rounds/{id}" in RoundLayout {
  live round = await Server.rounds.one(id)
  live listed = await Server.proposals.list(id)

  if not @round.details.sample.is_blank() { <p class="prose">{@round.details.sample}</p> }
  <ProposalTable round={@round} listed={@listed}/>
}

view ProposalTable(round: Overview, listed: List<Listed>) {
  live columns = [
    data_table.column("title", "Proposal", cell_class: "wrap", also_shows: ["number"]),
    data_table.column("laboratory", "Laboratory", cell_class: "wrap"),
    data_table.column("own_score", "Your score", hidden: round.duty is :curator),
  ]
  live table = data_table.table(listed, row => "{row.number}", @columns, is_paged: false)
  var is_adding = false

  <div class="row">
    <data_table.Search table={@table} label="Search proposals"/>
    if round.duty is :curator {
      <button class="primary end" on.click={@is_adding = true}>
        <Icon name={icons.plus}/>
        "Enter proposals"
      </button>
    }
  </div>
  <data_table.Table table={@table} label="Proposals" empty="No proposals have been entered yet.">
    view cell(row, field) {
      match field {
        "title" => <a class="row-link" href="/rounds/{round.id}/proposals/{row.number}">
          "{row.number}. {row.title}"
        </a>
        else => "{@table.cell_text(row, field)}"
      }
    }
  </data_table.Table>
  if @is_adding {
    <NewProposalDialog round_id={round.id} on.close={@is_adding = false}/>
  }
}
