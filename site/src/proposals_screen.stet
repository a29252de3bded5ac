// A round's first screen, which lists its proposals.
import icons { Icon }
import extra/data_table
import ../../src/proposals { Listed }
import ../../src/rounds { Overview }
import ./progress_views { OwnStatus, TallyBar }
import ./proposal_forms { NewProposalDialog }
import ./round_layout { RoundLayout }

view ProposalsScreen(id: Text) at "/rounds/{id}" in RoundLayout {
  live round = await Server.rounds.one(id)
  live listed = await Server.proposals.list(id)

  if not @round.details.sample.is_blank() { <p class="prose">{@round.details.sample}</p> }
  <dl class="stats">
    <div><dt>"Grains"</dt><dd>"{@round.details.grains}"</dd></div>
    <div><dt>"Proposals"</dt><dd>"{@round.proposals}"</dd></div>
    <div><dt>"Reviewers"</dt><dd>"{@round.reviewers}"</dd></div>
    <div><dt>"Scores in"</dt><dd>"{@round.scores.given} of {@round.scores.wanted}"</dd></div>
    if @round.second_look?.scores is some(second) {
      <div><dt>"Second scores in"</dt><dd>"{second.given} of {second.wanted}"</dd></div>
    }
  </dl>
  if @round.may_change and @round.reviewers == 0 {
    <p class="alert">
      <span>
        "Nobody can score these until you " <a href="/rounds/{id}/panel">"seat a panel"</a> "."
      </span>
    </p>
  }
  <ProposalTable round={@round} listed={@listed}/>
}

// Leads a reviewer to the first proposal that needs them.
view NextToScore(round_id: Text, listed: List<Listed>) {
  if listed.first_where(row => row.due is not none) is some(next) {
    <a class="button primary end" href="/rounds/{round_id}/proposals/{next.number}">
      "Score the next one"
    </a>
  } else if not listed.is_empty() {
    <p class="status success end">"You're up to date."</p>
  }
}

view ProposalTable(round: Overview, listed: List<Listed>) {
  live columns = [
    data_table.column("title", "Proposal", cell_class: "wrap", also_shows: ["label", "laboratory"]),
    data_table.column("scores.given", "Scores in", width: 200, searchable: false),
    data_table.column(
      "second_scores.given",
      "Second scores in",
      hidden: round.second_look is none,
      width: 200,
      searchable: false,
    ),
    data_table.column("own_score", "Your score", hidden: round.duty is :curator, width: 170),
  ]
  live table = data_table.table(listed, row => "{row.number}", @columns, is_paged: false)
  var is_adding = false

  <div class="row table-tools">
    <data_table.Search table={@table} label="Search proposals"/>
    if round.may_change and round.stage is :scoring {
      <button class="primary end" on.click={@is_adding = true}>
        <Icon name={icons.plus}/>
        "Enter proposals"
      </button>
    } else if round.duty is :reviewer and not round.stage.is_locked {
      <NextToScore round_id={round.id} listed={listed}/>
    }
  </div>
  <data_table.Table table={@table} label="Proposals" empty="No proposals have been entered yet.">
    view cell(row, field) {
      match field {
        "title" => <div class="two-lines">
          <a class="row-link" href="/rounds/{round.id}/proposals/{row.number}">{row.label}</a>
          <small class="muted">{row.laboratory}</small>
          if row.second_scores is not none {
            <span><span class="badge warning">"Disputed"</span></span>
          }
        </div>
        "scores.given" => <TallyBar label="Scores for proposal {row.number}" tally={row.scores}/>
        "second_scores.given" => if row.second_scores is some(second) {
          <span class="second-scores">
            <TallyBar label="Second scores for proposal {row.number}" tally={second}/>
          </span>
        }
        "own_score" => <OwnStatus row={row}/>
        else => "{@table.cell_text(row, field)}"
      }
    }
  </data_table.Table>
  if @is_adding {
    <NewProposalDialog round_id={round.id} on.close={@is_adding = false}/>
  }
}
