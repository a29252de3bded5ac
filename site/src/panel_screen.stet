// Who is on a round's panel, and after the lock, how each of them scored.
import avatar { Avatar }
import calls
import text_search
import widgets/combobox
import widgets/dialog
import ../../src/figures { PanelFigures }
import ../../src/panel { Reviewer }
import ../../src/people
import ../../src/rounds { Overview }
import ./figure_views { FiguresKey, FiguresOf }
import ./naming { KnownPeople }
import ./progress_views { TallyBar }
import ./round_layout { RoundLayout }

view PanelScreen(id: Text) at "/rounds/{id}/panel" in RoundLayout {
  live round = await Server.rounds.one(id)
  live reviewers = await Server.panel.list(id)
  live figures = await Server.figures.of_panel(id)

  <div class={if @figures is none { "with-aside" } else { "with-figures" }}>
    <div class="stack">
      <h2>"Reviewers"</h2>
      if @reviewers.is_empty() { <p class="empty">"Nobody has been seated yet."</p> }
      <ul class="list" aria-label="Reviewers">
        <KnownPeople duty={@round.duty}>
          view content(known) {
            for reviewer in @reviewers {
              label = naming.label(known, reviewer.id, reviewer.name)
              <ReviewerRow round={@round} reviewer={reviewer} label={label} figures={@figures}/>
            }
          }
        </KnownPeople>
      </ul>
      if @figures is not none { <FiguresKey/> }
      if not @round.tied_to.is_empty() {
        <LeftOut numbers={@round.tied_to} has_figures={@figures is not none}/>
      }
    </div>
    if @round.may_change { <SeatingForm round_id={id} seated={@reviewers}/> }
  </div>
}

view LeftOut(numbers: List<Int>, has_figures: Bool) {
  <p class="alert left-out">
    "You have a tie to {if numbers.size == 1 { "proposal" } else { "proposals" }} {numbers.map(number => "{number}").join(", ")}. "
    if has_figures { "The counts and figures" } else { "The counts" }
    " that you see here leave out those scores, so that they don't show who gave which."
  </p>
}

view ReviewerRow(round: Overview, reviewer: Reviewer, label: Text, figures: PanelFigures?) {
  live scores_given =
    calls.deciding_on(reviewer.scores.given + (reviewer.second_scores?.given else 0))

  action unseat() {
    skip if running

    question = "Take {label} off the panel?"
    var detail = "Any scores that they've given in this round are deleted."
    if round.stage is :second_look {
      detail.add(" So are everyone's second scores on the proposals that they scored.")
    }

    if await dialog.confirm(question, detail, accept: "Take off", is_destructive: true) {
      await Server.panel.unseat(round.id, reviewer.id, @scores_given.seen)
    }
  }

  <li>
    <Avatar name={reviewer.name}/>
    <div>
      <span class="name">{label}</span>
      if reviewer.second_scores is some(second) {
        <small>"Second scores: {second.given} of {second.wanted}"</small>
      }
    </div>
    <TallyBar label="Scores from {label}" tally={reviewer.scores}/>
    if figures is some(shown) {
      <FiguresOf panel={shown} reviewer={reviewer} viewer_has_tie={not round.tied_to.is_empty()}/>
    }
    if round.may_change {
      <button class="ghost small" aria-label="Remove {label}" on.click={unseat()}>"Remove"</button>
    }
  </li>
}

view SeatingForm(round_id: Text, seated: List<Reviewer>) {
  var chosen: List<combobox.Option> = []
  var search = ""
  live everyone = Server.people.list()
  live options = @everyone.map(people => {
    people
      .filter(person => not (person.is_you or person.is_disabled))
      .filter(person => not seated.any(reviewer => reviewer.id == person.id))
      .map(person => combobox.Option { value: person.id, label: naming.with_address(person) })
      .filter(option => text_search.contains(option.label, @search))
  })

  <div class="card stack">
    <h2>"Seat reviewers"</h2>
    <form
      on.submit={
        await Server.panel.seat(round_id, @chosen.map(option => option.value))
        @chosen = []
      }
    >
      <combobox.MultiSelect
        aria-label="People to seat"
        placeholder="Name or email"
        chosen={@chosen}
        options={@options}
        on.search={@search = value}
        on.change={@chosen = value}
      />
      <footer><button class="primary">"Seat on the panel"</button></footer>
    </form>
    <p class="muted">
      "If someone has no account, "
      <a href="/people">"invite them"</a>
      " first. You can seat them before they accept."
    </p>
  </div>
}
