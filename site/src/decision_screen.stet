// Where each proposal has landed, once the scores are locked, and the button that draws the lots.
import icons { Icon }
import locale
import widgets/dialog
import ../../share/cutoff { Contest }
import ../../src/decision { Decision, Signature }
import ../../src/locking
import ../../src/rounds { Overview }
import ../../src/ties
import ./decision_record { DownloadButton, DrawRecord }
import ./grain_tray { GrainTray }
import ./lock_views { BeforeLock }
import ./range_chart { RangeChart }
import ./round_layout { RoundLayout }
import ./set_aside_views { OldTies }
import ./wording

view DecisionScreen(id: Text) at "/rounds/{id}/decision" in RoundLayout {
  live round = await Server.rounds.one(id)
  live readiness = await Server.locking.readiness(id)
  live decision = await Server.decision.one(id)
  live round_ties = await Server.ties.of_round(id)

  if @decision is some(decision) {
    <Summary round={@round} decision={decision}/>
    if decision.is_set_aside { <OldTies duty={@round.duty} listed={@round_ties}/> }
    <RangeChart
      contest={decision.contest}
      placings={decision.placings}
      is_set_aside={decision.is_set_aside}
      round_id={id}
    />
    <div class="row">
      <p class="muted">
        "Open a proposal to see why it landed there, and what its reviewers said."
      </p>
      <span class="end"><DownloadButton decision={decision}/></span>
    </div>
    if decision.drawn is some(draw) { <DrawRecord decision={decision} seed={draw.seed}/> }
  } else {
    <BeforeLock round={@round} readiness={@readiness}/>
  }
}

view Summary(round: Overview, decision: Decision) {
  live headline = wording.headline(decision.contest, decision.drawn is not none)

  <div class="sky summary dark">
    <div class="stack">
      <h2 aria-live="polite">
        if decision.is_set_aside {
          "Set aside. This decision no longer stands."
        } else {
          {@headline}
        }
      </h2>
      if decision.is_set_aside { <p>"It was: {@headline}"</p> }
      <GrainTray
        grains={decision.contest.grains}
        placings={decision.placings}
        is_set_aside={decision.is_set_aside}
      />
      <p class="muted signatures">
        <Signed act="Locked" signature={decision.locked}/>
        if decision.drawn is some(draw) { <Signed act="Drawn" signature={draw.signature}/> }
      </p>
    </div>
    if round.stage is :awaiting_draw {
      if round.may_run {
        <DrawButton round_id={round.id} contest={decision.contest}/>
      } else {
        <p class="status warning">"Waiting for a curator to draw"</p>
      }
    }
  </div>
}

view Signed(act: Str, signature: Signature) {
  <span>"{act} by {signature.name}, {locale.date_time(signature.at)}"</span>
}

// The contest can't change after the lock, so the call needs no more than the round's id.
view DrawButton(round_id: Text, contest: Contest) {
  action draw() {
    skip if running

    entrants = contest.entries_with(:lottery).size
    left = wording.grains(contest.grains_left())
    detail =
      "{entrants} proposals have an equal chance at {left}. There is only one draw, and it's final."
    if await dialog.confirm("Draw the lots?", detail, accept: "Draw now") {
      await Server.decision.draw(round_id)
    }
  }

  <button class="primary" on.click={draw()}><Icon name={icons.dices}/>"Draw the lots"</button>
}
