// The heading and the links that go around each of a round's screens.
import calls
import icons { Icon }
import router
import widgets/dialog
import widgets/menus
import ../../src/rounds { Overview }
import ./layout { Shell }
import ./round_forms { EditRoundDialog }
import ./second_look_views { SecondLookNotice }
import ./set_aside_views { SetAsideButton, SetAsideNotice }
import ./stage_views { StageSteps }

pub view RoundLayout(id: Text, children: view()) at "/rounds/{id}" in Shell {
  live round = await Server.rounds.one(id)

  <title>"{@round.details.title} · Too Close to Call"</title>
  <header>
    <hgroup>
      <h1>{@round.details.title}</h1>
      <p>
        "{@round.details.grains.with_noun("grain", "grains")} to lend. "
        if @round.duty is :curator { "You're a curator." } else { "You're on the panel." }
      </p>
    </hgroup>
    <StageSteps stage={@round.stage} has_second_look={@round.second_look is not none}/>
    if @round.may_change { <RoundMenu round={@round}/> }
    <SetAsideButton round={@round}/>
  </header>
  if @round.set_aside is some(set_aside) { <SetAsideNotice set_aside={set_aside}/> }
  if @round.stage is :second_look and @round.second_look is some(look) {
    <SecondLookNotice disputed={look.disputed.size}/>
  }
  if @round.duty is :curator and not @round.may_run {
    <p class="alert cannot-run">
      if @round.is_barred {
        "You sat on this round's panel during its second look"
      } else {
        "You have a tie to one of this round's proposals"
      }
      ", so you can read the round, but another curator has to run it."
    </p>
  }
  <RoundLinks id={id}/>
  children()
}

view RoundLinks(id: Text) {
  <nav class="round-links" aria-label="This round">
    <a href="/rounds/{id}" aria-current={current("proposals")}>"Proposals"</a>
    <a href="/rounds/{id}/panel" aria-current={current("panel")}>"Panel"</a>
    <a href="/rounds/{id}/decision" aria-current={current("decision")}>"Decision"</a>
    <a href="/rounds/{id}/history" aria-current={current("history")}>"History"</a>
  </nav>
}

fn current(area: Str) -> Literal? {
  if (router.segments().get(2) else "proposals") == area { "page" } else { none }
}

view RoundMenu(round: Overview) {
  live details = calls.deciding_on(round.details)
  var is_editing = false

  action delete() {
    skip if running

    question = "Delete “{round.details.title}”?"
    if await dialog.confirm(question, accept: "Delete", is_destructive: true) {
      await Server.rounds.delete(round.id, @details.seen)
      router.replace("/")
    }
  }

  <menus.Menu aria-label="Round settings">
    view label() { <Icon name={icons.settings_2}/> "Settings" }
    <menus.MenuItem on.click={@is_editing = true}>"Edit round"</menus.MenuItem>
    if round.proposals == 0 {
      <menus.MenuItem on.click={delete()}>"Delete round"</menus.MenuItem>
    }
  </menus.Menu>
  if @is_editing {
    <EditRoundDialog round={round} on.close={@is_editing = false}/>
  }
}
