// Presses each button that deletes something, and has someone else make a change before the press
// arrives. Add any new button of that kind here.
import calls { Edit, Seen }
import test_tabs { BrowserTab, css }
import server/scenarios { TestClient }
import ./helpers { Cast, WithDi, content, first_score, narrowed_round, open_round, started }
import ./history
import ./main { play }
import ./people { invited }
import ./proposals
import ./rounds { Details }
import ./second_look
import ./state { Assessment }
import ./ties

type Press = remove_tie | unseat | withdraw | delete_round
type Change = replace_tie | give_score | edit_proposal | edit_round

// Whether the change is to something that the screen showed of what's being deleted.
table is_stopped(press: Press, change: Change) -> Bool {
  :remove_tie   | :replace_tie   => true
  :unseat       | :give_score    => true
  :withdraw     | :edit_proposal => true
  :delete_round | :edit_round    => true
  _             | _              => false
}

// The last click is the one that's sent, and it takes five seconds to arrive.
fn press_late(curator: TestClient, id: Str, press: Press) -> BrowserTab {
  tab = curator.open_tab(
    if press is :delete_round { "/rounds/{id}" } else { "/rounds/{id}/proposals/1" }
  )
  match press {
    :remove_tie => {}
    :unseat => {
      tab.click("Panel")
      tab.click(css(".list li:last-child button"))
    }
    :withdraw => tab.click("Withdraw proposal")
    :delete_round => {
      tab.click("Round settings")
      tab.click("Delete round")
    }
  }

  tab.set_network(:late_request(5s))
  match press {
    :remove_tie => tab.click(css(".list button"))
    :unseat => tab.click("Take off")
    :withdraw => tab.click("Withdraw")
    :delete_round => tab.click("Delete")
  }

  tab
}

fn make(change: Change, cast: Cast, other_curator: TestClient, pressed_id: Str) {
  (id, details) = (cast.id, Details { title: "Ryugu", grains: 1 })
  match change {
    :replace_tie => {
      other_curator.send(Server.ties.remove(id, 1, cast.bo_id, Seen.of("Same city")))
      other_curator.send(Server.ties.record(id, 1, cast.bo_id, "Married to its author"))
    }
    :give_score => _ = cast.bo.send(first_score(id, 2, 5))
    :edit_proposal => _ =
      other_curator.send(Server.proposals.update(id, 1, Edit.of(content("Salts"), content("Ice"))))
    :edit_round => _ = other_curator.send(
      Server.rounds.update(pressed_id, Edit.of(details, Details { ..details, grains: 2 }))
    )
  }
}

// Returns none once the round has been deleted.
fn acts_by_admin(viewer: TestClient, id: Str) -> Int? {
  events = viewer.send(Server.history.list(id)) catch error {
    if error.kind is :not_found { return none }
    fail error
  }

  events.count(event => event.sentence.starts_with("Admin "))
}

test "a press is stopped just if what it would delete has changed since it was shown"
    with scenarios, test_tabs {
  set_time_limit(5m)
  play(() => {
    (cast, (di, _)) = (open_round(1, 2), invited("di", :curator))
    cast.curator.send(Server.ties.record(cast.id, 1, cast.bo_id, "Same city"))
    (press, change) = (Press.all[each(0..Press.all.size)], Change.all[each(0..Change.all.size)])
    id = if press is :delete_round { started(cast.curator, 1) } else { copy cast.id }
    acts_before = acts_by_admin(di, id)

    tab = press_late(cast.curator, id, press)
    make(change, cast, di, id)
    test_tabs.wait(30s)
    expect (acts_by_admin(di, id) == acts_before) == is_stopped(press, change)
    expect tab.has_text(css("body"), "has changed") == is_stopped(press, change)
  })
}

// Only its author can change a second score, which they might from another device.
test "clearing a second score is stopped just if it has changed since it was shown"
    with scenarios, test_tabs {
  play(() => {
    WithDi { cast, di, .. } = narrowed_round()
    is_changed = each(false, true)
    reading = Server.second_look.dispute(cast.id, 1)
    change = Edit.of(di.send(reading)?.own_second, Assessment { score: 5 })
    tab = di.open_tab("/rounds/{cast.id}/proposals/1")
    tab.set_network(:late_request(5s))
    tab.click("Clear second score")
    if is_changed {
      _ = di.send(Server.second_look.give(cast.id, 1, Seen.of(3), change))
    }

    test_tabs.wait(30s)
    expect (di.send(reading)?.own_second is not none) == is_changed
    expect tab.has_text(css("body"), "has changed") == is_changed
  })
}
