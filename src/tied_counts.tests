// What someone with a tie is told of how many scores each reviewer has given.
import calls { Seen }
import test_tabs { BrowserTab, css }
import server/scenarios { Reply, TestClient }
import server/two_worlds
import ./helpers {
  Cast, first_score, locking_call, open_round, opening_call, score_all, second_score,
}
import ./main { play }
import ./panel
import ./people { invited }
import ./ties

data WithTiedEd { cast: Cast, di: TestClient, ed: TestClient }

// Ann, Bo, Di and Ed are the panel, and each gives proposal 2 a 6. Ed has a tie to proposal 1.
fn round_with_tie() -> WithTiedEd {
  (cast, (di, di_id), (ed, ed_id)) = (open_round(1, 2), invited("di"), invited("ed"))
  cast.curator.send(Server.panel.seat(cast.id, [di_id, ed_id]))
  ed.send(Server.ties.declare(cast.id, 1, "My own lab"))
  for reviewer in [cast.ann, cast.bo, di, ed] { score_all(reviewer, cast.id, [none, 6]) }
  WithTiedEd { cast, di, ed }
}

// Proposal 1 gets two 9s and a 4, which becomes an 8 in the second look.
fn mark_down(cast: Cast, low: TestClient, high: TestClient) -> Reply {
  for reviewer in [high, cast.bo] { _ = reviewer.send(first_score(cast.id, 1, 9)) }
  _ = low.send(first_score(cast.id, 1, 4))
  cast.curator.send(opening_call(cast))
  low.post_call(second_score(low, cast.id, 1, 8))
}

// Each reviewer's first scores, and then their second.
fn counts_in(tab: BrowserTab) -> List<Text> {
  seconds = tab.texts(css(".list small")).map(line => line.replace("Second scores: ", ""))
  [tab.texts(css(".tally-count")).join(", "), seconds.join(", ")]
}

test "the Panel screen's counts leave out the viewer's tie, before the lock and after"
    with scenarios, test_tabs {
  play(() => {
    WithTiedEd { cast, di, ed } = round_with_tie()
    is_locked = each(false, true)
    expect mark_down(cast, low: di, high: cast.ann).status() == 200
    if is_locked { cast.curator.send(locking_call(cast)) }

    tied = ed.open_tab("/rounds/{cast.id}/panel")
    expect counts_in(tied) == ["1 of 1, 1 of 1, 1 of 1, 1 of 1", "0 of 0, 0 of 0, 0 of 0, 0 of 0"]
    expect tied.has_text(css(".left-out"), "You have a tie to proposal 1. The counts")
    office = cast.curator.open_tab("/rounds/{cast.id}/panel")
    expect counts_in(office) == ["2 of 2, 2 of 2, 2 of 2, 1 of 1", "0 of 1, 0 of 1, 1 of 1, 0 of 0"]
    expect office.count(css(".left-out")) == 0

    // The counts for the round and for each proposal are everyone's.
    tied.click("Proposals")
    expect tied.texts(css(".stats dd")) == ["1", "2", "4", "7 of 7", "1 of 3"]
    expect tied.texts(css(".tally-count")) == ["3 of 3", "1 of 3", "4 of 4"]
    if not is_locked { return }

    tied.click("Decision")
    expect tied.texts(css(".accepted .first-range")) == ["First range: 4 to 9"]
    expect tied.texts(css(".accepted .bar b")) == ["8", "9"]
    expect tied.texts(css(".accepted .result")) == ["Accepted"]
  })
}

test "someone with a tie can't tell who marked their proposal down, on the panel or off it"
    with scenarios {
  set_time_limit(5m)
  is_locked = each(false, true)
  two_worlds.run(play, worlds => {
    WithTiedEd { cast, di, ed } = round_with_tie()
    (cy, cy_id) = invited("cy", :curator)
    cast.curator.send(Server.panel.seat(cast.id, [cy_id]))
    cy.send(Server.ties.declare(cast.id, 1, "Co-author"))
    cast.curator.send(Server.panel.unseat(cast.id, cy_id, Seen.of(0)))
    _ = worlds.secretly_either(
      owner: di,
      outsiders: [ed, cy],
      () => mark_down(cast, low: di, high: cast.ann),
      () => mark_down(cast, low: cast.ann, high: di),
    )

    if is_locked { cast.curator.send(locking_call(cast)) }
  })
}
