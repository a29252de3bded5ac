// Ties, and what they hide. who_runs.tests has a curator who has one, and deleting.tests has
// what one deletes in a second look.
import calls { Seen }
import tasks
import test_tabs { BrowserTab, css }
import server/scenarios { Reply, TestClient, kill, start }
import server/two_worlds
import ./helpers {
  Cast, first_score, locking_call, open_round, opening_call, score_all, second_score,
}
import ./history
import ./main { play }
import ./panel
import ./people { id_of, invited }
import ./proposals
import ./ties

// ## Entering and removing one

test "declaring a tie deletes the reviewer's score, and stops them from giving another"
    with scenarios, test_tabs {
  play(() => {
    cast = open_round(1, 2)
    score_all(cast.ann, cast.id, [9, 5])
    tab = cast.ann.open_tab("/rounds/{cast.id}/proposals/1")
    tab.click("Declare a tie")
    tab.type("Reason", "My old student")
    tab.click("Save tie")
    expect tab.texts(css(".tie")) == ["ann: My old student"] and not tab.is_visible("Save score")
    expect cast.ann.send(first_score(cast.id, 1, 9)) fails e and e.message.contains("have a tie")

    tab.click("Remove ann's tie")
    expect tab.is_visible("Save score") and not tab.is_checked("9")
    expect cast.ann.send(Server.proposals.list(cast.id)).map(row => row.own_score) == [none, 5]
  })
}

test "a curator records a tie, which the reviewer can't remove" with scenarios, test_tabs {
  play(() => {
    cast = open_round(1, 1)
    address = "/rounds/{cast.id}/proposals/1"
    office = cast.curator.open_tab(address)
    office.click("Record a tie")
    office.type("Reviewer", "bo (bo@example.com)")
    office.type("Reason", "Same institute")
    office.click("Save tie")

    desk = cast.bo.open_tab(address)
    expect desk.texts(css(".tie")) == ["bo: Same institute"]
    expect not desk.is_visible("Remove bo's tie") and not desk.is_visible("Save score")
    removing = Server.ties.remove(cast.id, 1, cast.bo_id, Seen.of("Same institute"))
    expect cast.bo.send(removing) fails e and e.kind is :forbidden

    // Declaring it doesn't make the record his to remove.
    cast.bo.send(Server.ties.declare(cast.id, 1, "Mine now"))
    cast.bo.send(Server.ties.remove(cast.id, 1, cast.bo_id, Seen.of("Mine now")))
    expect cast.bo.send(removing) fails e and e.kind is :forbidden

    // Nor can he once he has left the panel and become a curator.
    cast.curator.send(Server.panel.unseat(cast.id, cast.bo_id, Seen.of(0)))
    cast.curator.send(Server.people.set_role(cast.bo_id, :curator))
    expect cast.bo.send(removing) fails e and e.kind is :forbidden
    office.click("Remove bo (bo@example.com)'s tie")
    expect office.count(css(".tie")) == 0
  })
}

test "nobody else can remove a declared tie, even by seating the reviewer afresh" with scenarios {
  play(() => {
    cast = open_round(1, 1)
    cast.ann.send(Server.ties.declare(cast.id, 1, "Co-author"))
    for other in [cast.bo, cast.curator] {
      expect other.send(Server.ties.remove(cast.id, 1, cast.ann_id, Seen.of("Co-author"))) fails e
        and e.kind is :forbidden
    }

    cast.curator.send(Server.panel.unseat(cast.id, cast.ann_id, Seen.of(0)))
    cast.curator.send(Server.panel.seat(cast.id, [cast.ann_id]))
    expect cast.ann.send(first_score(cast.id, 1, 9)) fails e and e.kind is :forbidden
  })
}

test "a tie outlasts an attempt to withdraw its reviewer's invitation" with scenarios {
  play(() => {
    cast = open_round(1, 1)
    (id, curator) = (cast.id, cast.curator)
    curator.send(Server.people.invite("cy", "cy@example.com", :reviewer))
    invitee_id = id_of(curator, "cy")
    curator.send(Server.panel.seat(id, [invitee_id]))
    curator.send(Server.ties.record(id, 1, invitee_id, "Their own lab"))
    if each(false, true) {
      curator.send(Server.panel.unseat(id, invitee_id, Seen.of(0)))
    }

    _ = curator.post_call(Server.people.withdraw(invitee_id))

    (cy, cy_id) = invited("cy")
    curator.send(Server.panel.seat(id, [cy_id]))
    expect cy.send(first_score(id, 1, 10)) fails e and e.message.contains("have a tie")
  })
}

test "a reviewer can't knock out another's score with a tie" with scenarios {
  play(() => {
    cast = open_round(1, 1)
    recording = Server.ties.record(cast.id, 1, cast.bo_id, "Too harsh")
    expect cast.ann.send(recording) fails e and e.kind is :forbidden
  })
}

test "if a score and a tie arrive together, only the tie stays" with scenarios {
  play(() => {
    simulate(only: [], () => {
      cast = open_round(1, 1)
      replies = tasks.map_index(2, i => match i {
        0 => cast.ann.post_call(first_score(cast.id, 1, 9))
        else => cast.curator.post_call(Server.ties.record(cast.id, 1, cast.ann_id, "Co-author"))
      })

      expect replies[1].status() == 200
      expect cast.ann.send(Server.proposals.one(cast.id, 1)).own_first is none
    })
  })
}

test "a late press of Remove doesn't take a tie that was recorded since" with scenarios, test_tabs {
  play(() => {
    (cast, (di, _)) = (open_round(1, 1), invited("di", :curator))
    address = "/rounds/{cast.id}/proposals/1"
    cast.curator.send(Server.ties.record(cast.id, 1, cast.bo_id, "Same city"))
    (first, second) = (cast.curator.open_tab(address), di.open_tab(address))
    first.set_network(:late_request(5s))
    for tab in [first, second] { tab.click(css(".list button")) }
    di.send(Server.ties.record(cast.id, 1, cast.bo_id, "Married to its author"))
    test_tabs.wait(30s)
    expect first.texts(css(".tie")) == ["bo (bo@example.com): Married to its author"]

    first.set_network(:ok)
    first.click(css(".list button"))
    expect first.count(css(".tie")) == 0
  })
}

test "a withdrawn proposal takes its ties with it, and leaves the others" with scenarios {
  play(() => {
    cast = open_round(1, 2)
    for number in 1..=2 {
      cast.ann.send(Server.ties.declare(cast.id, number, "Co-author"))
    }

    cast.curator.send(Server.proposals.withdraw(cast.id, 1, Seen.of(1)))
    expect cast.bo.send(Server.ties.list(cast.id, 2)).map(tie => tie.name) == ["ann"]
  })
}

test "withdrawing a proposal warns that its ties go with it" with scenarios, test_tabs {
  play(() => {
    cast = open_round(1, 1)
    tab = cast.curator.open_tab("/rounds/{cast.id}/proposals/1")
    tab.click("Withdraw proposal")
    expect tab.has_text(css("dialog"), "If it's entered again, it starts with no ties.")
  })
}

// ## A declaration and a record, side by side

test "a reviewer can't keep a curator from recording their tie" with scenarios, test_tabs {
  play(() => {
    cast = open_round(1, 1)
    (id, ann, admin) = (cast.id, cast.ann, cast.curator)
    ann.send(Server.ties.declare(id, 1, "Co-author"))
    admin.send(Server.ties.record(id, 1, cast.ann_id, "Same laboratory"))
    expect admin.send(Server.ties.record(id, 1, cast.ann_id, "Again")) fails e
      and e.message == "That tie is already on record."
    expect admin.send(Server.history.list(id))[..2].map(event => event.sentence) == [
      "Admin entered ann's tie to proposal 1 (Same laboratory).",
      "ann entered their own tie to proposal 1 (Co-author).",
    ]
    if each(false, true) {
      kill()
      start([])
    }

    desk = ann.open_tab("/rounds/{id}/proposals/1")
    expect desk.texts(css(".tie")) == ["ann: Co-author", "ann: Same laboratory"]
    expect desk.texts(css(".tie + small")) == ["Declared by them", "Recorded by a curator"]
    desk.click("Remove ann's tie")
    expect desk.texts(css(".tie")) == ["ann: Same laboratory"]
    expect not desk.is_visible("Remove ann's tie")
    expect ann.send(first_score(id, 1, 10)) fails e and e.message.contains("have a tie")

    admin.send(Server.ties.remove(id, 1, cast.ann_id, Seen.of("Same laboratory")))
    expect ann.send(first_score(id, 1, 10))?.score == 10
  })
}

test "a curator can't keep a reviewer from declaring their tie" with scenarios, test_tabs {
  play(() => {
    cast = open_round(1, 1)
    (id, ann, admin) = (cast.id, cast.ann, cast.curator)
    admin.send(Server.ties.record(id, 1, cast.ann_id, "Same laboratory"))
    desk = ann.open_tab("/rounds/{id}/proposals/1")
    desk.click("Declare a tie")
    desk.type("Reason", "Co-author")
    desk.click("Save tie")
    expect not desk.is_visible("Declare a tie")
    expect ann.send(Server.ties.declare(id, 1, "Again")) fails e and e.kind is :invalid

    office = admin.open_tab("/rounds/{id}/proposals/1")
    office.click("Remove ann (ann@example.com)'s tie")
    expect office.texts(css(".tie")) == ["ann (ann@example.com): Co-author"]
    expect office.count(css(".list button")) == 0
    expect admin.send(Server.ties.remove(id, 1, cast.ann_id, Seen.of("Co-author"))) fails e
      and e.kind is :forbidden
    expect ann.send(first_score(id, 1, 10)) fails e and e.message.contains("have a tie")
  })
}

test "removing a declaration twice leaves the record, even if it has the same reason"
    with scenarios {
  play(() => {
    cast = open_round(1, 1)
    (id, ann) = (cast.id, cast.ann)
    ann.send(Server.ties.declare(id, 1, "Co-author"))
    cast.curator.send(Server.ties.record(id, 1, cast.ann_id, "Co-author"))
    (removing, listing) =
      (Server.ties.remove(id, 1, cast.ann_id, Seen.of("Co-author")), Server.ties.list(id, 1))
    ann.send(removing)
    expect ann.send(listing).map(tie => tie.entered_by) == [:curator]
    expect ann.send(removing) fails e and e.kind is :forbidden
    expect ann.send(listing).map(tie => tie.entered_by) == [:curator]
  })
}

test "a tie's record stands, however it races the removal of a declaration and a score"
    with scenarios {
  set_time_limit(2m)
  play(() => {
    cast = open_round(1, 1)
    (id, ann) = (cast.id, cast.ann)
    ann.send(Server.ties.declare(id, 1, "Co-author"))
    simulate(only: [], () => {
      replies = tasks.map_index(3, i => match i {
        0 => cast.curator.post_call(Server.ties.record(id, 1, cast.ann_id, "Same laboratory"))
        1 => ann.post_call(Server.ties.remove(id, 1, cast.ann_id, Seen.of("Co-author")))
        else => ann.post_call(first_score(id, 1, 10))
      })

      expect replies[0].status() == 200 and replies[1].status() == 200
      expect ann.send(Server.ties.list(id, 1)).map(tie => tie.reason) == ["Same laboratory"]
      expect ann.send(Server.proposals.one(id, 1)).own_first is none
    })
  })
}

// ## What a tie hides of each reviewer's counts

data WithTiedEd { cast: Cast, di: TestClient, ed: TestClient }

// Ann, Bo, Di and Ed are the panel, and each gives proposal 2 a 6. Ed has a tie to proposal 1.
fn round_with_tie() -> WithTiedEd {
  (cast, (di, di_id), (ed, ed_id)) = (open_round(1, 2), invited("di"), invited("ed"))
  cast.curator.send(Server.panel.seat(cast.id, [di_id, ed_id]))
  ed.send(Server.ties.declare(cast.id, 1, "My own lab"))
  for reviewer in [cast.ann, cast.bo, di, ed] { score_all(reviewer, cast.id, [none, 6]) }
  WithTiedEd { cast, di, ed }
}

// Proposal 1 gets two 9s and a 4, which becomes an 8 in the second look.
fn mark_down(cast: Cast, low: TestClient, high: TestClient) -> Reply {
  for reviewer in [high, cast.bo] { _ = reviewer.send(first_score(cast.id, 1, 9)) }
  _ = low.send(first_score(cast.id, 1, 4))
  cast.curator.send(opening_call(cast))
  low.post_call(second_score(low, cast.id, 1, 8))
}

// Each reviewer's first scores, and then their second.
fn counts_in(tab: BrowserTab) -> List<Text> {
  seconds = tab.texts(css(".list small")).map(line => line.replace("Second scores: ", ""))
  [tab.texts(css(".tally-count")).join(", "), seconds.join(", ")]
}

test "the Panel screen's counts leave out the viewer's tie, before the lock and after"
    with scenarios, test_tabs {
  play(() => {
    WithTiedEd { cast, di, ed } = round_with_tie()
    is_locked = each(false, true)
    expect mark_down(cast, low: di, high: cast.ann).status() == 200
    if is_locked { cast.curator.send(locking_call(cast)) }

    tied = ed.open_tab("/rounds/{cast.id}/panel")
    expect counts_in(tied) == ["1 of 1, 1 of 1, 1 of 1, 1 of 1", "0 of 0, 0 of 0, 0 of 0, 0 of 0"]
    expect tied.has_text(css(".left-out"), "You have a tie to proposal 1. The counts")
    office = cast.curator.open_tab("/rounds/{cast.id}/panel")
    expect counts_in(office) == ["2 of 2, 2 of 2, 2 of 2, 1 of 1", "0 of 1, 0 of 1, 1 of 1, 0 of 0"]
    expect office.count(css(".left-out")) == 0

    // The counts for the round and for each proposal are everyone's.
    tied.click("Proposals")
    expect tied.texts(css(".stats dd")) == ["1", "2", "4", "7 of 7", "1 of 3"]
    expect tied.texts(css(".tally-count")) == ["3 of 3", "1 of 3", "4 of 4"]
    if not is_locked { return }

    tied.click("Decision")
    expect tied.texts(css(".accepted .first-range")) == ["First range: 4 to 9"]
    expect tied.texts(css(".accepted .bar b")) == ["8", "9"]
    expect tied.texts(css(".accepted .result")) == ["Accepted"]
  })
}

test "the Panel screen names each of the viewer's ties once, and leaves them all out"
    with scenarios, test_tabs {
  play(() => {
    (cast, (ed, ed_id)) = (open_round(1, 3), invited("ed"))
    (id, admin) = (cast.id, cast.curator)
    admin.send(Server.panel.seat(id, [ed_id]))
    score_all(cast.ann, id, [9, 6, 2])
    for number in [1, 3] { ed.send(Server.ties.declare(id, number, "My own lab")) }
    admin.send(Server.ties.record(id, 1, ed_id, "Their own lab"))
    score_all(ed, id, [none, 8])
    admin.send(locking_call(cast))

    // Ann's is the first row. It has her count, and then her mean, lowest on and highest on.
    anns_row = css("li:first-child .tally-count, li:first-child .figures dd")
    tied = ed.open_tab("/rounds/{id}/panel")
    expect tied.has_text(css(".left-out"), "You have a tie to proposals 1, 3.")
    expect tied.texts(anns_row) == ["1 of 1", "6.0", "1", "0"]
    expect admin.open_tab("/rounds/{id}/panel").texts(anns_row) == ["3 of 3", "5.7", "1", "0"]
  })
}

test "someone with a tie can't tell who marked their proposal down, on the panel or off it"
    with scenarios {
  set_time_limit(5m)
  is_locked = each(false, true)
  two_worlds.run(play, worlds => {
    WithTiedEd { cast, di, ed } = round_with_tie()
    (cy, cy_id) = invited("cy", :curator)
    cast.curator.send(Server.panel.seat(cast.id, [cy_id]))
    cy.send(Server.ties.declare(cast.id, 1, "Co-author"))
    cast.curator.send(Server.panel.unseat(cast.id, cy_id, Seen.of(0)))
    _ = worlds.secretly_either(
      owner: di,
      outsiders: [ed, cy],
      () => mark_down(cast, low: di, high: cast.ann),
      () => mark_down(cast, low: cast.ann, high: di),
    )

    if is_locked { cast.curator.send(locking_call(cast)) }
  })
}
