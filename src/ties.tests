import calls { Seen }
import tasks
import test_tabs { css }
import server/scenarios
import ./helpers { first_score, open_round, score_all }
import ./main { play }
import ./panel
import ./people { id_of, invited }
import ./proposals

test "declaring a tie deletes the reviewer's score, and stops them from giving another"
    with scenarios, test_tabs {
  play(() => {
    cast = open_round(1, 2)
    score_all(cast.ann, cast.id, [9, 5])
    tab = cast.ann.open_tab("/rounds/{cast.id}/proposals/1")
    tab.click("Declare a tie")
    tab.type("Reason", "My old student")
    tab.click("Save tie")
    expect tab.texts(css(".tie")) == ["ann: My old student"] and not tab.is_visible("Save score")
    expect cast.ann.send(first_score(cast.id, 1, 9)) fails e and e.message.contains("have a tie")

    tab.click("Remove ann's tie")
    expect tab.is_visible("Save score") and not tab.is_checked("9")
    expect cast.ann.send(Server.proposals.list(cast.id)).map(row => row.own_score) == [none, 5]
  })
}

test "a curator records a tie, which the reviewer can't remove" with scenarios, test_tabs {
  play(() => {
    cast = open_round(1, 1)
    address = "/rounds/{cast.id}/proposals/1"
    office = cast.curator.open_tab(address)
    office.click("Record a tie")
    office.type("Reviewer", "bo (bo@example.com)")
    office.type("Reason", "Same institute")
    office.click("Save tie")

    desk = cast.bo.open_tab(address)
    expect desk.texts(css(".tie")) == ["bo: Same institute"]
    expect not desk.is_visible("Remove bo's tie") and not desk.is_visible("Save score")
    removing = Server.ties.remove(cast.id, 1, cast.bo_id, Seen.of("Same institute"))
    expect cast.bo.send(removing) fails e and e.kind is :forbidden

    // Declaring it doesn't make the record his to remove.
    cast.bo.send(Server.ties.declare(cast.id, 1, "Mine now"))
    cast.bo.send(Server.ties.remove(cast.id, 1, cast.bo_id, Seen.of("Mine now")))
    expect cast.bo.send(removing) fails e and e.kind is :forbidden

    // Nor can he once he has left the panel and become a curator.
    cast.curator.send(Server.panel.unseat(cast.id, cast.bo_id, Seen.of(0)))
    cast.curator.send(Server.people.set_role(cast.bo_id, :curator))
    expect cast.bo.send(removing) fails e and e.kind is :forbidden
    office.click("Remove bo (bo@example.com)'s tie")
    expect office.count(css(".tie")) == 0
  })
}

test "a curator who has a tie from their time on the panel can't record another's"
    with scenarios, test_tabs {
  play(() => {
    cast = open_round(1, 1)
    cast.ann.send(Server.ties.declare(cast.id, 1, "Co-author"))
    cast.curator.send(Server.panel.unseat(cast.id, cast.ann_id, Seen.of(0)))
    cast.curator.send(Server.people.set_role(cast.ann_id, :curator))
    expect not cast.ann.open_tab("/rounds/{cast.id}/proposals/1").is_visible("Record a tie")
    expect cast.ann.send(Server.ties.record(cast.id, 1, cast.bo_id, "Co-author")) fails e
      and e.kind is :forbidden
  })
}

test "nobody else can remove a declared tie, even by seating the reviewer afresh" with scenarios {
  play(() => {
    cast = open_round(1, 1)
    cast.ann.send(Server.ties.declare(cast.id, 1, "Co-author"))
    for other in [cast.bo, cast.curator] {
      expect other.send(Server.ties.remove(cast.id, 1, cast.ann_id, Seen.of("Co-author"))) fails e
        and e.kind is :forbidden
    }

    cast.curator.send(Server.panel.unseat(cast.id, cast.ann_id, Seen.of(0)))
    cast.curator.send(Server.panel.seat(cast.id, [cast.ann_id]))
    expect cast.ann.send(first_score(cast.id, 1, 9)) fails e and e.kind is :forbidden
  })
}

test "a tie outlasts an attempt to withdraw its reviewer's invitation" with scenarios {
  play(() => {
    cast = open_round(1, 1)
    (id, curator) = (cast.id, cast.curator)
    curator.send(Server.people.invite("cy", "cy@example.com", :reviewer))
    invitee_id = id_of(curator, "cy")
    curator.send(Server.panel.seat(id, [invitee_id]))
    curator.send(Server.ties.record(id, 1, invitee_id, "Their own lab"))
    if each(false, true) {
      curator.send(Server.panel.unseat(id, invitee_id, Seen.of(0)))
    }

    _ = curator.post_call(Server.people.withdraw(invitee_id))

    (cy, cy_id) = invited("cy")
    curator.send(Server.panel.seat(id, [cy_id]))
    expect cy.send(first_score(id, 1, 10)) fails e and e.message.contains("have a tie")
  })
}

test "a reviewer can't knock out another's score with a tie" with scenarios {
  play(() => {
    cast = open_round(1, 1)
    recording = Server.ties.record(cast.id, 1, cast.bo_id, "Too harsh")
    expect cast.ann.send(recording) fails e and e.kind is :forbidden
  })
}

test "if a score and a tie arrive together, only the tie stays" with scenarios {
  play(() => {
    simulate(only: [], () => {
      cast = open_round(1, 1)
      replies = tasks.map_index(2, i => match i {
        0 => cast.ann.post_call(first_score(cast.id, 1, 9))
        else => cast.curator.post_call(Server.ties.record(cast.id, 1, cast.ann_id, "Co-author"))
      })

      expect replies[1].status() == 200
      expect cast.ann.send(Server.proposals.one(cast.id, 1)).own_assessment is none
    })
  })
}

test "a late press of Remove doesn't take a tie that was recorded since" with scenarios, test_tabs {
  play(() => {
    (cast, (di, _)) = (open_round(1, 1), invited("di", :curator))
    address = "/rounds/{cast.id}/proposals/1"
    cast.curator.send(Server.ties.record(cast.id, 1, cast.bo_id, "Same city"))
    (first, second) = (cast.curator.open_tab(address), di.open_tab(address))
    first.set_network(:late_request(5s))
    for tab in [first, second] { tab.click(css(".list button")) }
    di.send(Server.ties.record(cast.id, 1, cast.bo_id, "Married to its author"))
    test_tabs.wait(30s)
    expect first.texts(css(".tie")) == ["bo (bo@example.com): Married to its author"]

    first.set_network(:ok)
    first.click(css(".list button"))
    expect first.count(css(".tie")) == 0
  })
}

test "a withdrawn proposal takes its ties with it, and leaves the others" with scenarios {
  play(() => {
    cast = open_round(1, 2)
    for number in 1..=2 {
      cast.ann.send(Server.ties.declare(cast.id, number, "Co-author"))
    }

    cast.curator.send(Server.proposals.withdraw(cast.id, 1, Seen.of(1)))
    expect cast.bo.send(Server.ties.list(cast.id, 2)).map(tie => tie.name) == ["ann"]
  })
}
