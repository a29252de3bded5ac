import calls { Edit, Seen }
import test_tabs { css }
import server/scenarios
import ./helpers { content, open_round }
import ./main { play }
import ./people { id_of, invited }
import ./proposals
import ./rounds

test "a curator seats a reviewer, who sees the round until they're removed"
    with scenarios, test_tabs {
  play(() => {
    (cast, (cy, _)) = (open_round(1, 2), invited("cy"))
    (office, desk) = (cast.curator.open_tab("/rounds/{cast.id}/panel"), cy.open_tab("/"))
    expect not desk.is_visible("Ryugu")
    office.type("People to seat", "example")
    expect office.texts(css("[role=option]")) == ["cy (cy@example.com)"]
    office.click("cy (cy@example.com)")
    office.click("Seat on the panel")
    expect office.texts(css(".name"))
      == ["ann (ann@example.com)", "bo (bo@example.com)", "cy (cy@example.com)"]
    expect test_tabs.becomes_true(15s, () => desk.is_visible("Ryugu"))
    desk.visit("/rounds/{cast.id}/panel")
    expect desk.texts(css(".name")) == ["ann", "bo", "cy"]

    office.click("Remove cy (cy@example.com)")
    office.click("Take off")
    expect office.texts(css(".name")) == ["ann (ann@example.com)", "bo (bo@example.com)"]
    expect cy.send(Server.rounds.one(cast.id)) fails e and e.kind is :not_found
  })
}

test "nobody is seated twice, and nor is the curator or someone who has left" with scenarios {
  play(() => {
    (cast, (_, cy_id)) = (open_round(1, 1), invited("cy"))
    (id, curator) = (cast.id, cast.curator)
    curator.send(Server.panel.seat(id, [cast.ann_id, cast.ann_id]))
    curator.send(Server.people.set_disabled(cy_id, true))
    for people in [[cy_id], ["nobody"], [id_of(curator, "admin")]] {
      expect curator.send(Server.panel.seat(id, people)) fails e and e.kind is :invalid
    }

    expect curator.send(Server.panel.list(id)).map(reviewer => reviewer.name) == ["ann", "bo"]
  })
}

test "a reviewer can't run a round that they sit on, even if they're a curator" with scenarios {
  play(() => {
    cast = open_round(1, 1)
    (id, ann) = (cast.id, cast.ann)
    cast.curator.send(Server.people.set_role(cast.ann_id, each(:reviewer, :curator, :admin)))
    details = ann.send(Server.rounds.one(id)).details
    (salts, clays) = (content("Salts"), content("Clays"))
    replies = [
      ann.post_call(Server.rounds.update(id, Edit.of(details, details))),
      ann.post_call(Server.rounds.delete(id, Seen.of(details))),
      ann.post_call(Server.proposals.add(id, clays)),
      ann.post_call(Server.proposals.update(id, 1, Edit.of(salts, clays))),
      ann.post_call(Server.proposals.withdraw(id, 1, Seen.of(1))),
      ann.post_call(Server.panel.seat(id, [cast.bo_id])),
      ann.post_call(Server.panel.unseat(id, cast.ann_id, Seen.of(0))),
    ]

    expect replies.all(reply => reply.status() == 403 and reply.contains("only a curator can"))
  })
}
