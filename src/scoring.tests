import test_tabs
import server/scenarios
import ./account { joined }
import ./helpers { content, first_score, open_round, score_all }
import ./main { play }
import ./panel
import ./proposals

test "a reviewer scores a proposal, and changes their mind" with scenarios, test_tabs {
  play(() => {
    cast = open_round(1, 2)
    tab = cast.ann.open_tab("/rounds/{cast.id}/proposals/2")
    tab.click("Save score")
    expect tab.is_visible("Choose a score from 1 to 10.")
    tab.click("7")
    tab.type("Your note", "A sound method.")
    tab.click("Save score")

    tab.visit("/rounds/{cast.id}/proposals/2")
    expect tab.is_checked("7") and tab.value("Your note") == "A sound method."
    tab.click("4")
    tab.click("Save score")
    expect cast.ann.send(Server.proposals.list(cast.id)).map(row => row.own_score) == [none, 4]
    expect cast.bo.send(Server.proposals.list(cast.id)).all(row => row.own_score is none)
  })
}

test "neither the curator nor a stranger can score" with scenarios {
  play(() => {
    cast = open_round(1, 1)
    expect cast.curator.send(first_score(cast.id, 1, 9)) fails e and e.kind is :forbidden
    expect joined("mal").send(first_score(cast.id, 1, 9)) fails e and e.kind is :not_found
  })
}

test "a score off the scale is refused" with scenarios {
  play(() => {
    cast = open_round(1, 1)
    score = each(0, 10, 11)
    change = "\{\"was\":null,\"now\":\{\"score\":{score}}}"
    body = "\{\"round_id\":\"{cast.id}\",\"number\":1,\"revision\":1,\"change\":{change}}"
    expect (cast.ann.post("/_calls/scoring/give", body).status() == 200) == (score == 10)
  })
}

test "a screen that's out of date can't score an edited proposal, or overwrite a newer score"
    with scenarios {
  play(() => {
    cast = open_round(1, 2)
    edited = Edit.of(content("Salts"), content("Brines"))
    _ = cast.curator.send(Server.proposals.update(cast.id, 1, edited))
    expect cast.ann.send(first_score(cast.id, 1, 9)) fails e and e.code == "changed_elsewhere"

    _ = cast.ann.send(first_score(cast.id, 2, 9))
    expect cast.ann.send(first_score(cast.id, 2, 3)) fails e and e.code == "changed_elsewhere"
  })
}

test "a reviewer's scores go when they leave the panel, and the others' stay" with scenarios {
  play(() => {
    cast = open_round(1, 2)
    score_all(cast.ann, cast.id, [5, 6])
    score_all(cast.bo, cast.id, [7, 8])
    cast.curator.send(Server.panel.unseat(cast.id, cast.ann_id, Seen.of(2)))
    cast.curator.send(Server.panel.seat(cast.id, [cast.ann_id]))
    expect cast.ann.send(Server.proposals.list(cast.id)).map(row => row.own_score) == [none, none]
    expect cast.bo.send(Server.proposals.list(cast.id)).map(row => row.own_score) == [7, 8]
  })
}
