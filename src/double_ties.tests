// A reviewer's declaration of a tie and a curator's record of it stand side by side.
import calls { Seen }
import tasks
import test_tabs { css }
import server/scenarios { kill, start }
import ./helpers { first_score, open_round }
import ./history
import ./main { play }
import ./proposals
import ./ties

test "a reviewer can't keep a curator from recording their tie" with scenarios, test_tabs {
  play(() => {
    cast = open_round(1, 1)
    (id, ann, admin) = (cast.id, cast.ann, cast.curator)
    ann.send(Server.ties.declare(id, 1, "Co-author"))
    admin.send(Server.ties.record(id, 1, cast.ann_id, "Same laboratory"))
    expect admin.send(Server.ties.record(id, 1, cast.ann_id, "Again")) fails e
      and e.message == "That tie is already on record."
    expect admin.send(Server.history.list(id))[..2].map(event => event.sentence) == [
      "Admin entered ann's tie to proposal 1 (Same laboratory).",
      "ann entered their own tie to proposal 1 (Co-author).",
    ]
    if each(false, true) {
      kill()
      start([])
    }

    desk = ann.open_tab("/rounds/{id}/proposals/1")
    expect desk.texts(css(".tie")) == ["ann: Co-author", "ann: Same laboratory"]
    expect desk.texts(css(".tie + small")) == ["Declared by them", "Recorded by a curator"]
    desk.click("Remove ann's tie")
    expect desk.texts(css(".tie")) == ["ann: Same laboratory"]
    expect not desk.is_visible("Remove ann's tie")
    expect ann.send(first_score(id, 1, 10)) fails e and e.message.contains("have a tie")

    admin.send(Server.ties.remove(id, 1, cast.ann_id, Seen.of("Same laboratory")))
    expect ann.send(first_score(id, 1, 10))?.score == 10
  })
}

test "nor can a curator keep a reviewer from declaring it" with scenarios, test_tabs {
  play(() => {
    cast = open_round(1, 1)
    (id, ann, admin) = (cast.id, cast.ann, cast.curator)
    admin.send(Server.ties.record(id, 1, cast.ann_id, "Same laboratory"))
    desk = ann.open_tab("/rounds/{id}/proposals/1")
    desk.click("Declare a tie")
    desk.type("Reason", "Co-author")
    desk.click("Save tie")
    expect not desk.is_visible("Declare a tie")
    expect ann.send(Server.ties.declare(id, 1, "Again")) fails e and e.kind is :invalid

    office = admin.open_tab("/rounds/{id}/proposals/1")
    office.click("Remove ann (ann@example.com)'s tie")
    expect office.texts(css(".tie")) == ["ann (ann@example.com): Co-author"]
    expect office.count(css(".list button")) == 0
    expect admin.send(Server.ties.remove(id, 1, cast.ann_id, Seen.of("Co-author"))) fails e
      and e.kind is :forbidden
    expect ann.send(first_score(id, 1, 10)) fails e and e.message.contains("have a tie")
  })
}

test "a record stands, however it races the removal of a declaration and a score" with scenarios {
  set_time_limit(2m)
  play(() => {
    cast = open_round(1, 1)
    (id, ann) = (cast.id, cast.ann)
    ann.send(Server.ties.declare(id, 1, "Co-author"))
    simulate(only: [], () => {
      replies = tasks.map_index(3, i => match i {
        0 => cast.curator.post_call(Server.ties.record(id, 1, cast.ann_id, "Same laboratory"))
        1 => ann.post_call(Server.ties.remove(id, 1, cast.ann_id, Seen.of("Co-author")))
        else => ann.post_call(first_score(id, 1, 10))
      })

      expect replies[0].status() == 200 and replies[1].status() == 200
      expect ann.send(Server.ties.list(id, 1)).map(tie => tie.reason) == ["Same laboratory"]
      expect ann.send(Server.proposals.one(id, 1)).own_assessment is none
    })
  })
}
