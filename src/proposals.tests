import test_tabs { css }
import server/scenarios
import ./account { joined, signed_in }
import ./helpers { content, first_score, locking_call, open_round, score_all, started }
import ./main { play }
import ./panel
import ./people
import ./rounds
import ./ties

test "a curator enters proposals, edits one and withdraws one" with scenarios, test_tabs {
  play(() => {
    admin = signed_in("admin")
    tab = admin.open_tab("/rounds/{started(admin, 1)}")
    expect tab.is_visible("No proposals have been entered yet.")
    tab.click("Enter proposals")
    for title in ["Amino acids", "Noble gases"] {
      tab.type("Title", title)
      tab.type("Laboratory", "Kyushu")
      tab.click("Add proposal")
    }

    tab.click("Close")
    expect tab.texts(css(".row-link")) == ["1. Amino acids", "2. Noble gases"]

    tab.click("2. Noble gases")
    tab.click("Edit proposal")
    tab.type("Summary", "We'd melt it.")
    tab.click("Save")
    expect tab.texts(css("article .prose")) == ["We'd melt it."]
    tab.click("Withdraw proposal")
    tab.click("Withdraw")
    expect tab.texts(css(".row-link")) == ["1. Amino acids"]
  })
}

test "a withdrawn proposal's number isn't used again" with scenarios {
  play(() => {
    admin = signed_in("admin")
    id = started(admin, 1)
    expect admin.send(Server.proposals.add(id, content("Salts"))) == 1
    admin.send(Server.proposals.withdraw(id, 1, Seen.of(1)))
    expect admin.send(Server.proposals.add(id, content("Clays"))) == 2
    expect admin.send(Server.proposals.one(id, 1)) fails e and e.message.contains("withdrawn")
  })
}

test "a proposal is entered once, whatever the network does" with scenarios, test_tabs {
  play(() => {
    admin = signed_in("admin")
    id = started(admin, 1)
    tab = admin.open_tab("/rounds/{id}")
    tab.click("Enter proposals")
    tab.type("Title", "Salts")
    tab.type("Laboratory", "Kyushu")
    tab.set_network(each(:lost_request(1), :lost_reply(1), :repeat(5s)))
    tab.click("Add proposal")
    test_tabs.wait(45s)
    expect admin.send(Server.proposals.list(id)).size == 1 and tab.value("Title") == ""
  })
}

test "a round that has proposals can't be deleted, and a stranger can't read them" with scenarios {
  play(() => {
    (admin, stranger) = (signed_in("admin"), joined("mal"))
    id = started(admin, 1)
    _ = admin.send(Server.proposals.add(id, content("Salts")))
    seen = Seen.of(admin.send(Server.rounds.one(id)).details)
    expect admin.send(Server.rounds.delete(id, seen)) fails e and e.message.contains("Withdraw")
    expect stranger.send(Server.proposals.list(id)) fails e and e.kind is :not_found
    expect stranger.send(Server.proposals.one(id, 1)) fails e and e.kind is :not_found
  })
}

test "a proposal's screen offers just what the server would allow, on the panel or off it"
    with scenarios, test_tabs {
  set_time_limit(2m)
  play(() => {
    cast = open_round(1, 1)
    (id, ann, curator) = (cast.id, cast.ann, cast.curator)
    curator.send(Server.people.set_role(cast.ann_id, :curator))
    score_all(cast.bo, id, [5])
    (has_tie, is_seated, is_locked) = (each(false, true), each(false, true), each(false, true))
    if has_tie { ann.send(Server.ties.declare(id, 1, "Co-author")) }
    if not is_seated {
      curator.send(Server.panel.unseat(id, cast.ann_id, Seen.of(0)))
    }

    if is_locked { curator.send(locking_call(cast)) }

    tab = ann.open_tab("/rounds/{id}/proposals/1")
    buttons = ["Save score", "Declare a tie", "Record a tie", "Edit proposal", "Withdraw proposal"]
    offered = buttons.map(label => tab.is_visible(label))
    replies = [
      ann.post_call(first_score(id, 1, 5)),
      ann.post_call(Server.ties.declare(id, 1, "Co-author")),
      ann.post_call(Server.ties.record(id, 1, cast.bo_id, "Co-author")),
      ann.post_call(Server.proposals.update(id, 1, Edit.of(content("Salts"), content("Ice")))),
      ann.post_call(Server.proposals.withdraw(id, 1, Seen.of(2))),
    ]

    expect offered == replies.map(reply => reply.status() == 200)
  })
}
