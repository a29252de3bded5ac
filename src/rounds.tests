import test_tabs { css, open_tab }
import server/scenarios { anonymous, kill, start }
import ./account { join_by_form, joined, signed_in }
import ./helpers { started }
import ./main { play }

test "a curator starts a round, but not one with no grains" with scenarios, test_tabs {
  play(() => {
    tab = signed_in("admin").open_tab("/")
    expect tab.has_text(css("main"), "There are no rounds yet.")
    tab.click("New round")
    tab.type("Title", "Ryugu, chamber A")
    tab.type("Grains to lend", "0")
    tab.click("Start the round")
    expect tab.is_visible("There has to be at least one grain to lend.")
    tab.type("Grains to lend", "3")
    tab.click("Start the round")
    expect tab.texts(css("h1")) == ["Ryugu, chamber A"] and tab.has_text(css("main"), "3 grains")
  })
}

test "someone who has just joined sees no rounds, and can't start one" with scenarios, test_tabs {
  play(() => {
    starting = Server.rounds.start(Details { title: "Ryugu", grains: 1 })
    _ = signed_in("admin").send(starting)
    tab = open_tab("/")
    join_by_form(tab, "ann")
    expect tab.has_text(css("main"), "You aren't on a panel yet.")
    expect not tab.is_visible("New round") and not tab.is_visible("Ryugu")
    expect joined("mal").send(starting) fails e and e.message == "Only a curator can start a round."
    expect anonymous().send(Server.rounds.list()) fails e and e.kind is :signed_out
  })
}

test "a round is started once, even if it's sent again after a restart" with scenarios {
  play(() => {
    admin = signed_in("admin")
    same_call = admin.with_header("idempotency-key", "k1")
    starting = Server.rounds.start(Details { title: "Ryugu", grains: 1 })
    id = same_call.send(starting)
    kill()
    start([])
    expect same_call.send(starting) == id and admin.send(Server.rounds.list()).size == 1
  })
}

test "a curator edits a round, and deletes it" with scenarios, test_tabs {
  play(() => {
    admin = signed_in("admin")
    id = started(admin, 1)
    tab = admin.open_tab("/")
    tab.click("Ryugu")
    tab.click("Round settings")
    tab.click("Edit round")
    tab.type("Title", "Bennu")
    tab.click("Save")
    expect tab.texts(css("h1")) == ["Bennu"]

    tab.click("Round settings")
    tab.click("Delete round")
    tab.click("Delete")
    expect tab.address() == "/" and tab.has_text(css("main"), "There are no rounds yet.")
    tab.visit("/rounds/{id}")
    expect tab.is_visible("There's no such round, or you aren't on its panel.")
  })
}

test "an edit from a screen that's out of date doesn't undo another" with scenarios {
  play(() => {
    (admin, first) = (signed_in("admin"), Details { title: "Ryugu", grains: 1 })
    id = admin.send(Server.rounds.start(first))
    _ = admin.send(Server.rounds.update(id, Edit.of(first, Details { ..first, grains: 2 })))
    renaming = Server.rounds.update(id, Edit.of(first, Details { ..first, title: "Bennu" }))
    expect admin.send(renaming) fails e and e.code == "changed_elsewhere"
    expect admin.send(Server.rounds.one(id)).details.grains == 2
  })
}
