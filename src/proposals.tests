import test_tabs { css }
import server/scenarios
import ./account { joined, signed_in }
import ./main { play }
import ./rounds { started }

pub fn content(title: Title) -> Content { Content { title, laboratory: "{title} Lab" } }

test "a curator enters proposals, edits one and withdraws one" with scenarios, test_tabs {
  play(() => {
    admin = signed_in("admin")
    tab = admin.open_tab("/rounds/{started(admin, 1)}")
    expect tab.is_visible("No proposals have been entered yet.")
    tab.click("Enter proposals")
    for title in ["Amino acids", "Noble gases"] {
      tab.type("Title", title)
      tab.type("Laboratory", "Kyushu")
      tab.click("Add proposal")
    }

    tab.click("Close")
    expect tab.texts(css(".row-link")) == ["1. Amino acids", "2. Noble gases"]

    tab.click("2. Noble gases")
    tab.click("Edit proposal")
    tab.type("Summary", "We'd melt it.")
    tab.click("Save")
    expect tab.texts(css("article .prose")) == ["We'd melt it."]
    tab.click("Withdraw proposal")
    tab.click("Withdraw")
    expect tab.texts(css(".row-link")) == ["1. Amino acids"]
  })
}

test "a withdrawn proposal's number isn't used again" with scenarios {
  play(() => {
    admin = signed_in("admin")
    id = started(admin, 1)
    expect admin.send(Server.proposals.add(id, content("Salts"))) == 1
    admin.send(Server.proposals.withdraw(id, 1, Seen.of(1)))
    expect admin.send(Server.proposals.add(id, content("Clays"))) == 2
    expect admin.send(Server.proposals.one(id, 1)) fails e and e.message.contains("withdrawn")
  })
}

test "a proposal is entered once, whatever the network does" with scenarios, test_tabs {
  play(() => {
    admin = signed_in("admin")
    id = started(admin, 1)
    tab = admin.open_tab("/rounds/{id}")
    tab.click("Enter proposals")
    tab.type("Title", "Salts")
    tab.type("Laboratory", "Kyushu")
    tab.set_network(each(:lost_request(1), :lost_reply(1), :repeat(5s)))
    tab.click("Add proposal")
    test_tabs.wait(45s)
    expect admin.send(Server.proposals.list(id)).size == 1 and tab.value("Title") == ""
  })
}

test "a round that has proposals can't be deleted, and a stranger can't read them" with scenarios {
  play(() => {
    (admin, stranger) = (signed_in("admin"), joined("mal"))
    id = started(admin, 1)
    _ = admin.send(Server.proposals.add(id, content("Salts")))
    seen = Seen.of(admin.send(Server.rounds.one(id)).details)
    expect admin.send(Server.rounds.delete(id, seen)) fails e and e.message.contains("Withdraw")
    expect stranger.send(Server.proposals.list(id)) fails e and e.kind is :not_found
    expect stranger.send(Server.proposals.one(id, 1)) fails e and e.kind is :not_found
  })
}
