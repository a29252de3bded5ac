import calls { Seen }
import test_tabs { css }
import server/scenarios { TestClient, anonymous, checkpoint }
import ./account { mailed_code, signed_in }
import ./helpers { open_round }
import ./main { play }
import ./panel
import ./people
import ./reset
import ./roles { Role }
import ./ties

// Returns someone whom the admin has invited, and their account's id.
pub fn invited(name: Str, role: Role = :reviewer) -> (TestClient, Text) {
  (admin, since) = (signed_in("admin"), checkpoint())
  admin.send(Server.people.invite(name, "{name}@example.com", role))
  anonymous().send(Server.reset.set_password(mailed_code(name, since), "a-password"))
  (signed_in(name), id_of(admin, name))
}

pub fn id_of(staff: TestClient, name: Str) -> Text {
  everyone = staff.send(Server.people.list())
  copy (everyone.first_where(it => it.email == "{name}@example.com") else panic("not listed")).id
}

test "an admin invites someone as a curator, demotes them, and disables them"
    with scenarios, test_tabs {
  play(() => {
    (office, since) = (signed_in("admin").open_tab("/account"), checkpoint())
    office.click("People")
    office.type("Their name", "ann")
    office.type("Their email", "ann@example.com")
    office.type("Their role", "Curator")
    office.click("Invite")
    anonymous().send(Server.reset.set_password(mailed_code("ann", since), "a-password"))

    ann = signed_in("ann")
    expect ann.send(Server.people.list()).size == 2
    office.click("Change ann@example.com")
    office.click("Make reviewer")
    expect ann.send(Server.people.list()) fails e and e.kind is :forbidden
    office.click("Change ann@example.com")
    office.click("Disable")
    expect ann.send(Server.people.list()) fails e and e.kind is :signed_out
  })
}

test "a curator can't give a role, or change their equals or an admin" with scenarios {
  play(() => {
    ((ann, _), _) = (invited("ann", :curator), invited("bo", :curator))
    inviting = Server.people.invite("cy", "cy@example.com", :curator)
    expect ann.send(inviting) fails e and e.kind is :forbidden
    for person in ann.send(Server.people.list()) {
      expect ann.send(Server.people.set_disabled(person.id, true)) fails e and e.kind is :forbidden
    }
  })
}

test "an admin can disable another, even the first, but not themselves" with scenarios {
  play(() => {
    ((ann, ann_id), first) = (invited("ann", :admin), signed_in("admin"))
    ann.send(Server.people.set_disabled(id_of(ann, "admin"), true))
    expect first.send(Server.people.list()) fails e and e.kind is :signed_out
    expect ann.send(Server.people.set_disabled(ann_id, true)) fails e and e.kind is :forbidden
  })
}

test "an invitation is only withdrawn once its person has no seat and no tie"
    with scenarios, test_tabs {
  play(() => {
    cast = open_round(1, 1)
    (id, curator) = (cast.id, cast.curator)
    cast.ann.send(Server.ties.declare(id, 1, "Someone else's tie"))
    curator.send(Server.people.invite("cy", "cy@example.com", :reviewer))
    cy_id = id_of(curator, "cy")
    curator.send(Server.panel.seat(id, [cy_id]))
    curator.send(Server.ties.record(id, 1, cy_id, "Their own lab"))

    office = curator.open_tab("/people")
    office.click("Change cy@example.com")
    office.click("Withdraw invitation")
    expect office.has_text(css("body"), "They're on the panel of “Ryugu”.")

    curator.send(Server.panel.unseat(id, cy_id, Seen.of(0)))
    expect curator.send(Server.people.withdraw(cy_id)) fails e
      and e.message.contains("a tie to proposal 1 in “Ryugu”")

    curator.send(Server.ties.remove(id, 1, cy_id, Seen.of("Their own lab")))
    curator.send(Server.people.withdraw(cy_id))
    expect curator.send(Server.people.list()).map(person => person.name) == ["Admin", "ann", "bo"]
  })
}
