import test_tabs { css }
import server/scenarios { TestClient, anonymous, checkpoint }
import ./account { mailed_code, signed_in }
import ./main { play }
import ./people
import ./reset
import ./roles { Role }

// Returns someone whom the producer has invited, and their account's id.
pub fn invited(name: Str, role: Role = :actor) -> (TestClient, Text) {
  (producer, since) = (signed_in("producer"), checkpoint())
  producer.send(Server.people.invite(name, "{name}@example.com", role))
  anonymous().send(Server.reset.set_password(mailed_code(name, since), "a-password"))
  (signed_in(name), id_of(producer, name))
}

fn id_of(producer: TestClient, name: Str) -> Text {
  everyone = producer.send(Server.people.list())
  copy (everyone.first_where(it => it.email == "{name}@example.com") else panic("not listed")).id
}

test "a producer invites another, demotes them, and disables them" with scenarios, test_tabs {
  play(() => {
    (office, since) = (signed_in("producer").open_tab("/"), checkpoint())
    office.click("People")
    office.click("Invite someone")
    office.type("Their name", "ann")
    office.type("Their email", "ann@example.com")
    office.type("Their role", "producer")
    office.click("Invite")
    expect office.texts(css("td .badge")) == ["Invited"]
    anonymous().send(Server.reset.set_password(mailed_code("ann", since), "a-password"))

    ann = signed_in("ann")
    expect ann.send(Server.people.list()).size == 2
    office.click("Change ann@example.com")
    office.click("Make writer")
    expect ann.send(Server.people.list()) fails e and e.kind is :forbidden
    office.click("Change ann@example.com")
    office.click("Disable")
    expect office.texts(css("td .badge")) == ["Disabled"]
      and office.has_text(css("tbody"), "Writer")
    expect ann.send(Server.people.list()) fails e and e.kind is :signed_out
  })
}

test "a writer can't invite anyone, give a role or disable an account" with scenarios {
  play(() => {
    ((ann, _), (_, bo_id)) = (invited("ann", :writer), invited("bo"))
    inviting = Server.people.invite("cy", "cy@example.com", :actor)
    expect ann.send(inviting) fails e and e.kind is :forbidden
    expect ann.send(Server.people.set_role(bo_id, :writer)) fails e and e.kind is :forbidden
    expect ann.send(Server.people.set_disabled(bo_id, true)) fails e and e.kind is :forbidden
  })
}

test "a producer can disable another, even the first, but not themselves" with scenarios {
  play(() => {
    ((ann, ann_id), first) = (invited("ann", :producer), signed_in("producer"))
    ann.send(Server.people.set_disabled(id_of(ann, "producer"), true))
    expect first.send(Server.people.list()) fails e and e.kind is :signed_out
    expect ann.send(Server.people.set_disabled(ann_id, true)) fails e and e.kind is :forbidden
  })
}
