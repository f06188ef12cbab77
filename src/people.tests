import test_tabs { open_tab }
import server/scenarios { TestClient, anonymous, checkpoint }
import ./account { mailed_code, signed_in }
import ./main { play }
import ./people
import ./reset
import ./roles { Role }

// The settings in `play` add this account.
pub fn secretary() -> TestClient { signed_in("secretary") }

pub fn volunteer(name: Str) -> TestClient { invited(name).0 }

// Returns someone whom the secretary has invited, and their account's id.
pub fn invited(name: Str, role: Role = :volunteer) -> (TestClient, Text) {
  (office, since) = (secretary(), checkpoint())
  office.send(Server.people.invite(name, "{name.lower_ascii()}@example.com", role))
  anonymous().send(Server.reset.set_password(mailed_code(name, since), "a-password"))
  (signed_in(name.lower_ascii()), id_of(office, name))
}

pub fn id_of(office: TestClient, name: Str) -> Text {
  everyone = office.send(Server.people.list())
  copy (everyone.first_where(it => it.name == name) else panic("not listed")).id
}

test "the secretary invites another, demotes them, and disables them" with scenarios, test_tabs {
  play(() => {
    (tab, since) = (secretary().open_tab("/people"), checkpoint())
    tab.type("Their name", "Ann")
    tab.type("Their email", "ann@example.com")
    tab.type("Their role", "Secretary")
    tab.click("Invite")
    anonymous().send(Server.reset.set_password(mailed_code("ann", since), "a-password"))

    ann = signed_in("ann")
    expect ann.send(Server.people.list()).size == 2
    tab.click("Change Ann")
    tab.click("Make volunteer")
    expect ann.send(Server.people.list()) fails e and e.kind is :forbidden
    tab.click("Change Ann")
    tab.click("Disable account")
    expect ann.send(Server.people.list()) fails e and e.kind is :signed_out
  })
}

test "a volunteer can't invite anyone, promote themselves or disable the secretary" with scenarios {
  play(() => {
    (ann, ann_id) = invited("Ann")
    inviting = Server.people.invite("Cy", "cy@example.com", :volunteer)
    expect ann.send(inviting) fails e and e.kind is :forbidden
    expect ann.send(Server.people.set_role(ann_id, :secretary)) fails e and e.kind is :forbidden
    disabling = Server.people.set_disabled(id_of(secretary(), "The secretary"), true)
    expect ann.send(disabling) fails e and e.kind is :forbidden
  })
}

test "a secretary can disable another, even the first, but not themselves" with scenarios {
  play(() => {
    ((ann, ann_id), first) = (invited("Ann", :secretary), secretary())
    ann.send(Server.people.set_disabled(id_of(ann, "The secretary"), true))
    expect first.send(Server.people.list()) fails e and e.kind is :signed_out
    expect ann.send(Server.people.set_disabled(ann_id, true)) fails e and e.kind is :forbidden
  })
}
