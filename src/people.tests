import calls { Edit, ExportCall }
import test_tabs { open_tab }
import server/scenarios { TestClient, anonymous, checkpoint, start, wait }
import ./account { mailed_code, signed_in }
import ./main { play }
import ./people
import ./reset
import ./roles { Role }
import ./village { in_hamlet }

// The settings in `play` add this account.
pub fn secretary() -> TestClient { signed_in("secretary") }

pub fn volunteer(name: Str) -> TestClient { invited(name).0 }

// Returns someone whom the secretary has invited, and their account's id.
pub fn invited(name: Str, role: Role = :volunteer) -> (TestClient, Text) {
  (office, since) = (secretary(), checkpoint())
  office.send(Server.people.invite(name, "{name.lower_ascii()}@example.com", role))
  anonymous().send(Server.reset.set_password(mailed_code(name, since), "a-password"))
  (signed_in(name.lower_ascii()), id_of(office, name))
}

pub fn id_of(office: TestClient, name: Str) -> Text {
  everyone = office.send(Server.people.list())
  copy (everyone.first_where(it => it.name == name) else panic("not listed")).id
}

test "the secretary invites another, demotes them, and disables them" with scenarios, test_tabs {
  play(() => {
    (tab, since) = (secretary().open_tab("/people"), checkpoint())
    tab.type("Their name", "Ann")
    tab.type("Their email", "ann@example.com")
    tab.type("Their role", "Secretary")
    tab.click("Invite")
    anonymous().send(Server.reset.set_password(mailed_code("ann", since), "a-password"))

    ann = signed_in("ann")
    expect ann.send(Server.people.list()).size == 2
    tab.click("Change Ann")
    tab.click("Make volunteer")
    expect ann.send(Server.people.list()) fails e and e.kind is :forbidden
    tab.click("Change Ann")
    tab.click("Disable account")
    expect ann.send(Server.people.list()) fails e and e.kind is :signed_out
  })
}

test "a volunteer can't invite anyone, promote themselves or disable the secretary" with scenarios {
  play(() => {
    (ann, ann_id) = invited("Ann")
    inviting = Server.people.invite("Cy", "cy@example.com", :volunteer)
    expect ann.send(inviting) fails e and e.kind is :forbidden
    expect ann.send(Server.people.set_role(ann_id, :secretary)) fails e and e.kind is :forbidden
    disabling = Server.people.set_disabled(id_of(secretary(), "The secretary"), true)
    expect ann.send(disabling) fails e and e.kind is :forbidden
  })
}

test "a secretary can disable another, even the first, but not themselves" with scenarios {
  play(() => {
    ((ann, ann_id), first) = (invited("Ann", :secretary), secretary())
    ann.send(Server.people.set_disabled(id_of(ann, "The secretary"), true))
    expect first.send(Server.people.list()) fails e and e.kind is :signed_out
    expect ann.send(Server.people.set_disabled(ann_id, true)) fails e and e.kind is :forbidden
  })
}

// ## Names

pub fn renaming(from: UserName, to: UserName) -> ExportCall<UserName> {
  Server.account.rename(Edit.of(from, to))
}

pub fn names_listed(office: TestClient) -> List<Text> {
  office.send(Server.people.list()).map(it => it.name)
}

const name_is_taken = "Someone else has that name. Add a surname or an initial."

test "a volunteer can respell their own name, but can't take another's" with scenarios, test_tabs {
  in_hamlet(v => {
    for name in ["Ann", " aNN ", "the  secretary", "A\u{200b}nn"] {
      expect v.bo.send(renaming("Bo", name)) fails e and e.message == name_is_taken
    }

    tab = v.bo.open_tab("/account")
    tab.type("Your name", "Ann")
    tab.click("Change name")
    expect tab.is_visible(name_is_taken)

    expect v.bo.send(renaming("Bo", "BO")) == "BO" and v.bo.send(renaming("BO", "Ann B")) == "Ann B"
    expect names_listed(v.office) == ["The secretary", "Ann", "Ann B"]
  })
}

test "nobody is invited under another's name, even a disabled one's" with scenarios, test_tabs {
  in_hamlet(v => {
    v.office.send(Server.people.set_disabled(id_of(v.office, "Ann"), each(false, true)))
    (tab, since) = (v.office.open_tab("/people"), checkpoint())
    tab.type("Their name", "ann")
    tab.type("Their email", "other@example.com")
    tab.click("Invite")
    expect tab.is_visible(name_is_taken)

    wait(1m)
    expect since.outgoing_calls("MAIL").is_empty()
    expect names_listed(v.office) == ["The secretary", "Ann", "Bo"]
  })
}

test "an invitation can be sent again, and holds its name until it's withdrawn" with scenarios {
  in_hamlet(v => {
    for address in ["cy@example.com", "Cy@example.com"] {
      since = checkpoint()
      v.office.send(Server.people.invite("Cy", address, :volunteer))
      _ = mailed_code("cy", since)
    }

    expect v.office.send(Server.people.invite("Ann", "cy@example.com", :volunteer)) fails e
      and e.message == name_is_taken
    expect v.bo.send(renaming("Bo", "Cy")) fails e and e.message == name_is_taken
    v.office.send(Server.people.withdraw(id_of(v.office, "Cy")))
    expect v.bo.send(renaming("Bo", "Cy")) == "Cy"
  })
}

test "a secretary that ADMIN_EMAIL adds gets the first free name" with scenarios {
  in_hamlet(v => {
    _ = v.bo.send(renaming("Bo", "the secretary  3"))
    for name in ["second", "third"] { start(["ADMIN_EMAIL={name}@example.com"]) }
    expect signed_in("second").send(Server.account.me()).name == "The secretary 2"
    expect signed_in("third").send(Server.account.me()).name == "The secretary 4"
  })
}
