import server/scenarios { TestClient, wait }
import ./main { play }
import ./people { secretary }

// A scene starts on 2027-03-01.
fn issue_of(title: round.Title, due: Str) -> Issue {
  Issue { title, due: time.Date.parse(due) else panic("not a date") }
}

pub fn open_round(office: TestClient, title: round.Title, due: Str = "2027-03-08") -> Text {
  office.send(Server.rounds.open(issue_of(title, due)))
}

test "one round is open at a time, and only the latest can be reopened" with scenarios {
  play(() => {
    office = secretary()
    spring = open_round(office, "Spring")
    expect open_round(office, "Summer") fails e and e.message.starts_with("“Spring” is open")
    office.send(Server.rounds.close(spring))
    expect office.send(Server.rounds.close(spring)) fails e
      and e.message == "“Spring” has been closed."

    summer = open_round(office, "Summer")
    expect office.send(Server.rounds.reopen(spring)) fails e
      and e.message.starts_with("“Summer” is open")
    office.send(Server.rounds.close(summer))
    expect office.send(Server.rounds.reopen(spring)) fails e
      and e.message.starts_with("Only the latest")
    office.send(Server.rounds.reopen(summer))
    expect open_round(office, "Autumn") fails e and e.message.starts_with("“Summer” is open")
  })
}

test "a round can't be given a date that has passed, but a late one can be renamed" with scenarios {
  play(() => {
    office = secretary()
    (on_time, too_early) = (issue_of("Spring", "2027-03-01"), issue_of("Spring", "2027-02-27"))
    expect office.send(Server.rounds.open(too_early)) fails e
      and e.message == "That date has already passed."
    id = office.send(Server.rounds.open(on_time))
    expect office.send(Server.rounds.change(id, Edit.of(on_time, too_early))) fails e
      and e.message == "That date has already passed."

    wait(72h)
    renamed = issue_of("Easter", "2027-03-01")
    expect office.send(Server.rounds.change(id, Edit.of(on_time, renamed))) == renamed
  })
}
