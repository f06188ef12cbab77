import calls { ExportCall }
import test_tabs { css }
import server/scenarios { TestClient, wait }
import ../share/walk { along }
import ./board { on_mill_lane, seen_by }
import ./households { subscribe, unsubscribe }
import ./main { play }
import ./people { secretary }
import ./village { figures, in_hamlet, in_village }

// A scene starts on 2027-03-01.
fn issue_of(title: round.Title, due: Str) -> Issue {
  Issue { title, due: time.Date.parse(due) else panic("not a date") }
}

pub fn open_round(office: TestClient, title: round.Title, due: Str = "2027-03-08") -> Text {
  office.send(Server.rounds.open(issue_of(title, due)))
}

// From a secretary who was told that so many households have joined and left.
pub fn reopen_call(round_id: Str, joined: Int = 0, left: Int = 0) -> ExportCall<()> {
  Server.rounds.reopen(Seen.of(Reopening { round_id, joined, left }))
}

test "one round is open at a time, and only the latest can be reopened" with scenarios {
  play(() => {
    office = secretary()
    spring = open_round(office, "Spring")
    expect open_round(office, "Summer") fails e and e.message.starts_with("“Spring” is open")
    office.send(Server.rounds.close(spring))
    expect office.send(Server.rounds.close(spring)) fails e
      and e.message == "“Spring” has been closed."

    summer = open_round(office, "Summer")
    expect office.send(reopen_call(spring)) fails e and e.message.starts_with("“Summer” is open")
    office.send(Server.rounds.close(summer))
    expect office.send(reopen_call(spring)) fails e and e.message.starts_with("Only the latest")
    office.send(reopen_call(summer))
    expect open_round(office, "Autumn") fails e and e.message.starts_with("“Summer” is open")
  })
}

test "a round can't be given a date that has passed, but a late one can be renamed" with scenarios {
  play(() => {
    office = secretary()
    (on_time, too_early) = (issue_of("Spring", "2027-03-01"), issue_of("Spring", "2027-02-27"))
    expect office.send(Server.rounds.open(too_early)) fails e
      and e.message == "That date has already passed."
    id = office.send(Server.rounds.open(on_time))
    expect office.send(Server.rounds.change(id, Edit.of(on_time, too_early))) fails e
      and e.message == "That date has already passed."

    wait(72h)
    renamed = issue_of("Easter", "2027-03-01")
    expect office.send(Server.rounds.change(id, Edit.of(on_time, renamed))) == renamed
  })
}

test "the secretary edits a round, closes it, reopens it, and opens the next"
    with scenarios, test_tabs {
  in_village(v => {
    _ = v.ann.send(v.report(along(:odd, "1", "5"), "1 3 5"))
    v.bo.send(v.claiming("2 4"))
    tab = v.office.open_tab("/issues")
    expect figures(tab) == ["3 of 12", "2", "7"] and tab.is_visible("7 days left")
    tab.click("Edit")
    tab.type("Deliver by", "2027-03-01")
    tab.click("Save")
    expect tab.is_visible("Due today")

    tab.click("Close the round")
    expect tab.is_visible("That leaves 9 doors without a newsletter, and releases all claims.")
    tab.click("Close it")
    expect tab.texts(css("tbody td"))[2..] == ["3", "9"]
    tab.click("Reopen Spring")
    tab.click("Reopen it")
    expect figures(tab) == ["3 of 12", "0", "9"]

    tab.click("Close the round")
    tab.click("Close it")
    tab.type("Name of the issue", "Summer")
    tab.type("Deliver by", "2027-03-02")
    tab.click("Open its round")
    expect figures(tab) == ["0 of 12", "0", "12"]
    tab.close()
    wait(72h)
    expect v.office.open_tab("/issues").is_visible("2 days overdue")
  })
}

// ## Reopening

test "Reopen asks first, and says how many households have joined and left"
    with scenarios, test_tabs {
  in_hamlet(v => {
    _ = v.ann.send(v.report(along(:odd, "3", "41", except: "5 17"), "3 41"))
    v.office.send(Server.rounds.close(v.round))
    unsubscribe(v.office, v.mill, "41")
    for number in ["7", "9"] { subscribe(v.office, v.mill, number) }

    tab = v.office.open_tab("/issues")
    tab.click("Reopen Spring")
    expect tab.is_visible(
      "The round will follow today's addresses, and its figures with them. Since it closed, 2 households have joined and 1 has left."
    )
    tab.click("Cancel")
    expect v.ann.send(Server.board.current()) is none
    expect v.office.send(Server.rounds.closed()).map(it => (it.delivered, it.missed)) == [(2, 2)]

    tab.click("Reopen Spring")
    tab.click("Reopen it")
    expect on_mill_lane(seen_by(v.ann), :delivered) == "3"
    expect on_mill_lane(seen_by(v.ann), :missed) == "5 7 9 17"
  })
}

test "a round stays closed if the counts change while the secretary is being asked"
    with scenarios, test_tabs {
  in_hamlet(v => {
    v.office.send(Server.rounds.close(v.round))
    tab = v.office.open_tab("/issues")
    tab.click("Reopen Spring")
    unsubscribe(v.office, v.mill, "41")
    tab.click("Reopen it")
    expect tab.is_visible("The addresses have just changed. Press Reopen again to see how.")
    expect v.ann.send(Server.board.current()) is none

    tab.click("Reopen Spring")
    expect tab.screen().contains("0 households have joined and 1 has left.")
    tab.click("Reopen it")
    expect on_mill_lane(seen_by(v.ann), :missed) == "3 5 17"
  })
}

test "no one click on the Issues screen changes a round, open or closed" with scenarios, test_tabs {
  in_hamlet(v => {
    if each(true, false) { v.office.send(Server.rounds.close(v.round)) }
    unsubscribe(v.office, v.mill, "41")
    as_it_was = v.office.send(Server.board.one(v.round))
    tab = v.office.open_tab("/issues")
    for label in tab.texts(css("main button")) {
      tab.click(css("main button", text: label))
      expect v.office.send(Server.board.one(v.round)) == as_it_was
      tab.reload()
    }
  })
}

// Each of these doors loses its household if it has one, and otherwise gains one.
type Moves = List<Door> where it.size <= 10
type Door = Int where 3 <= it <= 6

test "Reopen counts every household that has joined or left, and Cancel changes nothing" (
  moves: Moves,
) with scenarios, test_tabs {
  in_hamlet(v => {
    v.office.send(Server.rounds.close(v.round))
    as_closed = v.office.send(Server.board.one(v.round))
    var stayers: List<Int> = [3, 5], newcomers = List<Int>()
    for door in moves {
      if stayers.has(door) or newcomers.has(door) {
        unsubscribe(v.office, v.mill, "{door}")
        stayers.retain(it => it != door)
        newcomers.retain(it => it != door)
      } else {
        subscribe(v.office, v.mill, "{door}")
        newcomers.push(door)
      }
    }

    tab = v.office.open_tab("/issues")
    tab.click("Reopen Spring")
    joined = newcomers.size.with_noun("household has", "households have")
    left = (2 - stayers.size).with_noun("has", "have")
    expect tab.screen().contains("Since it closed, {joined} joined and {left} left.")
    tab.click("Cancel")
    expect v.office.send(Server.board.one(v.round)) == as_closed
  })
}
