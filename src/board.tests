import server/scenarios { TestClient, wait }
import ../share/house
import ../share/standing { Status }
import ../share/walk { along }
import ./households { subscribe, unsubscribe }
import ./reports
import ./rounds { open_round }
import ./village { in_village }

pub fn seen_by(person: TestClient) -> Board {
  person.send(Server.board.current()) else panic("no round is open")
}

// The numbers on Mill Lane that have this status.
pub fn on_mill_lane(board: Board, status: Status) -> Text {
  street = board.streets.first_where(it => it.name == "Mill Lane") else panic("not listed")
  street.doors.filter(door => door.status == status).map(door => door.house.label()).join(" ")
}

test "overlapping reports count a door once, and withdrawing one leaves the other" with scenarios {
  in_village(v => {
    anns = v.ann.send(v.report(along(:odd, "3", "41", except: "17"), "3 5 17A 41"))
    _ = v.bo.send(v.report(along(:both, "2", "5"), "2 3 4 5"))
    expect on_mill_lane(seen_by(v.bo), :missed) == "1 17 20 43"
    expect seen_by(v.bo).count(:delivered) == 6  // Church Row's 3 and 5 aren't among them.
    expect seen_by(v.bo).streets[1].stretches.map(it => house.list(it)) == ["1 and 17", "43", "20"]

    v.ann.send(Server.reports.withdraw(v.round, anns))
    expect on_mill_lane(seen_by(v.bo), :delivered) == "2 3 4 5"
  })
}

test "someone who subscribes after a walk is still missed" with scenarios {
  in_village(v => {
    _ = v.ann.send(v.report(along(:both, "1", "41"), "1 2 3 4 5 17 17A 20 41"))
    subscribe(v.office, v.mill, "7")
    unsubscribe(v.office, v.mill, "3")
    expect on_mill_lane(seen_by(v.ann), :missed) == "7 43"
    expect seen_by(v.ann).count(:delivered) == 8
  })
}

test "a late round takes reports, a closed one keeps its figures, and the next starts afresh"
    with scenarios {
  in_village(v => {
    wait(240h)
    _ = v.ann.send(v.report(along(:odd, "1", "5"), "1 3 5"))
    v.office.send(Server.rounds.close(v.round))
    as_closed = v.office.send(Server.board.one(v.round))
    expect as_closed.count(:delivered) == 3 and as_closed.door_count() == 12
    expect v.ann.send(Server.board.current()) is none

    unsubscribe(v.office, v.mill, "3")
    subscribe(v.office, v.mill, "7")
    _ = open_round(v.office, "Summer", due: "2027-06-01")
    expect v.office.send(Server.board.one(v.round)) == as_closed
    expect on_mill_lane(seen_by(v.ann), :missed) == "1 2 4 5 7 17 17A 20 41 43"
  })
}
