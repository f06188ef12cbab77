import calls { Edit }
import test_tabs { BrowserTab, css }
import server/scenarios { TestClient, move_clock, wait }
import ../share/home { Home }
import ../share/house
import ../share/house { House }
import ../share/standing { Shown, Status }
import ../share/walk { along }
import ./claims
import ./households { add_street, subscribe, unsubscribe }
import ./importing
import ./reports
import ./rounds { open_round, reopen_call }
import ./village { figures, in_lane_with_names, in_long_lane, in_village }

pub fn seen_by(person: TestClient) -> Board {
  person.send(Server.board.current()) else panic("no round is open")
}

// What a screen that's loaded now would send with a report of these doors.
pub fn shown_now(office: TestClient, round_id: Str, street_id: Str, houses: [House]) -> Shown {
  street = office.send(Server.board.one(round_id)).streets.first_where(it => it.id == street_id)
  Shown { houses: houses.list(), last_serial: street?.last_serial else 0 }
}

fn listed(homes: [Home]) -> Text { house.list(homes.map(it => it.house)) }

// The numbers on Mill Lane that have this status.
pub fn on_mill_lane(board: Board, status: Status) -> Text {
  street = board.streets.first_where(it => it.name == "Mill Lane") else panic("not listed")
  street.doors.filter(door => door.status == status).map(door => door.house.label()).join(" ")
}

test "overlapping reports count a door once, and withdrawing one leaves the other" with scenarios {
  in_village(v => {
    anns = v.ann.send(v.report(along(:odd, "3", "41", except: "17"), "3 5 17A 41"))
    _ = v.bo.send(v.report(along(:both, "2", "5"), "2 3 4 5"))
    expect on_mill_lane(seen_by(v.bo), :missed) == "1 17 20 43"
    expect seen_by(v.bo).count(:delivered) == 6  // Church Row's 3 and 5 aren't among them.
    expect seen_by(v.bo).streets[1].stretches.map(listed) == ["1 and 17", "43", "20"]

    v.ann.send(Server.reports.withdraw(v.round, anns))
    expect on_mill_lane(seen_by(v.bo), :delivered) == "2 3 4 5"
  })
}

test "someone who subscribes after a walk is still missed" with scenarios {
  in_village(v => {
    _ = v.ann.send(v.report(along(:both, "1", "41"), "1 2 3 4 5 17 17A 20 41"))
    subscribe(v.office, v.mill, "7")
    unsubscribe(v.office, v.mill, "3")
    expect on_mill_lane(seen_by(v.ann), :missed) == "7 43"
    expect seen_by(v.ann).count(:delivered) == 8
  })
}

test "a new household at a door that was reported is missed, until it's reported itself"
    with scenarios {
  in_village(v => {
    _ = v.ann.send(v.report(along(:odd, "1", "5"), "1 3 5"))
    unsubscribe(v.office, v.mill, "3")
    move_clock(each(0s, -1h))  // Which came first mustn't be judged by the clock.
    if each(true, false) {
      subscribe(v.office, v.mill, "3")
    } else {
      _ = v.office.send(Server.importing.add_list("3 Mill Lane, Mr Birch"))
    }

    expect on_mill_lane(seen_by(v.bo), :delivered) == "1 5"
    expect listed(seen_by(v.bo).streets[1].stretches[0]) == "3, 17, 17A, 41 and 43"
    v.bo.send(v.claiming("3"))
    expect v.bo.send(Server.claims.list()).map(it => house.list(it.houses)) == ["3"]
    _ = v.bo.send(v.report(along(:odd, "3", "3"), "3"))
    expect seen_by(v.bo).streets[1].doors[2].people == ["Bo"]
  })
}

test "a household keeps its delivery when its name or its note is edited" with scenarios {
  in_village(v => {
    _ = v.ann.send(v.report(along(:odd, "1", "1"), "1"))
    first = copy v.office.send(Server.households.list())[0]
    corrected = households.Details { name: "Mrs Ashe", note: "Porch" }
    _ = v.office.send(Server.households.change(first.address, Edit.of(first.details, corrected)))
    expect on_mill_lane(seen_by(v.bo), :delivered) == "1"
  })
}

test "a closed round keeps the households that it ended with, and a reopened one has today's"
    with scenarios {
  in_village(v => {
    _ = v.ann.send(v.report(along(:odd, "1", "5"), "1 3 5"))
    unsubscribe(v.office, v.mill, "3")
    subscribe(v.office, v.mill, "3")
    v.office.send(Server.rounds.close(v.round))
    unsubscribe(v.office, v.mill, "5")
    subscribe(v.office, v.mill, "5")
    expect on_mill_lane(v.office.send(Server.board.one(v.round)), :delivered) == "1 5"

    v.office.send(reopen_call(v.round, joined: 1, left: 1))
    expect on_mill_lane(seen_by(v.bo), :delivered) == "1"
  })
}

test "a late round takes reports, a closed one keeps its figures, and the next starts afresh"
    with scenarios {
  in_village(v => {
    wait(240h)
    _ = v.ann.send(v.report(along(:odd, "1", "5"), "1 3 5"))
    v.office.send(Server.rounds.close(v.round))
    as_closed = v.office.send(Server.board.one(v.round))
    expect as_closed.count(:delivered) == 3 and as_closed.door_count() == 12
    expect v.ann.send(Server.board.current()) is none

    unsubscribe(v.office, v.mill, "3")
    subscribe(v.office, v.mill, "7")
    summer = open_round(v.office, "Summer", due: "2027-06-01")
    expect on_mill_lane(seen_by(v.ann), :missed) == "1 2 4 5 7 17 17A 20 41 43"
    v.ann.send(Server.claims.add(summer, v.mill, house.several("2 4")))
    expect v.office.send(Server.board.one(v.round)) == as_closed
  })
}

test "a street is drawn with each door on its side, as it stands" with scenarios, test_tabs {
  in_village(v => {
    subscribe(v.office, v.mill, "22", note: "Side gate")
    v.bo.send(v.claiming("2 4 20"))
    _ = v.ann.send(v.report(along(:odd, "3", "41", except: "17"), "3 5 17A 41"))
    for _ in 0..2 { _ = v.bo.send(v.report(along(:both, "2", "3"), "2 3")) }

    tab = v.ann.open_tab("/streets")
    expect figures(tab) == ["5 of 13", "2", "6"]
    for (part, share) in [("delivered", 5), ("claimed", 2), ("missed", 6)] {
      expect tab.attribute(css(".bar .{part}"), "style")?.contains("flex-grow: {share}") == true
    }

    expect tab.texts(css(".street hgroup p")) == ["0 of 2 delivered", "5 of 11 delivered"]
    expect tab.texts(css(".door.delivered")) == ["2", "3", "5", "17A", "41"]
    expect tab.texts(css(".below .door")) == ["2", "4", "20", "22"]
    expect tab.texts(css(".left"))
      == ["Not delivered: 3 and 5", "Not delivered: 1, 4, 17, 20, 22 and 43"]
    expect tab.texts(css(".notes li")) == ["22 Side gate"]
    expect tab.attribute(css(".door.delivered", text: "3"), "aria-label")
      == "3: delivered by Ann and Bo"
    expect tab.attribute(css(".door.claimed", text: "20"), "aria-label") == "20: claimed by Bo"
  })
}

test "doors face each other in a drawing only if their numbers are close"
    with scenarios, test_tabs {
  in_long_lane(v => {
    for number in ["8", "12", "17", "20"] { subscribe(v.office, v.church, number) }
    tab = v.ann.open_tab("/streets")
    expect tab.texts(css("[aria-label='Church Row'] .plot > .above")) == ["3", "5", "", "17"]
    expect tab.texts(css("[aria-label='Church Row'] .plot > .below")) == ["", "8", "12", "20"]
  })
}

test "an open round has its own page under Issues too" with scenarios, test_tabs {
  in_long_lane(v => {
    _ = add_street(v.office, "Back Lane", "")
    tab = v.office.open_tab("/issues/{v.round}")
    expect tab.is_visible("Still open.")
    expect tab.texts(css(".figures dt")) == ["Delivered", "Claimed", "Need someone"]
    expect figures(tab) == ["0 of 25", "8", "17"]
  })
}

test "the secretary looks back at a closed round" with scenarios, test_tabs {
  in_village(v => {
    _ = v.ann.send(v.report(along(:both, "1", "20"), "1 2 3 4 5 17 17A 20"))
    v.office.send(Server.rounds.close(v.round))
    tab = v.office.open_tab("/issues")
    tab.click(css("td a"))
    expect tab.texts(css(".left")) == ["Not delivered: 3 and 5", "Not delivered: 41 and 43"]
    expect tab.count(css(".reports li")) == 1 and tab.count(css(".reports button")) == 0
    expect v.ann.open_tab("/streets").is_visible("No round is open")
  })
}

// ## Flats and named houses

test "stretches follow the street's order, and each flat is a door to claim" with scenarios {
  in_lane_with_names(v => {
    stretches = copy seen_by(v.ann).streets[0].stretches
    expect stretches.map(listed) == [
      "3, 9, 9 Flat 1, 9 Flat 2, 17, Rose Cottage, 17A and 41",
      "Mill House",
      "4",
      "The Forge and Rose and Crown",
    ]

    v.ann.send(Server.claims.add(v.round, v.mill, stretches[0].map(it => it.house)))
    expect v.bo.send(v.claiming("9 Flat 2")) fails e
      and e.message == "Ann has already claimed Flat 2, 9 Mill Lane."
    for doors in ["4, Mill House", "4, The Forge", "Mill House, The Forge"] {
      expect v.bo.send(v.claiming(doors)) fails e
        and e.message.starts_with("Those doors aren't one")
    }
  })
}

test "a placed house is drawn on its number's side, and an unplaced one on neither"
    with scenarios, test_tabs {
  in_lane_with_names(v => {
    v.place("Mill House", "4")
    tab = v.ann.open_tab("/streets")
    expect tab.texts(css(".above .door"))
      == ["3", "9", "9 Flat 1", "9 Flat 2", "17", "Rose Cottage", "17A", "41"]
    expect tab.texts(css(".below .door")) == ["4", "Mill House"]
    expect tab.texts(css(".unplaced .door")) == ["The Forge", "Rose and Crown"]
    expect not tab.screen().contains("Mrs Ash")
  })
}

// No door is cut off, spills its name or lies over another.
fn expect_doors_to_fit(tab: BrowserTab, name: Str) {
  expect tab.is_visible(css(".door", text: name))
  expect not tab.overflows_horizontally(css("html"))
  for door in tab.bounding_boxes(css(".door")) {
    expect door.x >= 0.0 and door.x + door.width <= 390.0
    expect tab.bounding_boxes(css(".door")).count(other => other.overlaps(door)) == 1
  }

  // Those letters need at least this much room.
  long = tab.bounding_box(css(".door", text: name))
  expect long.width * long.height > 40.0 * 7.0 * 15.0 + long.width * 20.0
}

test "on a phone, the longest name can be read and tapped wherever its door is drawn"
    with scenarios, test_tabs {
  in_lane_with_names(v => {
    name = each("The Old Methodist Chapel and Schoolhouse", "W".repeat(40))
    subscribe(v.office, v.mill, "{name} after 3")
    tab = v.ann.open_tab("/")
    tab.resize(390, 800)
    expect_doors_to_fit(tab, name)
    tab.click("Streets")
    expect_doors_to_fit(tab, name)
    tab.click("Report a walk on Mill Lane")
    tab.tap(name)
    expect_doors_to_fit(tab, name)
    tab.click("Send the report")
    expect on_mill_lane(seen_by(v.bo), :delivered) == name
  })
}
