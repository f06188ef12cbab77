// Scenes in which the secretary moves a named house in the middle of a round.
import test_tabs { css }
import server/scenarios { kill, start }
import ../share/house
import ../share/walk { along }
import ./board
import ./board { on_mill_lane, seen_by }
import ./households { subscribe, unsubscribe }
import ./reports
import ./rounds
import ./village { figures, in_lane_with_names }

const from_3_to_41 = "3, 9, 9 Flat 1, 9 Flat 2, 17, Rose Cottage, 17A, 41"

test "a moved house keeps its delivery and its claim" with scenarios, test_tabs {
  in_lane_with_names(v => {
    _ = v.ann.send(v.report(along(:odd, "3", "41"), from_3_to_41))
    reported = v.ann.send(Server.reports.list(v.round))
    v.bo.send(v.claiming("The Forge, Rose and Crown"))
    v.place("The Forge", "5")
    v.place("Rose Cottage", "4")
    kill()
    start([])
    expect on_mill_lane(seen_by(v.ann), :delivered)
      == "3 Rose Cottage 9 9 Flat 1 9 Flat 2 17 17A 41"
    expect on_mill_lane(seen_by(v.ann), :claimed) == "The Forge Rose and Crown"
    expect v.ann.send(Server.reports.list(v.round)) == reported

    tab = v.bo.open_tab("/")
    tab.click("Only some of Mill Lane, The Forge to Rose and Crown")
    expect tab.is_visible("That's 2 doors: The Forge and Rose and Crown.")
    tab.click("Cancel")
    tab.click("All delivered: Mill Lane, The Forge to Rose and Crown")
    expect on_mill_lane(seen_by(v.ann), :missed) == "4 Mill House"
  })
}

test "a claim can be reported whole or in part, wherever one of its houses has gone"
    with scenarios, test_tabs {
  in_lane_with_names(v => {
    tab = v.ann.open_tab("/")
    tab.click("Claim Mill Lane 3 to 41")
    v.place("Rose Cottage", each("17", "1", "4", "9", "9998", ""))
    tab.reload()
    if each(true, false) {
      tab.click(css(".mine .primary"))
      expect figures(tab) == ["8 of 12", "0", "4"]
    } else {
      tab.click(css(".mine a"))
      tab.click("Number 9 Flat 1")
      tab.click("Send the report")
      expect tab.texts(css(".mine .door")) == ["9 Flat 1"]
    }

    expect on_mill_lane(seen_by(v.ann), :missed) == "4 Mill House The Forge Rose and Crown"
  })
}

test "a report is refused if a house has moved on to its walk or off it, but not along it"
    with scenarios {
  in_lane_with_names(v => {
    reporting = v.report(along(:odd, "3", "41"), from_3_to_41)
    (name, after, is_as_shown) =
      each(("The Forge", "5", false), ("Rose Cottage", "4", false), ("Rose Cottage", "5", true))
    v.place(name, after)
    if is_as_shown {
      _ = v.ann.send(reporting)
      expect v.ann.send(Server.reports.list(v.round)).map(it => house.list(it.houses))
        == ["3, Rose Cottage, 9, 9 Flat 1, 9 Flat 2, 17, 17A and 41"]
    } else {
      expect v.ann.send(reporting) fails e
        and e.message.starts_with("The subscribers on Mill Lane have just changed.")
    }
  })
}

test "a closed round keeps its doors and their order, and a move isn't a leaver" with scenarios {
  in_lane_with_names(v => {
    v.place("The Forge", "5")
    _ = v.ann.send(v.report(along(:odd, "3", "41"), "{from_3_to_41}, The Forge"))
    subscribe(v.office, v.mill, "9 Flat 3")
    v.office.send(Server.rounds.close(v.round))
    as_closed = v.office.send(Server.board.one(v.round))
    expect on_mill_lane(as_closed, :delivered)
      == "3 The Forge 9 9 Flat 1 9 Flat 2 17 Rose Cottage 17A 41"
    expect on_mill_lane(as_closed, :missed) == "4 9 Flat 3 Mill House Rose and Crown"

    v.place("Rose Cottage", "")
    unsubscribe(v.office, v.mill, "9 Flat 1")
    expect v.office.send(Server.board.one(v.round)) == as_closed
    expect v.office.send(Server.rounds.closed()).map(it => (it.delivered, it.missed)) == [(9, 4)]
    changes = v.office.send(Server.rounds.reopening(v.round))
    expect (changes.joined, changes.left) == (0, 1)
  })
}
