import test_tabs { css }
import server/scenarios
import ../share/walk { along }
import ./households { add_street, unsubscribe }
import ./importing
import ./main { play }
import ./people { secretary, volunteer }
import ./village { in_long_lane, in_village, mill_lane }
import ./rounds

test "a street is listed once, however its name is typed" with scenarios {
  play(() => {
    office = secretary()
    _ = office.send(Server.streets.add(Details { name: "Mill Lane" }))
    expect office.send(Server.streets.add(Details { name: "mill lane " })) fails e
      and e.message == "Mill Lane is already on the list."
    expect volunteer("Ann").send(Server.streets.add(Details { name: "The Green" })) fails e
      and e.kind is :forbidden
  })
}

test "no way of typing a street's name makes a second street, by form, renaming or paste"
    with scenarios {
  play(() => {
    office = secretary()
    (_, other) =
      (add_street(office, "St Mary's Close", "15"), add_street(office, "Mill Lane", "15"))
    for name in ["St  Mary's Close", "St Mary’s Close", "St. Marys\u{a0}Close"] {
      renaming = Edit.of(Details { name: "Mill Lane" }, Details { name })
      expect office.send(Server.streets.add(Details { name })) fails e
        and e.message == "St Mary's Close is already on the list."
      expect office.send(Server.streets.change(other, renaming)) fails e
        and e.message == "St Mary's Close is already on the list."
      expect office.send(Server.importing.add_list("15 {name}, Mr G")) == 0
    }

    pasted = "15 Mill  Lane, Mr G\n17 Mill  Lane, Mr H\n1 King's Road, Mr J\n1 King’s Road, Mr J"
    expect office.send(Server.importing.add_list(pasted)) == 2
    expect office.send(Server.streets.list()).map(it => "{it.details.name}: {it.household_count}")
      == ["King's Road: 1", "Mill Lane: 2", "St Mary's Close: 1"]

    // A street may still be given another spelling of its own name.
    respelled = Details { name: "Mill-Lane" }
    expect office.send(
      Server.streets.change(other, Edit.of(Details { name: "Mill Lane" }, respelled))
    ) == respelled
  })
}

test "a street can't take another's name, or be removed while it has subscribers" with scenarios {
  play(() => {
    office = secretary()
    (mill, _) = (add_street(office, "Mill Lane", "3"), add_street(office, "The Green", ""))
    renaming = Edit.of(Details { name: "Mill Lane" }, Details { name: "the green" })
    expect office.send(Server.streets.change(mill, renaming)) fails e
      and e.message == "The Green is already on the list."
    expect office.send(Server.streets.remove(mill)) fails e
      and e.message == "Mill Lane still has subscribers."

    unsubscribe(office, mill, "3")
    office.send(Server.streets.remove(mill))
    expect office.send(Server.streets.list()).map(it => it.details.name) == ["The Green"]
  })
}

test "a street stays if a report or a closed round mentions it" with scenarios {
  in_village(v => {
    _ = v.ann.send(v.report(along(:odd, "1", "3"), "1 3"))
    for number in mill_lane.words() { unsubscribe(v.office, v.mill, number) }
    v.office.send(Server.rounds.close(v.round))
    for number in ["3", "5"] { unsubscribe(v.office, v.church, number) }
    for id in [v.mill, v.church] {
      expect v.office.send(Server.streets.remove(id)) fails e
        and e.message.ends_with("so it has to stay.")
    }
  })
}

test "only a street with no households has a button to remove it" with scenarios, test_tabs {
  in_long_lane(v => {
    _ = add_street(v.office, "Back Lane", "")
    tab = v.office.open_tab("/addresses")
    expect tab.count(css("aside [aria-label^=Remove]")) == 1
    tab.click("Remove Back Lane")
    expect tab.count(css("aside li")) == 2
    expect tab.is_visible("Edit Church Row") and tab.is_visible("Edit Mill Lane")
  })
}
