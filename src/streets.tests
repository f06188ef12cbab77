import server/scenarios
import ./households { add_street, unsubscribe }
import ./main { play }
import ./people { secretary, volunteer }

test "a street is listed once, however its name is typed" with scenarios {
  play(() => {
    office = secretary()
    _ = office.send(Server.streets.add(Details { name: "Mill Lane" }))
    expect office.send(Server.streets.add(Details { name: "mill lane " })) fails e
      and e.message == "Mill Lane is already on the list."
    expect volunteer("Ann").send(Server.streets.add(Details { name: "The Green" })) fails e
      and e.kind is :forbidden
  })
}

test "a street can't take another's name, or be removed while it has subscribers" with scenarios {
  play(() => {
    office = secretary()
    (mill, _) = (add_street(office, "Mill Lane", "3"), add_street(office, "The Green", ""))
    renaming = Edit.of(Details { name: "Mill Lane" }, Details { name: "the green" })
    expect office.send(Server.streets.change(mill, renaming)) fails e
      and e.message == "The Green is already on the list."
    expect office.send(Server.streets.remove(mill)) fails e
      and e.message == "Mill Lane still has subscribers."

    unsubscribe(office, mill, "3")
    office.send(Server.streets.remove(mill))
    expect office.send(Server.streets.list()).map(it => it.details.name) == ["The Green"]
  })
}
