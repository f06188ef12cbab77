import server/scenarios
import ./main { play }
import ./people { secretary, volunteer }

test "a street is listed once, however its name is typed" with scenarios {
  play(() => {
    office = secretary()
    _ = office.send(Server.streets.add(Details { name: "Mill Lane" }))
    expect office.send(Server.streets.add(Details { name: "mill lane " })) fails e
      and e.message == "Mill Lane is already on the list."
    expect volunteer("Ann").send(Server.streets.add(Details { name: "The Green" })) fails e
      and e.kind is :forbidden
  })
}
