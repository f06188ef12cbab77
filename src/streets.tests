import server/scenarios
import ./account { joined, signed_in }
import ./main { play }

test "a street is listed once, however its name is typed" with scenarios {
  play(() => {
    admin = signed_in("admin")
    _ = admin.send(Server.streets.add(Details { name: "Mill Lane" }))
    expect admin.send(Server.streets.add(Details { name: "mill lane " })) fails e
      and e.message == "Mill Lane is already on the list."
    expect joined("ann").send(Server.streets.add(Details { name: "The Green" })) fails e
      and e.kind is :forbidden
  })
}
