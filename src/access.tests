import server/access_test { Customer }
import server/scenarios { anonymous }
import server/two_worlds
import ./households { Details, add_street }
import ./main { play }
import ./people { invited, secretary, volunteer }

// The whole society works on one round, so every route is shared. This finds each export by itself,
// and fails if a volunteer, or someone who has left, can use one that isn't listed for them.
test "a volunteer is refused all but their own routes, and a leaver every route" with scenarios {
  set_time_limit(5m)
  access_test.run(play, set_up_society, [:shared("/*")])
}

const open_to_anyone = "/_calls/account/sign_in /_calls/reset/* /_calls/session /_calls/sign_out"

const open_to_volunteers =
  "/_calls/account/* /_calls/board/current /_calls/claims/* /_calls/reports/*"

fn set_up_society(name: Str) -> Customer {
  (office, walker, signed_out) = (secretary(), volunteer(name), volunteer("old-{name}"))
  expect signed_out.post("/_calls/sign_out", "").status() == 204
  (leaver, leaver_id) = invited("left-{name}", :secretary)
  office.send(Server.people.set_disabled(leaver_id, true))
  Customer {
    people: [office, copy walker],
    refused: [
      (walker, "/_calls/* except {open_to_anyone} {open_to_volunteers}"),
      (signed_out, "/_calls/* except {open_to_anyone}"),
      (leaver, "/_calls/* except {open_to_anyone}"),
    ],
  }
}

// This plays a scene twice, changing only a secret, and fails if any route then sends an outsider
// something different.
test "only a secretary can tell what a volunteer's email address is" with scenarios {
  set_time_limit(5m)
  two_worlds.run(play, worlds => {
    (office, bo) = (secretary(), volunteer("Bo"))
    _ = worlds.secretly_either(
      owner: office,
      outsiders: [bo, anonymous()],
      () => office.post_call(Server.people.invite("Ann", "ann@example.com", :volunteer)),
      () => office.post_call(Server.people.invite("Ann", "amy@example.com", :volunteer)),
    )
  })
}

test "only a secretary can tell what a subscriber's name is" with scenarios {
  set_time_limit(5m)
  two_worlds.run(play, worlds => {
    (office, bo) = (secretary(), volunteer("Bo"))
    mill = add_street(office, "Mill Lane", "1")
    _ = worlds.secretly_either(
      owner: office,
      outsiders: [bo, anonymous()],
      () => office.post_call(Server.households.add(mill, "3", Details { name: "Mr Birch" })),
      () => office.post_call(Server.households.add(mill, "3", Details { name: "Dr Cole" })),
    )
  })
}
