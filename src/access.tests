import calls { Edit }
import server/access_test { Customer }
import server/scenarios { anonymous }
import server/two_worlds
import ../share/address { Address }
import ../share/house { one }
import ../share/walk { along }
import ./board
import ./claims
import ./households { Details, add_street, placing, subscribe }
import ./main { play }
import ./people { invited, secretary, volunteer }
import ./village { Village, usual_village }
import ./reports
import ./importing

// The whole society works on one round, so every route is shared. This finds each export by itself,
// and fails if a volunteer, or someone who has left, can use one that isn't listed for them.
test "a volunteer is refused all but their own routes, and a leaver every route" with scenarios {
  set_time_limit(5m)
  access_test.run(play, set_up_society, [:shared("/*")])
}

const open_to_anyone = "/_calls/account/sign_in /_calls/reset/* /_calls/session /_calls/sign_out"

const open_to_volunteers =
  "/_calls/account/* /_calls/board/current /_calls/claims/* /_calls/reports/*"

fn set_up_society(name: Str) -> Customer {
  (office, walker, signed_out) = (secretary(), volunteer(name), volunteer("old-{name}"))
  expect signed_out.post("/_calls/sign_out", "").status() == 204
  (leaver, leaver_id) = invited("left-{name}", :secretary)
  office.send(Server.people.set_disabled(leaver_id, true))

  // The test can't make up a place that would be accepted.
  street_id = add_street(office, "{name} Lane", "")
  subscribe(office, street_id, "Rose Cottage after 17")
  _ = office.send(placing(office, street_id, "Rose Cottage", "5"))
  Customer {
    people: [office, copy walker],
    refused: [
      (walker, "/_calls/* except {open_to_anyone} {open_to_volunteers}"),
      (signed_out, "/_calls/* except {open_to_anyone}"),
      (leaver, "/_calls/* except {open_to_anyone}"),
    ],
  }
}

// These play a scene twice, changing only a secret, and fail if any route then sends an outsider
// something different.
test "only a secretary can tell what a volunteer's email address is" with scenarios {
  set_time_limit(5m)
  two_worlds.run(play, worlds => {
    v = usual_village()
    _ = worlds.secretly_either(
      owner: v.office,
      outsiders: [v.bo, anonymous()],
      () => v.office.post_call(Server.people.invite("Cy", "cy@example.com", :volunteer)),
      () => v.office.post_call(Server.people.invite("Cy", "si@example.com", :volunteer)),
    )
    pry(v)
  })
}

test "only a secretary can tell what a subscriber's name is" with scenarios {
  set_time_limit(5m)
  is_pasted = each(false, true)
  two_worlds.run(play, worlds => {
    v = usual_village()
    _ = worlds.secretly_either(
      owner: v.office,
      outsiders: [v.bo, anonymous()],
      () => add_number_7(v, "Mr Birch", is_pasted),
      () => add_number_7(v, "Dr Cole", is_pasted),
    )

    // A door that is missed, claimed or delivered has replies of its own, so each is tried.
    look_at_number_7(v)
    v.bo.send(v.claiming("7"))
    look_at_number_7(v)
    expect v.bo.send(v.claiming("7")) fails e and e.message.contains("already claimed")
    _ = v.bo.send(v.report(along(:odd, "7", "7"), "7"))
    pry(v)
  })
}

fn add_number_7(v: Village, name: Str, is_pasted: Bool) -> scenarios.Reply {
  if is_pasted {
    return v.office.post_call(Server.importing.add_list("7 Mill Lane, {name}"))
  }

  v.office.post_call(Server.households.add(v.mill, "7", Details { name }))
}

fn look_at_number_7(v: Village) {
  _ = v.bo.send(Server.board.current())
  _ = v.bo.send(Server.claims.list())
  expect v.bo.send(v.report(along(:odd, "5", "7"), "5")) fails e and e.kind is :invalid
}

// Has the outsiders send the calls whose arguments two_worlds can't make up.
fn pry(v: Village) {
  reporting = v.report(along(:odd, "1", "3"), "1 3")
  id = v.bo.send(reporting)
  (number_7, guess) = (Address { street_id: v.mill, house: one("7") }, Details { name: "Mr Birch" })
  for outsider in [anonymous(), v.bo] {
    _ = outsider.post_call(reporting)
    _ = outsider.post_call(v.claiming("2 4"))
    _ = outsider.post_call(Server.households.change(number_7, Edit.of(guess, guess)))
    _ = outsider.post_call(Server.reports.withdraw(v.round, id))
    _ = outsider.post_call(Server.importing.add_list("7 Mill Lane, Mr Birch"))
    _ = outsider.post_call(Server.importing.load_sample())
  }
}
