// These tests break each rule in `State.rules` on purpose. The mutations never do, so nothing else
// would notice if a rule were weakened or removed.
import time
import ../share/house { one, several }
import ../share/walk { along }

// Ann has delivered to 1 and 3 Mill Lane, and has claimed 5. Sue is the secretary.
fn sample_state() -> State {
  var db = State {}
  db.streets.insert("mill", Street { name: "Mill Lane" })
  for number in ["1", "2", "3", "5", "7"] { db.put_household(household_at(number), "Mrs Ash") }
  db.rounds.insert("winter", round_named("Winter", is_closed: true))
  db.rounds.insert("spring", round_named("Spring"))
  db.reports.insert(("spring", "1"), report_by("ann"))
  put_claim(edit db, "5", "ann")
  db
}

fn door(number: Str) -> Address { Address { street_id: "mill", house: one(number) } }

fn household_at(number: Str) -> Household {
  Household { address: door(number), note: "", added_at: Moment.epoch() }
}

fn round_named(title: round.Title, is_closed: Bool = false) -> Round {
  at = Moment.epoch()
  Round {
    issue: Issue { title, due: time.date(at) },
    opened_at: at,
    closing: if is_closed { Closing { at, addresses: [] } } else { none },
  }
}

fn report_by(author_id: Str, doors: Str = "1 3", withdrawn_by: Text? = none) -> Report {
  Report {
    street_id: "mill",
    walk: along(:odd, "1", "5", except: "5"),
    houses: several(doors),
    remark: "",
    author_id,
    at: Moment.epoch(),
    withdrawn_by,
  }
}

fn claim_on(number: Str, holder_id: Str, round_id: Str = "spring") -> Claim {
  Claim { id: holder_id, round_id, address: door(number), holder_id, at: Moment.epoch() }
}

fn put_claim(edit db: State, number: Str, holder_id: Str) {
  db.claims.put(door(number).key(), claim_on(number, holder_id))
}

fn is_allowed(user_id: Str, make_edit: fn(edit State)) -> Bool {
  before = sample_state()
  role = if user_id == "sue" { Role.secretary } else { Role.volunteer }
  var after = copy before, tx = saved_state.fake_tx(user_id, Moment.epoch(), role.rank())
  make_edit(edit after)
  saved_state.run_rules(before, after, edit tx)
  tx.broken_rule is none
}

test "only a secretary changes the addresses, the rounds or another person's name" {
  (who, may) = each(("sue", true), ("bo", false))
  expect is_allowed(who, db => db.names.put(who, "Me"))
  expect is_allowed(who, db => db.names.put("ann", "Ann")) == may
  expect is_allowed(who, db => db.streets.put("green", Street { name: "The Green" })) == may
  expect is_allowed(who, db => db.households.remove(door("7").key())) == may
  expect is_allowed(who, db => db.put_household(household_at("7"), "Mr Birch")) == may
  expect is_allowed(who, db => db.rounds.put("spring", round_named("Easter"))) == may
}

test "a round is never erased, or changed while it's closed" {
  expect not is_allowed("sue", db => db.rounds.remove(each("winter", "spring")))
  expect not is_allowed("sue", db => db.rounds.put("winter", round_named("Yule", is_closed: true)))
  expect not is_allowed("bo", db => db.reports.put(("winter", "2"), report_by("bo")))
}

test "a report covers exactly the subscribers on its walk" {
  expect is_allowed("bo", db => db.reports.put(("spring", "2"), report_by("bo")))
  doors = each("1", "1 2 3", "1 3 5", "1 3 7", "1 3 3A")
  expect not is_allowed("bo", db => db.reports.put(("spring", "2"), report_by("bo", doors)))
}

test "a report is in its author's name, and can only be withdrawn, by them or a secretary" {
  (who, may) = each(("ann", true), ("sue", true), ("bo", false))
  expect is_allowed(who, db => db.reports.put(("spring", "1"), report_by("ann", withdrawn_by: who)))
    == may
  expect not is_allowed(
    who,
    db => db.reports.put(("spring", "1"), report_by("ann", "1", withdrawn_by: who)),
  )
  expect not is_allowed(who, db => db.reports.remove(("spring", "1")))
  expect not is_allowed(who, db => db.reports.put(("spring", "2"), report_by("cy")))
}

test "a claim is in its holder's name, and can only be released, by them or a secretary" {
  (who, may) = each(("ann", true), ("sue", true), ("bo", false))
  expect is_allowed(who, db => db.claims.remove(door("5").key())) == may
  expect is_allowed(who, db => put_claim(edit db, "7", who))
  expect not is_allowed(who, db => put_claim(edit db, "7", "cy"))
}

test "a door that's held can't be taken over, or claimed again under another key" {
  who = each("bo", "sue")
  expect not is_allowed(who, db => db.claims.put(door(each("5", "7")).key(), claim_on("5", who)))
}

test "only a subscriber's door that's still missed can be claimed" {
  expect not is_allowed("bo", db => put_claim(edit db, each("3", "9"), "bo"))
  expect not is_allowed("bo", db => db.claims.put(door("7").key(), claim_on("7", "bo", "winter")))
}
