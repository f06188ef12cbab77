// These tests break each rule in `State.rules` on purpose. The mutations never do, so nothing else
// would notice if a rule were weakened or removed.
import time
import ../share/house { one, several }
import ../share/term { said }
import ../share/walk { along }

// Ann has delivered to 1 and 3 Mill Lane, and has claimed 5. Sue is the secretary. Church Row's one
// subscriber left after the winter round, and Forge End's has joined since.
fn sample_state() -> State {
  var db = State {}
  for (id, name) in [
    ("mill", "Mill Lane"), ("church", "Church Row"), ("forge", "Forge End"), ("empty", "New Road"),
  ] {
    db.streets.insert(id, Street { name })
  }

  db.add_household(Address { street_id: "forge", house: one("1") }, "Mr Dove", "", Moment.epoch())
  for number in ["1", "2", "3", "5", "7"] { db.put_household(household_at(number), "Mrs Ash") }
  db.rounds.insert("winter", round_named("Winter", is_closed: true))
  db.rounds.insert("spring", round_named("Spring"))
  db.reports.insert(("spring", "1"), report_by("ann"))
  put_claim(edit db, "5", "ann")
  db
}

fn door(number: Str) -> Address { Address { street_id: "mill", house: one(number) } }

fn household_at(number: Str) -> Household {
  Household { address: door(number), note: "", added_at: Moment.epoch() }
}

fn round_named(title: round.Title, is_closed: Bool = false) -> Round {
  at = Moment.epoch()
  Round {
    issue: Issue { title, due: time.date(at) },
    opened_at: at,
    closing: if is_closed {
      Closing { at, addresses: [Listing { street_id: "church", house: one("1") }] }
    } else {
      none
    },
  }
}

fn report_by(author_id: Str, doors: Str = "1 3", withdrawn_by: Text? = none) -> Report {
  Report {
    street_id: "mill",
    walk: along(:odd, "1", "5", except: "5"),
    houses: several(doors),
    remark: "",
    author_id,
    at: Moment.epoch(),
    withdrawn_by,
    last_serial: 1,
  }
}

fn claim_on(number: Str, holder_id: Str, round_id: Str = "spring") -> Claim {
  Claim { id: holder_id, round_id, address: door(number), holder_id, at: Moment.epoch() }
}

fn put_claim(edit db: State, number: Str, holder_id: Str) {
  db.claims.put(door(number).key(), claim_on(number, holder_id))
}

fn is_allowed(user_id: Str, make_edit: fn(edit State)) -> Bool {
  broken_rule(user_id, make_edit) is none
}

// Rules overlap, so this names the one that has to refuse. Another could hide that it had gone.
fn breaks(rule: Str, user_id: Str, make_edit: fn(edit State)) -> Bool {
  broken_rule(user_id, make_edit)?.starts_with(rule) == true
}

fn broken_rule(user_id: Str, make_edit: fn(edit State), before: State = sample_state()) -> Text? {
  role = if user_id == "sue" { Role.secretary } else { Role.volunteer }
  var after = copy before, tx = saved_state.fake_tx(user_id, Moment.epoch(), role.rank())
  make_edit(edit after)
  saved_state.run_rules(before, after, edit tx)
  tx.broken_rule.map(name => "{name}")
}

test "only a secretary changes the addresses, the rounds or another person's name" {
  (who, may) = each(("sue", true), ("bo", false))
  expect is_allowed(who, db => db.names.put(who, "Me"))
  expect is_allowed(who, db => db.names.put("ann", "Ann")) == may
  expect is_allowed(who, db => db.streets.put("green", Street { name: "The Green" })) == may
  expect is_allowed(who, db => db.households.remove(door("7").key())) == may
  expect is_allowed(who, db => db.put_household(household_at("7"), "Mr Birch")) == may
  expect is_allowed(who, db => { db.last_serial += 1 }) == may
  expect is_allowed(who, db => db.rounds.put("spring", round_named("Easter"))) == may
}

test "no account is given another's name, but twins that an earlier release saved can keep theirs" {
  var before = sample_state()
  for id in ["ann", "twin"] { before.names.insert(id, "Ann") }
  before.names.insert("bo", "Bo")

  rule = "no account is given another's name"
  for (id, name) in [("bo", " aNN "), ("new", "Ann"), ("twin", "Bo")] {
    expect broken_rule("sue", db => db.names.put(id, name), before: before) == rule
  }

  for (id, name) in [("bo", "BO"), ("new", "Ann B"), ("twin", "ANN"), ("twin", "Ann B")] {
    expect broken_rule("sue", db => db.names.put(id, name), before: before) is none
  }
}

test "no street is listed twice" {
  id = each("new", "church")
  expect breaks("no street is listed twice", "sue", db => db.streets.put(id, Street {
    name: "Mill  Lane",
  }))
}

test "a flat or a named house is found by any spelling, at its own address alone" {
  var db = sample_state()
  for label in ["9 Flat 1", "The Forge"] {
    db.add_household(door(label), "Mr Birch", "", Moment.epoch())
  }

  expect ["9 FLAT-1", "the  forge", "9", "9A Flat 1", "Flat 1"].map(
    it => db.house_as_saved(door(it))?.label() else ""
  ) == ["9 Flat 1", "The Forge", "", "", ""]
}

test "twin streets that an earlier release saved are found, and can be edited" {
  var before = sample_state()
  before.streets.insert("twin", Street { name: "Mill  Lane" })
  expect before.street_named("mill lane") == "mill" and before.street_named("mill  lane") == "twin"

  renumbered = Street { name: "Mill  Lane", numbering: :in_sequence }
  expect broken_rule("sue", db => db.streets.put("twin", renumbered), before: before) is none
}

test "a round is never erased, or changed while it's closed" {
  rule = "a round is never erased"
  expect breaks(rule, "sue", db => db.rounds.remove(each("winter", "spring")))
  expect breaks(rule, "sue", db => db.rounds.put("winter", round_named("Yule", is_closed: true)))
  expect breaks(rule, "bo", db => db.reports.put(("winter", "2"), report_by("bo")))
}

test "a round closes with exactly the addresses of that moment" {
  all = sample_state().listings()
  (first, stranger) = (copy all[0], Listing { street_id: "mill", house: one("9") })
  (addresses, is_exact) = each(
    (copy all, true),
    (all[1..].list(), false),
    (all + [first], false),
    (all + [stranger], false),
    ([Listing { ..first, serial: 0 }] + all[1..], false),
  )
  expect breaks("a round closes with exactly", "sue", db => {
    db.claims.remove(door("5").key())
    close_spring(edit db, addresses)
  }) != is_exact
}

test "a new household has a new serial, and keeps it" {
  rule = "a new household has a new serial"
  expect is_allowed("sue", db => db.add_household(door("9"), "Mr Birch", "", Moment.epoch()))
  (number, serial) = each(("9", 0), ("9", 1), ("7", 1))
  expect breaks(
    rule,
    "sue",
    db => db.put_household(Household { ..household_at(number), serial }, "Mr Birch"),
  )
  expect breaks(rule, "sue", db => { db.last_serial = 0 })
  expect breaks(
    "a household is under",
    "sue",
    db => db.put_household(Household { ..household_at("9"), serial: 2 }, "Mr Birch"),
  )
}

test "a report covers the households of its moment, and no later one" {
  report = Report { ..report_by("bo"), last_serial: each(0, 2) }
  expect breaks("a report covers exactly", "bo", db => db.reports.put(("spring", "2"), report))
}

test "a report covers exactly the subscribers on its walk" {
  rule = "a report covers exactly"
  expect is_allowed("bo", db => db.reports.put(("spring", "2"), report_by("bo")))
  doors = each("1", "1 2 3", "1 3 5", "1 3 7", "1 3 3A")
  expect breaks(rule, "bo", db => db.reports.put(("spring", "2"), report_by("bo", doors)))
}

fn report_except(exceptions: List<Term>) -> Report {
  Report { ..report_by("bo"), walk: Walk { ..along(:odd, "1", "999"), exceptions } }
}

test "a report's exceptions are in order, once each, and at most 100 aren't subscribers" {
  (five, seven, others) = (said("5"), said("7"), List.filled_by(101, i => said("{101 + 2 * i}")))
  longest = report_except([five, seven] + others[..100])
  expect is_allowed("bo", db => db.reports.put(("spring", "2"), longest))

  report = report_except(each([seven, five].list(), [five, seven, seven], [five, seven] + others))
  expect breaks("a report's exceptions", "bo", db => db.reports.put(("spring", "2"), report))

  // One that an earlier release saved can still be withdrawn.
  var before = sample_state()
  before.reports.insert(("spring", "2"), report)
  withdrawn = Report { ..report, withdrawn_by: "bo" }
  expect broken_rule("bo", db => db.reports.put(("spring", "2"), withdrawn), before: before) is none
}

test "a report is in its author's name, and can only be withdrawn, by them or a secretary" {
  rule = "a report is in its author's name"
  (who, may) = each(("ann", true), ("sue", true), ("bo", false))
  expect is_allowed(who, db => db.reports.put(("spring", "1"), report_by("ann", withdrawn_by: who)))
    == may
  expect breaks(
    rule,
    who,
    db => db.reports.put(("spring", "1"), report_by("ann", "1", withdrawn_by: who)),
  )
  expect breaks(rule, who, db => db.reports.remove(("spring", "1")))
  expect breaks(rule, who, db => db.reports.put(("spring", "2"), report_by("cy")))
}

test "a claim is in its holder's name, and can only be released, by them or a secretary" {
  rule = "a claim is in its holder's name"
  (who, may) = each(("ann", true), ("sue", true), ("bo", false))
  expect is_allowed(who, db => db.claims.remove(door("5").key())) == may
  expect is_allowed(who, db => put_claim(edit db, "7", who))
  expect breaks(rule, who, db => put_claim(edit db, "7", "cy"))
}

test "a door that's held can't be taken over, or claimed again under another key" {
  who = each("bo", "sue")
  (number, rule) = each(("5", "a claim is in its holder's name"), ("7", "only a subscriber's door"))
  expect breaks(rule, who, db => db.claims.put(door(number).key(), claim_on("5", who)))
}

test "only a subscriber's door that's still missed can be claimed" {
  rule = "only a subscriber's door"
  expect breaks(rule, "bo", db => put_claim(edit db, each("3", "9"), "bo"))
  expect breaks(rule, "bo", db => db.claims.put(door("7").key(), claim_on("7", "bo", "winter")))
}

// ## Invariants

fn close_spring(edit db: State, addresses: List<Listing>) {
  db.rounds.put("spring", Round {
    ..round_named("Spring"),
    closing: Closing { at: Moment.epoch(), addresses },
  })
}

fn remove_households(edit db: State) {
  db.claims.remove(door("5").key())
  for key in db.households.all().keys() { db.households.remove(key) }
}

test "a household is under its own address, on a street that's listed" {
  rule = "a household is under its own address"
  expect breaks(rule, "sue", db => db.households.put(door("1").key(), household_at("7")))
  nowhere = Address { street_id: "nowhere", house: one("9") }
  expect breaks(rule, "sue", db => db.add_household(nowhere, "Mr Birch", "", Moment.epoch()))
}

test "no claim is left behind by its household or its round" {
  expect breaks("a household is under", "sue", db => db.households.remove(door("5").key()))
  expect breaks(
    "a round leaves no claim",
    "sue",
    db => close_spring(edit db, sample_state().listings()),
  )
  expect is_allowed("sue", db => {
    close_spring(edit db, sample_state().listings())
    db.claims.remove(door("5").key())
  })
}

test "a claim can't be made by the change that closes its round, or removes its household" {
  expect breaks("every claim is in the open round", "sue", db => {
    db.claims.remove(door("5").key())
    put_claim(edit db, "7", "sue")
    close_spring(edit db, sample_state().listings())
  })

  expect breaks("a household is under", "sue", db => {
    put_claim(edit db, "7", "sue")
    db.households.remove(door("7").key())
  })
}

test "a street stays while it has subscribers, or a report or a closed round mentions it" {
  rule = "a street stays"
  expect breaks(rule, "sue", db => db.streets.remove(each("mill", "church", "forge")))
  expect breaks(rule, "sue", db => {
    remove_households(edit db)
    db.streets.remove("mill")
  })

  expect is_allowed("sue", db => db.streets.remove("empty"))
}

test "a report or a closed round can't mention a street that isn't listed" {
  astray = Report { ..report_by("bo", doors: ""), street_id: "nowhere" }
  expect breaks("a report's street is listed", "bo", db => db.reports.put(("spring", "2"), astray))

  // The other rules keep a change from leading here, so this starts from rows that are damaged.
  var damaged = sample_state()
  damaged.streets.remove("forge")
  damaged.claims.remove(door("5").key())
  expect broken_rule("sue", db => close_spring(edit db, damaged.listings()), before: damaged)
    == "a closed round's streets are listed"
}
