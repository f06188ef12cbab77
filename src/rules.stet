// The tests that `State.rules` makes of every change. Each compares the State before and after.
part of state

// Whether a change keeps clear of all that's the secretary's to change.
fn leaves_office_alone(before: State, after: State, user_id: Str) -> Bool {
  after.names.all_changes(before.names, (id, _, _) => id == user_id)
    and after.streets.all_changes(before.streets, (_, _, _) => false)
    and after.households.all_changes(before.households, (_, _, _) => false)
    and after.last_serial == before.last_serial
    and after.subscribers.all_changes(before.subscribers, (_, _, _) => false)
    and after.rounds.all_changes(before.rounds, (_, _, _) => false)
}

// Twins that an earlier release saved can keep their name, in any spelling.
fn names_are_own(before: State, after: State) -> Bool {
  after.names.all_changes(before.names, (id, old_name, new_name) => {
    name = new_name else return true
    (old_name is some(was) and user_name.key(was) == user_name.key(name))
      or after.accounts_named(name).all(other => other == id)
  })
}

fn streets_are_distinct(before: State, after: State) -> Bool {
  after.streets.all_new_values(
    before.streets,
    street => spelling.key(street.name),
    key => after.streets.count_by(it => it.spelling, key)
      <= max(1, before.streets.count_by(it => it.spelling, key)),
  )
}

fn keeps_closed_rounds(before: State, after: State) -> Bool {
  after.rounds.all_changes(before.rounds, (_, old_round, new_round) => {
    was = old_round else return true
    if was.closing is none {
      new_round is not none
    } else {
      new_round == Round { ..was, closing: none }
    }
  }) and after.reports.all_changes(before.reports, (key, _, _) => is_open(before, key.0))
}

fn rounds_close_on_all_addresses(before: State, after: State) -> Bool {
  after.rounds.all_changes(before.rounds, (_, _, new_round) => {
    closing = new_round?.closing else return true
    closing.addresses == after.listings()
  })
}

fn serials_are_fresh(before: State, after: State) -> Bool {
  after.last_serial >= before.last_serial
    and after.households.all_changes(before.households, (_, old_household, new_household) => {
      household = new_household else return true
      was = old_household else return household.serial > before.last_serial
      household.serial == was.serial
    })
}

fn is_open(db: State, round_id: Str) -> Bool {
  db.rounds.get(round_id) is some(round) and round.closing is none
}

fn reports_are_exact(before: State, after: State) -> Bool {
  after.reports.all_changes(
    before.reports,
    (_, old_report, new_report) => match (old_report, new_report) {
      (none, some(added)) => added.houses == added.walk.covered(before.homes_on(added.street_id))
        and added.last_serial == before.last_serial
      else => true
    },
  )
}

// This is only asked of a new report, so that any that an earlier release saved can be withdrawn.
fn exceptions_are_bounded(before: State, after: State) -> Bool {
  after.reports.all_changes(before.reports, (_, old_report, new_report) => {
    (none, some(added)) = (old_report, new_report) else return true
    (skipped, subscribers) = (added.walk.exceptions, before.homes_on(added.street_id))
    for i in 1..skipped.size {
      if door_order(skipped[i - 1], subscribers) >= door_order(skipped[i], subscribers) {
        return false
      }
    }

    skipped.count(term => not before.has_subscriber(added.street_id, term)) <= 100
  })
}

fn reports_are_own(before: State, after: State, user_id: Str, rank: Int) -> Bool {
  after.reports.all_changes(before.reports, (_, old_report, new_report) => {
    report = new_report else return false
    was = old_report else return report.author_id == user_id and report.withdrawn_by is none
    was.withdrawn_by is none
      and report == Report { ..was, withdrawn_by: user_id }
      and (was.author_id == user_id or roles.is_secretary(rank))
  })
}

fn claims_are_own(before: State, after: State, user_id: Str, rank: Int) -> Bool {
  after.claims.all_changes(
    before.claims,
    (_, old_claim, new_claim) => match (old_claim, new_claim) {
      (none, some(made)) => made.holder_id == user_id
      (some(released), none) => released.holder_id == user_id or roles.is_secretary(rank)
      else => false  // Nobody can take a door that's held.
    },
  )
}

fn claims_are_for_missed_doors(before: State, after: State) -> Bool {
  after.claims.all_changes(before.claims, (key, _, new_claim) => {
    made = new_claim else return true
    key == made.address.key()
      and is_open(before, made.round_id)
      and before.households.has(key)
      and not before.is_delivered(made.round_id, made.address)
  })
}
