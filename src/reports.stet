// Volunteers' reports of where they've walked.
import calls
import server/backend { Tx, User }
import ../share/address { Note }
import ../share/house { House }
import ../share/standing { Shown }
import ../share/term { Term }
import ../share/walk { Walk }
import ./access
import ./account
import ./state { Report, State }

// If the secretary has added a household to the walk since it was `shown`, that mustn't be ticked
// off unseen, even at a door that had another.
export mutation add(
  edit db: State,
  edit tx: Tx,
  round_id: Text,
  street_id: Text,
  walk: Walk,
  shown: Shown,
  remark: Note,
) -> Text {
  // Tidying the exceptions changes nothing about which doors the volunteer has reported.
  claim if succeeds {
    db.reports.row((round_id, result)) is some(saved)
      and saved.street_id == street_id
      and saved.walk.says_the_same_as(walk)
  }

  _ = access.open_round(db, round_id)
  street = access.street(db, street_id)
  subscribers = db.homes_on(street_id)
  tidy = walk.tidied(subscribers)
  if tidy.problem(subscribers) is some(problem) { fail calls.invalid(problem) }
  check_exceptions(db, street_id, street.name, tidy.exceptions)

  // A house that has only moved along the walk is still one that the volunteer was shown.
  houses = tidy.covered(subscribers)
  has_newcomer = subscribers.any(door => door.serial > shown.last_serial and houses.has(door.house))
  if houses.sorted() != shown.houses.sorted() or has_newcomer {
    fail calls.invalid(
      "The subscribers on {street.name} have just changed. Check the doors, and send it again."
    )
  }

  if houses.is_empty() {
    fail calls.invalid("There are no subscribers on that part of {street.name}.")
  }

  proof state.ends_are_as_saved(db, street_id, tidy.from)
  proof state.ends_are_as_saved(db, street_id, tidy.to)

  id = tx.new_id()
  db.reports.insert((round_id, id), Report {
    street_id,
    walk: tidy,
    houses,
    remark,
    author_id: tx.user_id,
    at: tx.now,
    last_serial: db.last_serial,
  })

  id
}

const max_other_exceptions = 100

// A volunteer may name a door that they skipped without knowing whether it subscribes. But everyone
// downloads each report, so there's a limit on those that don't.
fn check_exceptions(db: State, street_id: Str, street_name: Str, exceptions: [Term]) {
  others = exceptions.count(term => not db.has_subscriber(street_id, term))
  if others > max_other_exceptions {
    fail calls.invalid(
      "{others.with_commas()} of those exceptions aren't subscribers on {street_name}, and a report can have at most {max_other_exceptions} such. List just the subscribers that you skipped."
    )
  }
}

export mutation withdraw(edit db: State, edit tx: Tx, round_id: Text, id: Text) {
  _ = access.open_round(db, round_id)
  report = db.reports.get((round_id, id)) else fail calls.not_found("There's no such report.")
  if not access.may_take_back(tx.user_id, tx.role, report.author_id) {
    fail calls.forbidden("Only its author or the secretary can withdraw a report.")
  }

  if report.withdrawn_by is not none { return }
  db.reports.put((round_id, id), Report { ..report, withdrawn_by: tx.user_id })
}

pub data Listed {
  key id: Text,
  description: Text,
  houses: List<House>,
  remark: Text,
  author: Text,
  at: Moment,
  withdrawn_by: Text?,
  may_withdraw: Bool,
}

// A round's reports, newest first.
export query list(user: User, db: State, round_id: Text) -> List<Listed> {
  is_open = access.round(db, user.role, round_id).closing is none
  db.reports.all().under(round_id).reversed().to_list().map((((_, id), report)) => Listed {
    id,
    description: report.walk.describe(access.street(db, report.street_id).name),
    houses: report.houses,
    remark: report.remark,
    author: account.name_of(db, report.author_id),
    at: report.at,
    withdrawn_by: report.withdrawn_by.map(person_id => account.name_of(db, person_id)),
    may_withdraw: is_open
      and report.withdrawn_by is none
      and access.may_take_back(user.id, user.role, report.author_id),
  })
}
