// The secretary opens a round for each issue, and closes it when the walking is done.
import calls { Edit, Seen }
import fields
import time
import server/backend { Staff, Tx }
import ../share/round { Issue }
import ./access
import ./board
import ./state { Closing, Listing, Round, State }

export mutation open(_: Staff, edit db: State, edit tx: Tx, issue: Issue) -> Text {
  check_none_open(db)
  check_not_past(issue.due, tx.now)
  id = tx.new_id()
  db.rounds.insert(id, Round { issue, opened_at: tx.now, last_serial: db.last_serial })
  id
}

export mutation change(
  _: Staff,
  edit db: State,
  edit tx: Tx,
  id: Text,
  issue: Edit<Issue>,
) -> Issue {
  saved = access.open_round(db, id)
  changed = issue.over(saved.issue)
  if changed.due != saved.issue.due { check_not_past(changed.due, tx.now) }
  db.rounds.put(id, Round { ..saved, issue: changed })
  changed
}

export mutation close(_: Staff, edit db: State, edit tx: Tx, id: Text) {
  saved = access.open_round(db, id)
  addresses = db.listings()
  db.rounds.put(id, Round { ..saved, closing: Closing { at: tx.now, addresses } })
  db.free_doors(db.claims.all().keys())
}

// How today's households differ from those that a round closed with. One that has replaced another
// at the same door counts as one of each.
pub data Reopening { round_id: Text, joined: Int, left: Int }

export query reopening(_: Staff, db: State, id: Text) -> Reopening { reopening_of(db, id) }

// The addresses that the round closed with are gone after this, so it has to be as it was `seen`.
export mutation reopen(_: Staff, edit db: State, seen: Seen<Reopening>) {
  id = seen.value.round_id
  seen.check_unchanged(
    reopening_of(db, id),
    message: "The addresses have just changed. Press Reopen again to see how.",
  )
  _ = db.rounds.update(id, saved => { saved.closing = none })
}

// Fails if the round can't be reopened.
fn reopening_of(db: State, id: Str) -> Reopening {
  check_none_open(db)
  saved = db.rounds.get(id) else fail calls.not_found("There's no such round.")
  if db.rounds.all().after(id).count() > 0 {
    fail calls.invalid("Only the latest round can be reopened.")
  }

  ended_with = saved.closing?.addresses else panic("no round is open")

  // A house that has only changed its place is the same household.
  today = Set.of(db.listings().map(listing => Listing { ..listing, place: none }))
  stayed = ended_with.count(listing => today.has(Listing { ..listing, place: none }))
  Reopening { round_id: id, joined: today.size - stayed, left: ended_with.size - stayed }
}

pub data Summary { id: Text, title: Text, closed_at: Moment, delivered: Int, missed: Int }

pub Summary is fields.Fields

// The closed rounds, newest first.
export query closed(_: Staff, db: State) -> List<Summary> {
  db.rounds.all().reversed().to_list().filter_map(((id, saved)) => {
    closed_at = try saved.closing?.at
    ended = board.of(db, id, saved)
    Summary {
      id,
      title: saved.issue.title,
      closed_at,
      delivered: ended.count(:delivered),
      missed: ended.count(:missed),
    }
  })
}

fn check_none_open(db: State) {
  if db.open_round() is some((_, other)) {
    fail calls.invalid("“{other.issue.title}” is open, and there can be only one round at a time.")
  }
}

// The server doesn't know the village's time zone, so a day has passed once it has everywhere.
fn check_not_past(due: time.Date, now: Moment) {
  if due < time.date(now - 12h) {
    fail calls.invalid("That date has already passed.", field: "due")
  }
}
