// Who may see and do what. Everyone who is signed in was invited, and may see the open round. An
// export that takes `Staff` is for secretaries alone. Whatever is finer than that is decided here.
import calls
import server/backend { Staff }
import server/private_rows
import ../share/address { Address, SubscriberName }
import ./roles { Role }
import ./state { Household, Round, State, Street }

pub fn street(db: State, id: Str) -> Street {
  db.streets.get(id) else fail calls.not_found("That street is no longer on the list.")
}

pub fn household(db: State, address: Address) -> Household {
  db.households.get(address.key())
    else fail calls.not_found("That household is no longer on the list.")
}

// This is the only way to a subscriber's name, as the claim in main.stet says.
pub fn subscriber_name(db: State, staff: Staff, address: Address) -> SubscriberName {
  claim if succeeds { staff.role >= Role.secretary.rank() }

  if staff.role < Role.secretary.rank() {
    fail calls.forbidden("Only the secretary can see who subscribes.")
  }

  stored = db.subscribers.get(address.key()) else panic("each household has a subscriber")
  stored.read(private_rows.read_as(stored.owner))?.name else panic("the reader is its owner's")
}

pub fn round(db: State, rank: Int, id: Str) -> Round {
  claim succeeds
    == (db.rounds.row(id) is some(saved)
      and (saved.closing is none or rank >= Role.secretary.rank()))

  found = db.rounds.get(id) else fail calls.not_found("There's no such round.")
  if found.closing is not none and not roles.is_secretary(rank) {
    fail calls.forbidden("Only the secretary can look at a closed round.")
  }

  found
}

// Each change names its round, so a screen that was left open can't write into the next one.
pub fn open_round(db: State, id: Str) -> Round {
  found = db.rounds.get(id) else fail calls.not_found("There's no such round.")
  if found.closing is not none { fail calls.invalid("“{found.issue.title}” has been closed.") }
  found
}

// Whether someone may withdraw a report, or release a claim, that `owner_id` made.
pub fn may_take_back(user_id: Str, rank: Int, owner_id: Str) -> Bool {
  user_id == owner_id or roles.is_secretary(rank)
}
