// The tests that `State.rules` makes of every change. Each compares the State before and after.
part of state

// Whether a change keeps clear of all that's the secretary's to change.
fn leaves_office_alone(before: State, after: State, user_id: Str) -> Bool {
  after.names.all_changes(before.names, (id, _, _) => id == user_id)
    and after.streets.all_changes(before.streets, (_, _, _) => false)
    and after.households.all_changes(before.households, (_, _, _) => false)
    and after.subscribers.all_changes(before.subscribers, (_, _, _) => false)
    and after.rounds.all_changes(before.rounds, (_, _, _) => false)
}

fn keeps_closed_rounds(before: State, after: State) -> Bool {
  after.rounds.all_changes(before.rounds, (_, old_round, new_round) => {
    was = old_round else return true
    if was.closing is none {
      new_round is not none
    } else {
      new_round == Round { ..was, closing: none }
    }
  })
}
