// The tests that `State.rules` makes of every change. Each compares the State before and after.
part of state

// Whether a change keeps clear of all that's the secretary's to change.
fn leaves_office_alone(before: State, after: State, user_id: Str) -> Bool {
  after.names.all_changes(before.names, (id, _, _) => id == user_id)
    and after.streets.all_changes(before.streets, (_, _, _) => false)
    and after.households.all_changes(before.households, (_, _, _) => false)
    and after.subscribers.all_changes(before.subscribers, (_, _, _) => false)
}
