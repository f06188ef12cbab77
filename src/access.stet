// Who may see and do what. Everyone who is signed in was invited, and may see the open round. An
// export that takes `Staff` is for secretaries alone. Whatever is finer than that is decided here.
import calls
import ./state { State, Street }

pub fn street(db: State, id: Str) -> Street {
  db.streets.get(id) else fail calls.not_found("That street is no longer on the list.")
}
