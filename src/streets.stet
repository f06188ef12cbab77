// The secretary's list of streets.
import calls
import unicode
import server/backend { Staff, Tx }
import ../share/address { Numbering, StreetName }
import ./state { State, Street }

pub data Details { name: StreetName, numbering: Numbering = :odd_and_even }

export mutation add(_: Staff, edit db: State, edit tx: Tx, details: Details) -> Text {
  id = tx.new_id()
  check_name_is_free(db, id, details.name)
  db.streets.insert(id, Street { name: details.name, numbering: details.numbering })
  id
}

fn check_name_is_free(db: State, id: Str, name: Str) {
  if db.streets.find(it => it.name, unicode.name_key(name)) is some((other_id, other))
      and other_id != id {
    fail calls.invalid("{other.name} is already on the list.", field: "name")
  }
}
