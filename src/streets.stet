// The secretary's list of streets.
import calls { Edit }
import server/backend { Staff, Tx }
import ../share/address { Numbering, StreetName }
import ./access
import ./state { State, Street }

pub data Details { name: StreetName, numbering: Numbering = :odd_and_even }

pub data Listed { key id: Text, details: Details, household_count: Int }

fn Details.new(street: Street) -> Details {
  Details { name: street.name, numbering: street.numbering }
}

export query list(_: Staff, db: State) -> List<Listed> {
  db.streets.all_by(it => it.name).map(row => Listed {
    id: row.key(),
    details: Details(row.value()),
    household_count: db.households.count_under(row.key()),
  })
}

export mutation add(_: Staff, edit db: State, edit tx: Tx, details: Details) -> Text {
  id = tx.new_id()
  check_name_is_free(db, id, details.name)
  db.streets.insert(id, Street { name: details.name, numbering: details.numbering })
  id
}

export mutation change(_: Staff, edit db: State, id: Text, details: Edit<Details>) -> Details {
  changed = details.over(Details(access.street(db, id)))
  check_name_is_free(db, id, changed.name)
  db.streets.put(id, Street { name: changed.name, numbering: changed.numbering })
  changed
}

export mutation remove(_: Staff, edit db: State, id: Text) {
  street = access.street(db, id)
  if db.households.count_under(id) > 0 {
    fail calls.invalid("{street.name} still has subscribers.")
  }

  if db.is_in_a_round(id) {
    fail calls.invalid("{street.name} is part of a round's record, so it has to stay.")
  }

  db.streets.remove(id)
}

fn check_name_is_free(db: State, id: Str, name: Str) {
  if db.street_named(name) is some(other_id) and other_id != id {
    fail calls.invalid("{access.street(db, other_id).name} is already on the list.", field: "name")
  }
}
