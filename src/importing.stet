// Adding many households at once.
import calls
import server/backend { Staff, Tx }
import ../share/address { Address, AddressKey, StreetName }
import ../share/address_list
import ./state { State, Street, adds_no_twin }

// Returns how many were new. Those that are already listed are left as they are.
export mutation add_list(
  _: Staff,
  edit db: State,
  edit tx: Tx,
  text: Text,
  has_notes: Bool = false,
  has_names: Bool = false,
) -> Int {
  // Nothing becomes a note for volunteers unless the secretary has said that the list has notes.
  claim has_notes or adds_no_note(old db, db)

  // Nor does anything become a flat's label or a house's name, unless it's said to have those.
  claim has_names or adds_no_name(old db, db)

  // A house that's already listed keeps its place, however the list spells it.
  claim leaves_households_alone(old db, db) and adds_no_twin(old db, db)

  add_lines(edit db, edit tx, text, has_notes, has_names)
}

spec fn adds_no_name(before: State, after: State) -> Bool {
  every key: AddressKey {
    if after.households.row(key) is some(household) and household.address.house.name != "" {
      before.households.row(key) == household
    }
  }
}

spec fn leaves_households_alone(before: State, after: State) -> Bool {
  every key: AddressKey {
    before.households.row(key) is none or after.households.row(key) == before.households.row(key)
  }
}

spec fn adds_no_note(before: State, after: State) -> Bool {
  every key: AddressKey {
    (after.households.row(key)?.note else "") == (before.households.row(key)?.note else "")
  }
}

const sample_village: Str = embed "sample_village.csv"

export mutation load_sample(_: Staff, edit db: State, edit tx: Tx) {
  if db.streets.size() > 0 {
    fail calls.invalid("The sample village can only be loaded into an empty address book.")
  }

  db.streets.insert(tx.new_id(), Street { name: "The Green", numbering: :in_sequence })
  _ = add_lines(edit db, edit tx, sample_village, has_notes: true, has_names: false)
}

fn add_lines(edit db: State, edit tx: Tx, text: Str, has_notes: Bool, has_names: Bool) -> Int {
  var added = 0
  for line in address_list.parse(text, has_notes, has_names) {
    invariant has_names or adds_no_name(old db, db)
    invariant has_notes or adds_no_note(old db, db)
    invariant every key: Text {
      db.streets_spelled(key) <= max(1, (old db).streets_spelled(key))
    }

    invariant adds_no_twin(old db, db)
    invariant db.last_serial >= (old db).last_serial
    invariant every key: AddressKey {
      identical(db.households.row(key), (old db).households.row(key))
        or ((old db).households.row(key) is none
          and db.households.row(key) is some(joined)
          and joined.serial > (old db).last_serial)
    }

    address = Address {
      street_id: find_or_add_street(edit db, edit tx, line.street),
      house: line.house,
    }

    if db.house_as_saved(address) is not none { continue }
    db.add_household(address, line.name, line.note, tx.now, line.place)
    added += 1
  }

  added
}

fn find_or_add_street(edit db: State, edit tx: Tx, name: StreetName) -> Text {
  claim every key: Text {
    db.streets_spelled(key) <= max(1, (old db).streets_spelled(key))
  }

  if db.street_named(name) is some(id) { return id }
  address_list.check_new_street(name)
  id = tx.new_id()
  db.streets.insert(id, Street { name })
  id
}
