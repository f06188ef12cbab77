// The secretary's list of subscribing households.
import calls { Edit, Seen }
import server/backend { Staff, Tx }
import ../share/address { Address, Note, SubscriberName }
import ../share/house
import ../share/house { House, HouseNumber }
import ./access
import ./state { Household, State, adds_no_twin }

// `place` is the number that a named house is placed after, as it's typed.
pub data Details { name: SubscriberName, note: Note = "", place: Text = "" }

pub data Listed { address: Address, street: Text, details: Details }

fn listed(db: State, staff: Staff, household: Household) -> Listed {
  address = household.address
  Listed {
    address,
    street: access.street(db, address.street_id).name,
    details: Details {
      name: access.subscriber_name(db, staff, address),
      note: household.note,
      place: household.place?.label() else "",
    },
  }
}

// Each street's households are together, in its order.
export query list(staff: Staff, db: State) -> List<Listed> {
  db.households.all()
    .values()
    .sorted_by(it => (it.address.street_id[..], it.listing().home().position()))
    .map(household => listed(db, staff, household))
}

// A flat has a number and a label. With no number, the label is a house's name.
export mutation add(
  _: Staff,
  edit db: State,
  edit tx: Tx,
  street_id: Text,
  number: Text,
  details: Details,
  label: Text = "",
) {
  claim adds_no_twin(old db, db)

  street = access.street(db, street_id)
  address = Address { street_id, house: read_door(number, label) }
  if db.house_as_saved(address) is some(twin) {
    field = if label == "" { "number" } else { "label" }
    fail calls.invalid("{twin.on(street.name)} is already on the list.", field: field)
  }

  place = read_place(address.house, details.place)
  db.add_household(address, details.name, details.note, tx.now, place)
}

fn read_door(number: Str, label: Str) -> House {
  door = house.parse_door(number, label) catch bad {
    fail calls.invalid("A house name or a flat's label {bad.rule}.", field: "label")
  }

  door else fail calls.invalid("Enter a house number, such as 17 or 17A.", field: "number")
}

fn read_place(door: House, after: Str) -> HouseNumber? {
  if after.is_blank() { return none }
  if not door.is_named() {
    fail calls.invalid("Only a house with no number can be placed after one.", field: "place")
  }

  place = house.parse(after)
    else fail calls.invalid("Enter a number such as 17 or 17A, or leave it blank.", field: "place")
  place
}

export mutation change(
  staff: Staff,
  edit db: State,
  address: Address,
  details: Edit<Details>,
) -> Details {
  saved = access.household(db, address)
  changed = details.over(listed(db, staff, saved).details)
  place = read_place(address.house, changed.place)
  db.put_household(Household { ..saved, address, note: changed.note, place }, changed.name)
  Details { ..changed, place: place?.label() else "" }
}

export mutation remove(staff: Staff, edit db: State, seen: Seen<Listed>) {
  address = seen.value.address
  seen.check_unchanged(listed(db, staff, access.household(db, address)))
  db.households.remove(address.key())
  db.subscribers.remove(address.key())
  db.claims.remove(address.key())
}
