// The secretary's list of subscribing households.
import calls { Edit, Seen }
import server/backend { Staff, Tx }
import ../share/address { Address, Note, SubscriberName }
import ../share/house
import ./access
import ./state { Household, State }

pub data Details { name: SubscriberName, note: Note = "" }
pub data Listed { address: Address, street: Text, details: Details }

fn listed(db: State, staff: Staff, household: Household) -> Listed {
  address = household.address
  Listed {
    address,
    street: access.street(db, address.street_id).name,
    details: Details { name: access.subscriber_name(db, staff, address), note: household.note },
  }
}

export query list(staff: Staff, db: State) -> List<Listed> {
  db.households.all().values().map(household => listed(db, staff, household))
}

export mutation add(
  _: Staff,
  edit db: State,
  edit tx: Tx,
  street_id: Text,
  number: Text,
  details: Details,
) {
  street = access.street(db, street_id)
  door = house.parse(number)
    else fail calls.invalid("Enter a house number, such as 17 or 17A.", field: "number")
  address = Address { street_id, house: door }
  if db.households.has(address.key()) {
    fail calls.invalid("{door.label()} {street.name} is already on the list.", field: "number")
  }

  db.add_household(address, details.name, details.note, tx.now)
}

export mutation change(
  staff: Staff,
  edit db: State,
  address: Address,
  details: Edit<Details>,
) -> Details {
  saved = access.household(db, address)
  changed = details.over(listed(db, staff, saved).details)
  db.put_household(Household { ..saved, address, note: changed.note }, changed.name)
  changed
}

export mutation remove(staff: Staff, edit db: State, seen: Seen<Listed>) {
  address = seen.value.address
  seen.check_unchanged(listed(db, staff, access.household(db, address)))
  db.households.remove(address.key())
  db.subscribers.remove(address.key())
  db.claims.remove(address.key())
}
