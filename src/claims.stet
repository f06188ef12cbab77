// A volunteer claims a stretch to say that they'll walk it, so that nobody else sets out to.
import calls
import server/backend { Tx, User }
import ../share/address { Address, AddressKey }
import ../share/house { House }
import ../share/stretch
import ./access
import ./account
import ./state { Claim, State }

// A refusal saves nothing, so this takes all of the doors or none.
export mutation add(
  edit db: State,
  edit tx: Tx,
  round_id: Text,
  street_id: Text,
  houses: List<House>,
) {
  _ = access.open_round(db, round_id)
  street = access.street(db, street_id)
  homes = houses.map(house => {
    household = db.households.get(Address { street_id, house }.key())
      else fail calls.invalid("{house.on(street.name)} no longer subscribes.")
    household.listing().home()
  })

  if stretch.group(homes, street.numbering).size != 1 {
    fail calls.invalid("Those doors aren't one stretch. Choose one from the list.")
  }

  id = tx.new_id()
  for house in houses {
    invariant every key: AddressKey {
      identical(db.claims.row(key), (old db).claims.row(key))
        or (db.claims.row(key) is some(made)
          and (old db).claims.row(key) is none
          and made.holder_id == tx.user_id
          and made.round_id == round_id
          and key == made.address.key()
          and (old db).households.has(key)
          and not (old db).is_delivered(round_id, made.address))
    }

    address = Address { street_id, house }
    check_free(db, round_id, address, house.on(street.name))
    db.claims.insert(address.key(), Claim {
      id,
      round_id,
      address,
      holder_id: tx.user_id,
      at: tx.now,
    })
  }
}

fn check_free(db: State, round_id: Str, address: Address, label: Str) {
  // The rules would hold if every claim were refused, so this says exactly when a door can be had.
  claim succeeds
    == (db.households.has(address.key())
      and not db.claims.has(address.key())
      and not db.is_delivered(round_id, address))

  if not db.households.has(address.key()) { fail calls.invalid("{label} no longer subscribes.") }
  if db.is_delivered(round_id, address) {
    fail calls.invalid("{label} has already had its newsletter.")
  }

  if db.claims.get(address.key()) is some(held) {
    fail calls.invalid("{account.name_of(db, held.holder_id)} has already claimed {label}.")
  }
}

export mutation release(edit db: State, edit tx: Tx, id: Text) {
  for key in db.claims.all_with_key(it => it.id, id).keys() {
    invariant every other: AddressKey {
      identical(db.claims.row(other), (old db).claims.row(other))
        or (db.claims.row(other) is none
          and (old db).claims.row(other) is some(was)
          and access.may_take_back(tx.user_id, tx.role, was.holder_id))
    }

    held = db.claims.get(key) else continue
    if not access.may_take_back(tx.user_id, tx.role, held.holder_id) {
      fail calls.forbidden("Only its holder or the secretary can release a claim.")
    }

    db.claims.remove(key)
  }
}

pub data Listed {
  key id: Text,
  street_id: Text,
  houses: List<House> = [],
  holder: Text,
  at: Moment,
  is_mine: Bool,
  may_release: Bool,
}

// The claims that still have doors to do, oldest first.
export query list(user: User, db: State) -> List<Listed> {
  var by_id = Map<Text, Listed>()
  for held in db.claims.all_by(it => it.id).values() {
    if db.is_delivered(held.round_id, held.address) { continue }
    edit listed = by_id.get_or_insert(held.id, Listed {
      id: held.id,
      street_id: held.address.street_id,
      holder: account.name_of(db, held.holder_id),
      at: held.at,
      is_mine: held.holder_id == user.id,
      may_release: access.may_take_back(user.id, user.role, held.holder_id),
    })

    listed.houses.push(held.address.house)
  }

  by_id.values()
}
