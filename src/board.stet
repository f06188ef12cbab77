// Gathers how a round stands, street by street.
import unicode
import server/backend { Staff }
import ../share/address { Address, AddressKey }
import ../share/home { comes_before }
import ../share/standing { Board, Status }
import ../share/standing
import ./access
import ./account
import ./state { Listing, Round, State, Street }
import ./tally { DoorDetails, Tally, offers_its_missed_doors }

// This is none between rounds.
export query current(db: State) -> Board? {
  (id, round) = try db.open_round()
  of(db, id, round)
}

export query one(staff: Staff, db: State, round_id: Text) -> Board {
  of(db, round_id, access.round(db, staff.role, round_id))
}

pub fn of(db: State, round_id: Str, round: Round) -> Board {
  claim if db.is_valid() {
    every street in result.streets { is_as_saved(db, round_id, round, street) }
  }

  claim if db.is_valid() and round.closing is none {
    every street in result.streets { has_no_door_twice(street) }
  }

  claim every street in result.streets { offers_its_missed_doors(street) }
  claim every street in result.streets { is_in_street_order(street) }

  // A door is known by its street, so no street is shown twice or under another's name.
  claim every i in 0..result.streets.size {
    every j in 0..i { result.streets[i].id != result.streets[j].id }
  }

  claim every street in result.streets {
    db.streets.row(street.id) is some(saved)
      and street.name == saved.name
      and street.numbering == saved.numbering
  }

  // No street that has a subscriber is left out.
  claim if db.is_valid() {
    every listing: Listing {
      if takes_part(db, round, listing) and db.streets.row(listing.street_id) is not none {
        any street in result.streets { street.id == listing.street_id }
      }
    }
  }

  by_id = db.streets.all().to_list()
  spec keys = by_id.map(row => row.0)
  prove every i in 0..by_id.size {
    every j in 0..i { keys[i] != keys[j] }
  }

  listed = by_id.sorted_by(((_, street)) => unicode.name_key(street.name))
  prove every id: Text {
    if db.streets.row(id) is some(street) { listed.has((id, street)) }
  }

  spec ids = listed.map(row => row.0)
  prove every i in 0..listed.size {
    every j in 0..i { ids[i] != ids[j] }
  }

  streets = listed.map(((id, street)) => street_in(db, round_id, round, id, street))
  prove every i in 0..streets.size {
    every j in 0..i { streets[i].id != streets[j].id }
  }

  Board {
    round_id,
    issue: round.issue,
    closed_at: round.closing?.at,
    streets: streets.filter(street => not street.doors.is_empty()),
  }
}

spec fn key_of(listing: Listing) -> AddressKey {
  (listing.street_id, listing.house.number, listing.house.letter, listing.house.name)
}

// An open round follows the address book, and a closed one the addresses that it ended with.
spec fn takes_part(db: State, round: Round, listing: Listing) -> Bool {
  if round.closing is some(closing) { return closing.addresses.has(listing) }
  db.households.row(key_of(listing)) is some(household)
    and household.serial == listing.serial
    and household.place == listing.place
}

spec fn saved_status(db: State, round_id: Str, listing: Listing) -> Status {
  if db.has_had_newsletter(round_id, listing) { return :delivered }
  held = db.claims.row(key_of(listing))
  if held?.round_id == round_id { :claimed } else { :missed }
}

// The street's doors are its households in this round, and each stands as the saved rows say.
spec fn is_as_saved(db: State, round_id: Str, round: Round, street: standing.Street) -> Bool {
  (every listing: Listing {
    if listing.street_id == street.id and takes_part(db, round, listing) {
      any door in street.doors {
        door.home() == listing.home() and door.status == saved_status(db, round_id, listing)
      }
    }
  })
    and every door in street.doors {
      any listing: Listing {
        listing.street_id == street.id
          and takes_part(db, round, listing)
          and door.home() == listing.home()
          and door.status == saved_status(db, round_id, listing)
      }
    }
}

spec fn has_no_door_twice(street: standing.Street) -> Bool {
  every i in 0..street.doors.size {
    every j in 0..i { street.doors[i].house != street.doors[j].house }
  }
}

spec fn is_in_street_order(street: standing.Street) -> Bool {
  every i in 1..street.doors.size {
    not comes_before(street.doors[i].home(), street.doors[i - 1].home())
  }
}

fn tally_of(db: State, round_id: Str, street_id: Str) -> Tally {
  claim if db.is_valid() {
    every listing: Listing {
      if listing.street_id == street_id {
        result.status(listing) == saved_status(db, round_id, listing)
      }
    }
  }

  Tally {
    reports: db.reports_on(round_id, street_id),
    claims: db.claims.all().under(street_id).values().filter(held => held.round_id == round_id),
  }
}

fn street_in(
  db: State,
  round_id: Str,
  round: Round,
  street_id: Str,
  street: Street,
) -> standing.Street {
  claim result.id == street_id
  claim result.name == street.name and result.numbering == street.numbering
  claim if db.is_valid() { is_as_saved(db, round_id, round, result) }
  claim if db.is_valid() and round.closing is none { has_no_door_twice(result) }
  claim offers_its_missed_doors(result)
  claim is_in_street_order(result)

  done = tally_of(db, round_id, street_id)
  details = listings_in(db, round, street_id).map(listing => {
    household = if round.closing is none {
      db.households.get(Address { street_id, house: listing.house }.key())
    } else {
      none
    }

    DoorDetails {
      listing,
      people: done.people_at(listing).map(id => account.name_of(db, id)),
      note: household?.note else "",
      is_new: household is some(found) and round.opened_before(found),
    }
  })

  done.street(street_id, street, details)
}

fn listings_in(db: State, round: Round, street_id: Str) -> List<Listing> {
  claim if db.is_valid() {
    every listing: Listing {
      result.has(listing) == (listing.street_id == street_id and takes_part(db, round, listing))
    }
  }

  claim every i in 1..result.size {
    result[i - 1].home().position() <= result[i].home().position()
  }

  closing = round.closing else return db.listings_on(street_id)
  closing.addresses.filter(it => it.street_id == street_id).sorted_by(it => it.home().position())
}
