// Gathers how a round stands, street by street.
import server/backend { Staff }
import ../share/address { Address }
import ../share/standing { Board }
import ../share/standing
import ./access
import ./account
import ./state { Listing, Round, State, Street }
import ./tally { Entry, Tally }

// This is none between rounds.
export query current(db: State) -> Board? {
  (id, round) = try db.open_round()
  of(db, id, round)
}

export query one(staff: Staff, db: State, round_id: Text) -> Board {
  of(db, round_id, access.round(db, staff.role, round_id))
}

pub fn of(db: State, round_id: Str, round: Round) -> Board {
  streets = db.streets
    .all_by(it => it.name)
    .map(row => street_in(db, round_id, round, row.key(), row.value()))
  Board {
    round_id,
    issue: round.issue,
    closed_at: round.closing?.at,
    streets: streets.filter(street => not street.doors.is_empty()),
  }
}

fn tally_of(db: State, round_id: Str, street_id: Str) -> Tally {
  Tally {
    reports: db.reports_on(round_id, street_id),
    claims: db.claims.all().under(street_id).values().filter(held => held.round_id == round_id),
  }
}

fn street_in(
  db: State,
  round_id: Str,
  round: Round,
  street_id: Str,
  street: Street,
) -> standing.Street {
  done = tally_of(db, round_id, street_id)
  entries = listings_in(db, round, street_id).map(listing => {
    household = if round.closing is none {
      db.households.get(Address { street_id, house: listing.house }.key())
    } else {
      none
    }

    Entry {
      listing,
      people: done.people_at(listing).map(id => account.name_of(db, id)),
      note: household?.note else "",
      is_new: household is some(found) and found.added_at > round.opened_at,
    }
  })

  done.street(street_id, street, entries)
}

fn listings_in(db: State, round: Round, street_id: Str) -> List<Listing> {
  closing = round.closing else return db.listings_on(street_id)
  closing.addresses.filter(it => it.street_id == street_id)
}
