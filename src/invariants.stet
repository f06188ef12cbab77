// What's true of the saved rows at every moment, however they came to be there. `is_valid` says it
// for the proofs, and the functions below it test the rows that a change has touched.
part of state

pub spec fn State.is_valid(self) -> Bool {
  @has_valid_households() and @has_valid_claims() and @has_valid_records()
}

// A household is saved under its own address, so no door can be listed twice.
spec fn State.has_valid_households(self) -> Bool {
  every key: AddressKey {
    if @households.row(key) is some(household) {
      key == household.address.key()
        and @streets.row(key.0) is not none
        and household.serial <= @last_serial
    }
  }
}

// Claims are kept by door alone, so one that was left behind would block it in the next round.
spec fn State.has_valid_claims(self) -> Bool {
  every key: AddressKey {
    if @claims.row(key) is some(held) {
      key == held.address.key()
        and @households.row(key) is not none
        and @rounds.row(held.round_id) is some(round)
        and round.closing is none
    }
  }
}

// A round's figures are added up street by street, so they'd fall if one of its streets went.
spec fn State.has_valid_records(self) -> Bool {
  (every id: Text {
    if @rounds.row(id)?.closing is some(closing) {
      every listing in closing.addresses { @streets.row(listing.street_id) is not none }
    }
  })
    and (every key: (Text, Text) {
      if @reports.row(key) is some(report) {
        @streets.row(report.street_id) is not none and report.last_serial <= @last_serial
      }
    })
}

pub proof fn new_state_is_valid() { claim State {}.is_valid() }

// Each of these is given none for a row that has been removed.

fn household_fits(db: State, key: AddressKey, row: Household?) -> Bool {
  household = row else return not db.claims.has(key)
  key == household.address.key() and db.streets.has(key.0) and household.serial <= db.last_serial
}

fn claim_fits(db: State, key: AddressKey, row: Claim?) -> Bool {
  held = row else return true
  key == held.address.key() and db.households.has(key) and is_open(db, held.round_id)
}

fn round_fits(db: State, row: Round?) -> Bool {
  closing = row?.closing else return true
  closing.addresses.all(listing => db.streets.has(listing.street_id))
}

fn report_fits(db: State, row: Report?) -> Bool {
  report = row else return true
  db.streets.has(report.street_id) and report.last_serial <= db.last_serial
}

fn is_unused(db: State, street_id: Str) -> Bool {
  db.households.count_under(street_id) == 0 and not db.is_in_a_round(street_id)
}

fn has_no_claims(db: State, round_id: Str) -> Bool {
  db.claims.all().values().all(held => held.round_id != round_id)
}
