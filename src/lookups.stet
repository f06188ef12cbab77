// Finding rows. The mutations and rules.stet both use these, so a slip here would get past a rule.
// That's why they claim which rows they find.
part of state

// The ids of the accounts that have this name, however it's typed.
pub fn State.accounts_named(self, name: Str) -> List<Text> {
  claim every id: Text {
    result.has(id)
      == (@names.row(id) is some(saved) and user_name.key(saved) == user_name.key(name))
  }

  key = user_name.key(name)
  @names.all().to_list().filter(((_, saved)) => user_name.key(saved) == key).map(row => row.0)
}

// How many streets have a name with this `spelling.key`.
pub spec fn State.streets_spelled(self, key: Text) -> Int {
  @streets.rows_with(it => it.spelling, key).size()
}

// The id of the street that has this name, however it's typed. Of twins, it's the closer match.
pub fn State.street_named(self, name: Str) -> Text? {
  alike = @streets.all_with_key(it => it.spelling, spelling.key(name)).to_list()
  closest =
    alike.first_where(((_, street)) => unicode.name_key(street.name) == unicode.name_key(name))
  (closest else try alike.first()).0
}

// The subscriber's door at this address, however its label or its name is typed.
pub fn State.house_as_saved(self, address: Address) -> House? {
  claim if @households.has(address.key()) { result == address.house }
  claim if result is none and address.house.name != "" { @doors_spelled(address.spelling()) == 0 }

  if @households.has(address.key()) { return address.house }
  if address.house.name == "" { return none }
  (_, twin) = try @households.find(it => it.spelling, address.spelling())
  twin.address.house
}

// Every subscriber in the village.
pub fn State.listings(self) -> List<Listing> {
  claim result == @households.entries().map(((_, household)) => household.listing())

  @households.all().values().map(household => household.listing())
}

// A street's subscribers, in its order.
pub fn State.listings_on(self, street_id: Str) -> List<Listing> {
  claim if @is_valid() {
    every i in 0..result.size {
      every j in 0..i { result[i].house != result[j].house }
    }
  }

  claim every key: AddressKey {
    if key.0 == street_id and @households.row(key) is some(household) {
      result.has(household.listing())
    }
  }

  claim every listing in result {
    any key: AddressKey {
      key.0 == street_id and @households.row(key)?.listing() == listing
    }
  }

  claim every i in 1..result.size {
    result[i - 1].home().position() <= result[i].home().position()
  }

  rows = @households.all().under(street_id).to_list()
  spec keys = rows.map(row => row.0)
  prove every i in 0..rows.size {
    every j in 0..i { keys[i] != keys[j] }
  }

  prove every i in 0..rows.size {
    keys[i].0 == street_id and @households.row(keys[i]) == rows[i].1
  }

  rows.map(((_, household)) => household.listing()).sorted_by(it => it.home().position())
}

pub fn State.homes_on(self, street_id: Str) -> List<Home> {
  claim if @is_valid() { has_no_house_twice(result) }
  claim if @is_valid() {
    every door: Home {
      result.has(door)
        == (@households.row(Address { street_id, house: door.house }.key())?.listing().home()
          == door)
    }
  }

  @listings_on(street_id).map(listing => listing.home())
}

// A street's subscribers say where a walk's end is, just as the saved rows do.
pub proof fn ends_are_as_saved(db: State, street_id: Text, end: Term) {
  claim if db.is_valid() {
    end.home_among(db.homes_on(street_id)) == end_on(db, street_id, end)
  }
}

// Whether a term stands for any subscriber's door.
pub fn State.has_subscriber(self, street_id: Str, term: Term) -> Bool {
  claim result == (any name: Text {
    (term.takes_flats() or name == term.name)
      and @households.row((street_id, term.number, term.letter, name)) is not none
  })

  if term.takes_flats() {
    return @households.count_under((street_id, term.number, term.letter)) > 0
  }

  @households.has(Address { street_id, house: term.house() }.key())
}

pub fn State.open_round(self) -> (Text, Round)? { @rounds.find(it => it.status, "open") }

pub fn State.reports_on(self, round_id: Str, street_id: Str) -> List<Report> {
  claim every id: Text {
    if @reports.row((round_id, id)) is some(report) and report.street_id == street_id {
      result.has(report)
    }
  }

  claim every report in result {
    report.street_id == street_id and any id: Text { @reports.row((round_id, id)) == report }
  }

  @reports.all_with_key(it => it.street, (round_id, street_id)).values()
}

pub fn State.is_delivered(self, round_id: Str, address: Address) -> Bool {
  claim result
    == (@households.row(address.key()) is some(household)
      and @has_had_newsletter(round_id, household.listing()))

  household = @households.get(address.key()) else return false
  listing = household.listing()
  @reports_on(round_id, listing.street_id).any(report => report.delivers(listing))
}

pub fn State.is_in_a_round(self, street_id: Str) -> Bool {
  @reports.all().values().any(report => report.street_id == street_id)
    or @rounds.all().values().any(round => {
      closing = round.closing else return false
      closing.addresses.any(listing => listing.street_id == street_id)
    })
}
