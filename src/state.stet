// What the server saves, and the rules that it follows. Rows are held in memory, and each change is
// synced to a log on disk before the reply is sent.
part invariants
part lookups
part promises
part rules

import unicode
import server/members
import server/private_rows { Private }
import server/saved_state { Tx }
import server/store
import ../share/address {
  Address, AddressKey, AddressSpelling, Note, Numbering, StreetName, SubscriberName,
}
import ../share/home { Home, has_no_house_twice }
import ../share/house { House, HouseNumber }
import ../share/round { Issue }
import ../share/spelling
import ../share/term { Term }
import ../share/walk { Walk, door_order }
import ./roles { Role }
import ./user_name

// A form shows the message that follows each `where`.
pub type UserName = Text
  where not it.is_blank() and it.char_count() <= 100, "Enter a name of up to 100 characters."

pub data Street { name: StreetName, numbering: Numbering = :odd_and_even }

// `spelling` isn't unique, or the server couldn't start on twins that an earlier release let in.
// A rule keeps new ones out.
pub data StreetIndexes { name: store.Index<Text>, spelling: store.Index<Text> }

pub StreetIndexes is store.Indexes<Text, Street> {
  fn add_keys(edit self, _id: Text, row: Street) {
    @name.add_unique(unicode.name_key(row.name))
    @spelling.add(spelling.key(row.name))
  }
}

// What a volunteer needs to find a letterbox. Who lives behind it is kept apart, and is private.
// Households are numbered as they're added, and `serial` tells one from the next at the same door.
// It's 0 for those that were saved before they were numbered. `place` is the number that a named
// house comes after.
pub data Household {
  address: Address,
  note: Note,
  added_at: Moment,
  serial: Int = 0,
  place: HouseNumber? = none,
}

pub data Subscriber { name: SubscriberName }

// A table's key has a label or a name as it was spelled, and this finds it by any other spelling.
// It's unique, so the store refuses a twin.
pub data HouseholdIndexes { spelling: store.Index<AddressSpelling> }

pub HouseholdIndexes is store.Indexes<AddressKey, Household> {
  fn add_keys(edit self, _key: AddressKey, row: Household) {
    if row.address.house.name != "" { @spelling.add_unique(row.address.spelling()) }
  }
}

// All that a round needs to know of a household.
pub data Listing { street_id: Text, house: House, serial: Int = 0, place: HouseNumber? = none }

pub fn Listing.home(self) -> Home {
  claim result.house == @house and result.place == @place and result.serial == @serial

  Home { house: @house, place: @place, serial: @serial }
}

pub fn Household.listing(self) -> Listing {
  // The code and its rules both call this, so only this claim would notice a slip in it.
  claim Address { street_id: result.street_id, house: result.house } == @address
  claim result.serial == @serial and result.place == @place

  Listing { street_id: @address.street_id, house: @address.house, serial: @serial, place: @place }
}

// `last_serial` says which households there had been when the round opened. It's none for a round
// that was saved before that was kept.
pub data Round {
  issue: Issue,
  opened_at: Moment,
  closing: Closing? = none,
  last_serial: Int? = none,
}

// The clock can be put back, so it's only asked where there's nothing else to go by.
pub fn Round.opened_before(self, household: Household) -> Bool {
  last_serial = @last_serial else return household.added_at > @opened_at
  household.serial > last_serial
}

// An open round follows the address book. A closed one keeps the addresses that it ended with.
pub data Closing { at: Moment, addresses: List<Listing> }

pub data RoundIndexes { status: store.Index<Text> }

// The key is unique, so the store refuses a second open round.
pub RoundIndexes is store.Indexes<Text, Round> {
  fn add_keys(edit self, _id: Text, row: Round) {
    if row.closing is none { @status.add_unique("open") }
  }
}

// `houses` is the subscribers that the walk covered when it was reported. Someone who subscribes
// later isn't covered, since the volunteer didn't know of them. They may have moved into one of
// those houses, so `last_serial` says which households there had been by then.
pub data Report {
  street_id: Text,
  walk: Walk,
  houses: List<House>,
  remark: Note,
  author_id: Text,
  at: Moment,
  withdrawn_by: Text? = none,
  last_serial: Int = 0,
}

pub fn Report.delivers(self, listing: Listing) -> Bool {
  @withdrawn_by is none and @houses.has(listing.house) and listing.serial <= @last_serial
}

pub data ReportIndexes { street: store.Index<(Text, Text)> }

pub ReportIndexes is store.Indexes<(Text, Text), Report> {
  fn add_keys(edit self, key: (Text, Text), row: Report) { @street.add((key.0, row.street_id)) }
}

// There's a row for each claimed door, and those that were claimed together share an id. A row
// outlasts a delivery, so the claim stands again if that report is withdrawn.
pub data Claim { id: Text, round_id: Text, address: Address, holder_id: Text, at: Moment }

pub data ClaimIndexes { id: store.Index<Text>, holder: store.Index<Text> }

pub ClaimIndexes is store.Indexes<AddressKey, Claim> {
  fn add_keys(edit self, _key: AddressKey, row: Claim) {
    @id.add(row.id)
    @holder.add(row.holder_id)
  }
}

pub type State {
  // By user id. Show these to others, and not email addresses.
  pub names: store.Table<Text, UserName> = store.Table(),
  pub streets: store.Table<Text, Street, store.InMemory, StreetIndexes> = store.Table(),  // by id
  pub households: store.Table<AddressKey, Household, store.InMemory, HouseholdIndexes> =
    store.Table(),
  pub last_serial: Int = 0,  // of the latest household to be added, even if it has left since
  pub subscribers: store.Table<AddressKey, Private<Subscriber>> = store.Table(),
  pub rounds: store.Table<Text, Round, store.InMemory, RoundIndexes> = store.Table(),  // by id

  // By round, and then by id.
  pub reports: store.Table<(Text, Text), Report, store.InMemory, ReportIndexes> = store.Table(),

  // By door, so there is nowhere to save a second claim on one.
  pub claims: store.Table<AddressKey, Claim, store.InMemory, ClaimIndexes> = store.Table(),
}

pub State is store.Tables {
  households as store.key_version(2, by: with_no_name)
  subscribers as store.key_version(2, by: with_no_name)
  claims as store.key_version(2, by: with_no_name)
}

// Every door used to have a plain number.
fn with_no_name(old: (Text, Int, Int)) -> AddressKey? { (old.0, old.1, old.2, "") }

pub fn State.add_household(
  edit self,
  address: Address,
  name: SubscriberName,
  note: Note,
  now: Moment,
  place: HouseNumber? = none,
) {
  @last_serial += 1
  @put_household(Household { address, note, added_at: now, serial: @last_serial, place }, name)
}

pub fn State.put_household(edit self, household: Household, name: SubscriberName) {
  @subscribers.put(household.address.key(), Private("secretary", Subscriber { name }))
  @households.put(household.address.key(), household)
}

pub fn State.free_doors(edit self, keys: [AddressKey]) {
  for done, key in keys {
    invariant every other: AddressKey {
      @claims.row(other) is none or identical(@claims.row(other), (old self).claims.row(other))
    }

    invariant every i in 0..done { @claims.row(keys[i]) is none }

    @claims.remove(key)
  }
}

pub const database = saved_state.Database<State>.new()

// Users sign in with an email address that they've shown is theirs. Their session is in a cookie.
pub const store_options: saved_state.Options = saved_state.Options {
  members: members.Options {
    token_transport: :cookie,
    names: :confirmed_emails,
    top_role: Role.secretary.rank(),  // A secretary who leaves can then be removed by another.
  },
}

pub State is saved_state.Stored {
  keeps_members = true
  keeps_jobs = true
  staff_role = Role.secretary.rank()  // The lowest rank for an export that takes `Staff`.

  // This runs after every change, and nothing is saved if a rule is broken. Each rule is also
  // proved for every mutation. rules.stet says what they mean.
  fn rules(before: State, after: State, edit tx: Tx) {
    // A new table won't compile until it's listed here.
    State {
      names: _,
      streets: _,
      households: _,
      last_serial: _,
      subscribers: _,
      rounds: _,
      reports: _,
      claims: _,
    } = after

    kept_office = tx.keeps_rule(
      "only a secretary changes the addresses, the rounds or another person's name",
      roles.is_secretary(tx.role) or leaves_office_alone(before, after, tx.user_id),
    )
    proved require kept_office

    kept_names = tx.keeps_rule("no account is given another's name", names_are_own(before, after))
    proved require kept_names

    kept_streets = tx.keeps_rule("no street is listed twice", streets_are_distinct(before, after))
    proved require kept_streets

    kept_history = tx.keeps_rule(
      "a round is never erased, or changed while it's closed",
      keeps_closed_rounds(before, after),
    )
    proved require kept_history

    kept_addresses = tx.keeps_rule(
      "a round closes with exactly the addresses of that moment",
      rounds_close_on_all_addresses(before, after),
    )
    proved require kept_addresses

    kept_serials = tx.keeps_rule(
      "a new household has a new serial, and keeps it",
      serials_are_fresh(before, after),
    )
    proved require kept_serials

    kept_coverage = tx.keeps_rule(
      "a report covers exactly the subscribers on its walk",
      reports_are_exact(before, after),
    )
    proved require kept_coverage

    kept_exceptions = tx.keeps_rule(
      "a report's exceptions are in order, once each, and at most 100 aren't subscribers",
      exceptions_are_bounded(before, after),
    )
    proved require kept_exceptions

    kept_authors = tx.keeps_rule(
      "a report is in its author's name, and can only be withdrawn, by them or a secretary",
      reports_are_own(before, after, tx.user_id, tx.role),
    )
    proved require kept_authors

    kept_holders = tx.keeps_rule(
      "a claim is in its holder's name, and can only be released, by them or a secretary",
      claims_are_own(before, after, tx.user_id, tx.role),
    )
    proved require kept_holders

    kept_free = tx.keeps_rule(
      "only a subscriber's door that's still missed can be claimed",
      claims_are_for_missed_doors(before, after),
    )
    proved require kept_free

    // These are only proved. No mutation relies on the invariants below to stop it, and none does
    // any of the harm that promises.stet rules out.
    if not tx.skips_proof {
      proved require if before.is_valid() { after.is_valid() }
      proved require if before.is_valid() { new_reports_deliver_their_walks(before, after) }
      proved require if before.is_valid() { newcomers_are_missed(before, after) }
      proved require if before.is_valid() { new_claims_are_missed(before, after) }
      proved require if before.is_valid() { moves_change_nothing_else(before, after) }
      proved require closed_rounds_stand(before, after)
      proved require if one_round_is_open_at_most(before) { one_round_is_open_at_most(after) }
    }
  }

  // This runs after every change too, and on all the rows when a new release first starts.
  fn invariants(before: State, after: State, edit checks: saved_state.Checks) {
    State { streets, households, rounds, reports, claims, .. } = after

    households_fit = households.all_changes(
      before.households,
      (key, _, household) => household_fits(after, key, household),
    )
    checks.guard_rule(
      "a household is under its own address, has a serial that was given out, and leaves no claim",
      households_fit,
    )

    claims_fit = claims.all_changes(before.claims, (key, _, held) => claim_fits(after, key, held))
    checks.guard_rule("every claim is in the open round, and on a subscriber's door", claims_fit)

    rounds_fit = rounds.all_changes(before.rounds, (_, _, round) => round_fits(after, round))
    checks.guard_rule("a closed round's streets are listed", rounds_fit)

    none_left = rounds.all_changes(
      before.rounds,
      (id, _, _) => is_open(after, id) or has_no_claims(after, id),
    )
    checks.guard_rule("a round leaves no claim behind when it closes", none_left)

    reports_fit = reports.all_changes(before.reports, (_, _, report) => report_fits(after, report))
    checks.guard_rule(
      "a report's street is listed, and it knows of no household to come",
      reports_fit,
    )

    streets_stay = streets.all_changes(
      before.streets,
      (id, _, street) => street is not none or is_unused(after, id),
    )
    checks.guard_rule(
      "a street stays while it has subscribers, or a round mentions it",
      streets_stay,
    )

    // Those tests are enough, both for a change and for the rows that a start finds.
    all_fit =
      households_fit and claims_fit and rounds_fit and none_left and reports_fit and streets_stay
    proved require if before.is_valid() and all_fit and checks.have_passed() { after.is_valid() }
  }
}
