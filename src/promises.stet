// What people rely on, said of the saved rows themselves. These use none of lookups.stet, so a slip
// there can't change both the code and what it's judged by.
part of state

// Whether a standing report of this round names the household's door, and came after it joined.
pub spec fn State.has_had_newsletter(self, round_id: Str, listing: Listing) -> Bool {
  any id: Text {
    @reports.row((round_id, id)) is some(report)
      and report.withdrawn_by is none
      and report.street_id == listing.street_id
      and report.houses.has(listing.house)
      and listing.serial <= report.last_serial
  }
}

// A new report covers each subscriber on its walk and no other door.
spec fn new_reports_deliver_their_walks(before: State, after: State) -> Bool {
  every round_id: Text {
    every id: Text {
      if before.reports.row((round_id, id)) is none
          and after.reports.row((round_id, id)) is some(added) {
        match (
          end_on(before, added.street_id, added.walk.from),
          end_on(before, added.street_id, added.walk.to),
        ) {
          (some(from), some(to)) => every house: House {
            if before.households.row((added.street_id, house.number, house.letter, house.name))
                is some(household) {
              added.houses.has(house) == added.walk.takes_in(household.listing().home(), from, to)
                and household.serial <= added.last_serial
            } else {
              not added.houses.has(house)
            }
          }
          else => false
        }
      }
    }
  }
}

// Where a walk's end is. A flat or a named house has to subscribe.
spec fn end_on(db: State, street_id: Str, end: Term) -> Home? {
  if end.name == "" { return Home { house: end.house() } }
  db.households.row((street_id, end.number, end.letter, end.name))?.listing().home()
}

// Nobody who has just subscribed is taken to have had a newsletter, whoever lived there before.
spec fn newcomers_are_missed(before: State, after: State) -> Bool {
  every key: AddressKey {
    if before.households.row(key) is none and after.households.row(key) is some(household) {
      every round_id: Text { not after.has_had_newsletter(round_id, household.listing()) }
    }
  }
}

// A change that gives a house another place, or none, leaves it the same household with the same
// newsletters and the same claim, and leaves every round and every report as it was.
spec fn moves_change_nothing_else(before: State, after: State) -> Bool {
  every key: AddressKey {
    if before.households.row(key) is some(was)
        and after.households.row(key) is some(moved)
        and moved.place != was.place {
      moved.address == was.address
        and moved.serial == was.serial
        and after.claims.row(key) == before.claims.row(key)
        and every round_id: Text {
          after.has_had_newsletter(round_id, moved.listing())
              == before.has_had_newsletter(round_id, was.listing())
            and after.rounds.row(round_id) == before.rounds.row(round_id)
            and every id: Text {
              after.reports.row((round_id, id)) == before.reports.row((round_id, id))
            }
        }
    }
  }
}

// While a round stays closed, it keeps its addresses and its reports.
spec fn closed_rounds_stand(before: State, after: State) -> Bool {
  every round_id: Text {
    if before.rounds.row(round_id)?.closing is some(closing) {
      after.rounds.row(round_id) is some(round)
        and (round.closing is none or round.closing == closing)
        and every id: Text {
          after.reports.row((round_id, id)) == before.reports.row((round_id, id))
        }
    }
  }
}

// Nobody is sent to a door that has had its newsletter.
spec fn new_claims_are_missed(before: State, after: State) -> Bool {
  every key: AddressKey {
    if before.claims.row(key) is none and after.claims.row(key) is some(held) {
      after.households.row(key) is some(household)
        and not after.has_had_newsletter(held.round_id, household.listing())
    }
  }
}

// How many flats or named houses have this spelling.
spec fn State.doors_spelled(self, key: AddressSpelling) -> Int {
  @households.rows_with(it => it.spelling, key).size()
}

// No flat has been given the label of another at its number, nor a house the name of another on its
// street. The store would refuse that, but without saying why.
pub spec fn adds_no_twin(before: State, after: State) -> Bool {
  every key: AddressSpelling {
    after.doors_spelled(key) <= max(1, before.doors_spelled(key))
  }
}

spec fn one_round_is_open_at_most(db: State) -> Bool {
  every a: Text {
    every b: Text {
      if db.rounds.row(a) is some(first) and db.rounds.row(b) is some(second) {
        a == b or first.closing is not none or second.closing is not none
      }
    }
  }
}
