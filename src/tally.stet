// Works out which of a street's doors are left. No door is ever marked as delivered in the store:
// that's derived from the reports each time, so overlaps and withdrawals need no bookkeeping.
import ../share/standing { Door, Status }
import ../share/standing
import ../share/stretch
import ./state { Claim, Listing, Report, Street }

// All that has been done on one street in one round.
pub data Tally { reports: List<Report>, claims: List<Claim> }

pub fn Tally.status(self, listing: Listing) -> Status {
  spec is_reported = any report in @reports {
    report.withdrawn_by is none
      and report.houses.has(listing.house)
      and listing.serial <= report.last_serial
  }

  spec is_held = any held in @claims { held.address.house == listing.house }
  claim (result == :delivered) == is_reported
  claim (result == :missed) == (not is_reported and not is_held)

  if @reports.any(report => report.delivers(listing)) { return :delivered }
  if @claims.any(held => held.address.house == listing.house) { :claimed } else { :missed }
}

// The ids of those who have delivered to a door, or else of whoever has claimed it.
pub fn Tally.people_at(self, listing: Listing) -> List<Text> {
  if @status(listing) is :claimed {
    return @claims.filter(held => held.address.house == listing.house).map(held => held.holder_id)
  }

  var ids = List<Text>()
  for report in @reports {
    if report.delivers(listing) and not ids.has(report.author_id) { ids.push(report.author_id) }
  }

  ids
}

// A door as it's shown, but for its status.
pub data DoorDetails { listing: Listing, people: List<Text>, note: Text, is_new: Bool }

// Each missed door is in exactly one stretch, and no other door is in any. Each stretch is short,
// and suits the street's numbering.
pub spec fn offers_its_missed_doors(street: standing.Street) -> Bool {
  is_permutation(
    street.stretches.flat_map(homes => homes),
    street.doors.filter(door => door.status == :missed).map(door => door.home()),
  )
    and every homes in street.stretches {
      stretch.is_short(homes)
        and stretch.keeps_to_one_side(homes, street.numbering)
        and stretch.keeps_unplaced_apart(homes)
    }
}

pub fn Tally.street(self, id: Str, street: Street, details: [DoorDetails]) -> standing.Street {
  // Each subscriber is one door, however many reports cover it.
  claim result.doors.size == details.size
  claim every i in 0..details.size {
    result.doors[i].home() == details[i].listing.home()
      and result.doors[i].status == @status(details[i].listing)
  }

  claim offers_its_missed_doors(result)
  claim result.name == street.name and result.numbering == street.numbering

  doors = details.map((DoorDetails { listing, people, note, is_new }) => Door {
    house: listing.house,
    place: listing.place,
    serial: listing.serial,
    status: @status(listing),
    people,
    note,
    is_new,
  })

  missed = doors.filter(door => door.status == :missed).map(door => door.home())
  standing.Street {
    id,
    name: street.name,
    numbering: street.numbering,
    doors,
    stretches: stretch.group(missed, street.numbering),
    last_serial: details.map(it => it.listing.serial).max() else 0,
  }
}

// Withdrawing the report at `at` keeps each door that another has delivered, and only those.
pub proof fn withdrawal_spares_others(before: Tally, after: Tally, at: Int, listing: Listing) {
  require after.reports.size == before.reports.size and 0 <= at < before.reports.size
  require after.reports[at].withdrawn_by is not none
  require every i in 0..before.reports.size {
    i == at or identical(after.reports[i], before.reports[i])
  }

  claim (after.status(listing) == :delivered)
    == (any i in 0..before.reports.size { i != at and before.reports[i].delivers(listing) })
}
