// Works out which of a street's doors are left. No door is ever marked as delivered in the store:
// that's derived from the reports each time, so overlaps and withdrawals need no bookkeeping.
import ../share/house { House }
import ../share/standing { Door, Status }
import ../share/standing
import ../share/stretch
import ./state { Claim, Report, Street }

// All that has been done on one street in one round.
pub data Tally { reports: List<Report>, claims: List<Claim> }

pub fn Tally.status(self, house: House) -> Status {
  spec is_reported = any report in @reports {
    report.withdrawn_by is none and report.houses.has(house)
  }

  spec is_held = any held in @claims { held.address.house == house }
  claim (result == :delivered) == is_reported
  claim (result == :missed) == (not is_reported and not is_held)

  if @reports.any(report => report.delivers(house)) { return :delivered }
  if @claims.any(held => held.address.house == house) { :claimed } else { :missed }
}

// The ids of those who have delivered to a door, or else of whoever has claimed it.
pub fn Tally.people_at(self, house: House) -> List<Text> {
  if @status(house) is :claimed {
    return @claims.filter(held => held.address.house == house).map(held => held.holder_id)
  }

  var ids = List<Text>()
  for report in @reports {
    if report.delivers(house) and not ids.has(report.author_id) { ids.push(report.author_id) }
  }

  ids
}

// A door as it's shown, but for its status.
pub data Entry { house: House, people: List<Text>, note: Text, is_new: Bool }

pub fn Tally.street(self, id: Str, street: Street, entries: [Entry]) -> standing.Street {
  // Each subscriber is one door, however many reports cover it.
  claim result.doors.size == entries.size
  claim every i in 0..entries.size {
    result.doors[i].house == entries[i].house
      and result.doors[i].status == @status(entries[i].house)
  }

  claim is_permutation(
    result.stretches.flat_map(houses => houses),
    entries.map(entry => entry.house).filter(house => @status(house) == :missed),
  )

  doors = entries.map((Entry { house, people, note, is_new }) => Door {
    house,
    status: @status(house),
    people,
    note,
    is_new,
  })

  missed = entries.map(entry => entry.house).filter(house => @status(house) == :missed)
  standing.Street {
    id,
    name: street.name,
    numbering: street.numbering,
    doors,
    stretches: stretch.group(missed, street.numbering),
  }
}

// Withdrawing the report at `at` keeps each door that another has delivered, and only those.
pub proof fn withdrawal_spares_others(before: Tally, after: Tally, at: Int, house: House) {
  require after.reports.size == before.reports.size and 0 <= at < before.reports.size
  require after.reports[at].withdrawn_by is not none
  require every i in 0..before.reports.size {
    i == at or identical(after.reports[i], before.reports[i])
  }

  claim (after.status(house) == :delivered)
    == (any i in 0..before.reports.size { i != at and before.reports[i].delivers(house) })
}
