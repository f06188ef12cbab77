// Works out which of a street's doors are left. No door is ever marked as delivered in the store:
// that's derived from the reports each time, so overlaps and withdrawals need no bookkeeping.
import ../share/house { House }
import ../share/standing { Door, Status }
import ../share/standing
import ../share/stretch
import ./state { Report, Street }

// All that has been done on one street in one round.
pub data Tally { reports: List<Report> }

fn delivers(report: Report, house: House) -> Bool {
  report.withdrawn_by is none and report.houses.has(house)
}

pub fn Tally.status(self, house: House) -> Status {
  claim (result == :delivered)
    == (any report in @reports { report.withdrawn_by is none and report.houses.has(house) })

  if @reports.any(report => delivers(report, house)) { :delivered } else { :missed }
}

// The ids of those who have delivered to a door.
pub fn Tally.people_at(self, house: House) -> List<Text> {
  var ids = List<Text>()
  for report in @reports {
    if delivers(report, house) and not ids.has(report.author_id) { ids.push(report.author_id) }
  }

  ids
}

// A door as it's shown, but for its status.
pub data Entry { house: House, people: List<Text>, note: Text, is_new: Bool }

pub fn Tally.street(self, id: Str, street: Street, entries: [Entry]) -> standing.Street {
  // Each subscriber is one door, however many reports cover it.
  claim result.doors.size == entries.size
  claim every i in 0..entries.size {
    result.doors[i].house == entries[i].house
      and result.doors[i].status == @status(entries[i].house)
  }

  claim is_permutation(
    result.stretches.flat_map(houses => houses),
    entries.map(entry => entry.house).filter(house => @status(house) == :missed),
  )

  doors = entries.map((Entry { house, people, note, is_new }) => Door {
    house,
    status: @status(house),
    people,
    note,
    is_new,
  })

  missed = entries.map(entry => entry.house).filter(house => @status(house) == :missed)
  standing.Street {
    id,
    name: street.name,
    numbering: street.numbering,
    doors,
    stretches: stretch.group(missed, street.numbering),
  }
}

// Withdrawing the report at `at` keeps each door that another has delivered, and only those.
pub proof fn withdrawal_spares_others(before: Tally, after: Tally, at: Int, house: House) {
  require after.reports.size == before.reports.size and 0 <= at < before.reports.size
  require after.reports[at].withdrawn_by is not none
  require every i in 0..before.reports.size {
    i == at or identical(after.reports[i], before.reports[i])
  }

  claim (after.status(house) == :delivered)
    == (any i in 0..before.reports.size { i != at and delivers(before.reports[i], house) })
}
