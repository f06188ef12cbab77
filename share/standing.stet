// How a round stands, as the server sends it to the page.
import ./address { Numbering }
import ./house { House }
import ./round { Issue }

pub type Status = delivered | claimed | missed

pub data Door {
  house: House,
  status: Status,
  people: List<Text>,  // who delivered here, or who has claimed it
  note: Text,
  is_new: Bool,  // whether they subscribed after the round opened
}

pub data Street {
  key id: Text,
  name: Text,
  numbering: Numbering,
  doors: List<Door>,
  stretches: List<List<House>>,
  last_serial: Int,  // of its newest household, so any that's added later has a higher one
}

// The doors that a volunteer is told a report will cover. A door's number doesn't say which
// household has it, so `last_serial` says which there were by then.
pub data Shown { houses: List<House>, last_serial: Int }

pub data Board { round_id: Text, issue: Issue, closed_at: Moment?, streets: List<Street> }

pub fn Street.houses(self) -> List<House> { @doors.map(door => door.house) }

pub fn Street.shown(self, houses: [House]) -> Shown {
  Shown { houses: houses.list(), last_serial: @last_serial }
}

pub fn Street.count(self, status: Status) -> Int { @doors.count(door => door.status == status) }
pub fn Board.count(self, status: Status) -> Int { @streets.sum(street => street.count(status)) }
pub fn Board.door_count(self) -> Int { @streets.sum(street => street.doors.size) }
