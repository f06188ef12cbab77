// How a round stands, as the server sends it to the page.
import ./address { Numbering }
import ./home { Home }
import ./house { House, HouseNumber }
import ./round { Issue }

pub type Status = delivered | claimed | missed

pub data Door {
  house: House,
  place: HouseNumber?,
  serial: Int,
  status: Status,
  people: List<Text>,  // who delivered here, or who has claimed it
  note: Text,
  is_new: Bool,  // whether they subscribed after the round opened
}

pub fn Door.home(self) -> Home { Home { house: @house, place: @place, serial: @serial } }

pub data Street {
  key id: Text,
  name: Text,
  numbering: Numbering,
  doors: List<Door>,  // in the street's order
  stretches: List<List<Home>>,
  last_serial: Int,  // of its newest household, so any that's added later has a higher one
}

// The doors that a volunteer is told a report will cover. A door's number doesn't say which
// household has it, so `last_serial` says which there were by then.
pub data Shown { houses: List<House>, last_serial: Int }

pub data Board { round_id: Text, issue: Issue, closed_at: Moment?, streets: List<Street> }

pub fn Street.homes(self) -> List<Home> { @doors.map(door => door.home()) }

// The doors of these houses, in the street's order.
pub fn Street.doors_of(self, houses: [House]) -> List<Door> {
  @doors.filter(door => houses.has(door.house))
}

pub fn Street.shown(self, houses: [House]) -> Shown {
  Shown { houses: houses.list(), last_serial: @last_serial }
}

pub fn Street.count(self, status: Status) -> Int { @doors.count(door => door.status == status) }
pub fn Board.count(self, status: Status) -> Int { @streets.sum(street => street.count(status)) }
pub fn Board.door_count(self) -> Int { @streets.sum(street => street.doors.size) }
