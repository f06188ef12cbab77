// Where each of a street's subscribers stands: 17, the flats at 17, the houses after 17, 17A, and
// so on, with the unplaced houses last. The House says which door it is, and stays the same if it
// moves.
import ./house { House, HouseNumber }

// `place` is the number that a named house comes after. `serial` rises as households are added.
pub data Home { house: House, place: HouseNumber? = none, serial: Int = 0 }

// Positions compare in the street's order. `rank` is 0 for a number itself, 1 for its flats and 2
// for the houses after it.
pub data Position { number: Int, letter: Int, rank: Int, serial: Int }

pub Position is Ordered

// This is so far past the last house number that no range of numbers, and no stretch, reaches it.
const nowhere = 20_000

pub fn Home.is_unplaced(self) -> Bool { @house.is_named() and @place is none }

// The number that decides its side, and how far along the street it is.
pub fn Home.number(self) -> Int {
  claim if @house.number > 0 { result == @house.number }
  claim if @house.number == 0 and @place is some(place) { result == place.number }

  if @house.is_named() { @place?.number else nowhere } else { @house.number }
}

pub fn Home.is_odd(self) -> Bool { @number() % 2 == 1 }

pub fn Home.position(self) -> Position {
  if @house.is_named() {
    Position { number: @number(), letter: @place?.letter else 0, rank: 2, serial: @serial }
  } else if @house.is_flat() {
    Position { number: @number(), letter: @house.letter, rank: 1, serial: @serial }
  } else {
    Position { number: @number(), letter: @house.letter, rank: 0, serial: 0 }
  }
}

// Given a number's position, this is after all of its flats, and before any house that follows it.
pub fn Position.past_its_flats(self) -> Position {
  Position { ..self, rank: 1, serial: Int.max_value() }
}

// The street's order, as the society would put it.
pub spec fn comes_before(a: Home, b: Home) -> Bool {
  match (at_number(a), at_number(b)) {
    (none, none) => a.serial < b.serial
    (none, some(_)) => false
    (some(_), none) => true
    (some(x), some(y)) if x != y => x.0 < y.0 or (x.0 == y.0 and x.1 < y.1)
    else => if a.house.name == "" or b.house.name == "" {
      b.house.name != ""
    } else if (a.house.number == 0) != (b.house.number == 0) {
      b.house.number == 0
    } else {
      a.serial < b.serial
    }
  }
}

// The number and the letter that a door has, or that it's placed after.
pub spec fn at_number(home: Home) -> (Int, Int)? {
  if home.house.number > 0 { return (home.house.number, home.house.letter) }
  place = try home.place
  (place.number, place.letter)
}

pub proof fn positions_follow_the_street(a: Home, b: Home) {
  claim (a.position() < b.position()) == comes_before(a, b)
}

pub spec fn has_no_house_twice(homes: [Home]) -> Bool {
  every i in 0..homes.size {
    every j in 0..i { homes[i].house != homes[j].house }
  }
}
