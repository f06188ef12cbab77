// A walk is what a volunteer reports: "the odd side from 3 to 41, except 17". The page and the
// server share this file, so a report's preview shows just what will be saved.
import ./home { Home, Position, at_number, comes_before }
import ./house
import ./house { House }
import ./term { Term }

pub table Side | label: Str {
  odd          | "Odd side"
  even         | "Even side"
  both         | "Both sides"
}

// `from` may be further along than `to`, since a street can be walked either way.
pub data Walk { side: Side, from: Term, to: Term, exceptions: List<Term> = [] }

pub fn Side.has(self, door: Home) -> Bool {
  match self {
    :odd => door.is_odd()
    :even => not door.is_odd() and not door.is_unplaced()
    :both => true
  }
}

// What a walk means, in the society's words. `from` and `to` are where its ends are.
pub spec fn Walk.takes_in(self, door: Home, from: Home, to: Home) -> Bool {
  is_outside = (comes_before(door, from) and comes_before(door, to))
    or (is_past(door, @from, from) and is_past(door, @to, to))
  is_on_its_side = @side == :both
    or (at_number(door) is some((number, _)) and (number % 2 == 1) == (@side == :odd))
  is_excepted = any term in @exceptions { term.stands_for(door.house) }
  is_on_its_side and not is_outside and not is_excepted
}

spec fn is_past(door: Home, end: Term, at: Home) -> Bool {
  comes_before(at, door) and not (end.takes_flats() and end.stands_for(door.house))
}

// A walk on a street as that is today. It takes in the positions from `first` to `last`.
pub data Route { walk: Walk, first: Position, last: Position }

// This is none if an end is a flat or a house that doesn't subscribe.
pub fn Walk.route(self, subscribers: [Home]) -> Route? {
  claim match (@from.home_among(subscribers), @to.home_among(subscribers)) {
    (some(from), some(to)) => result is some(route)
      and route.walk == self
      and every door: Home { route.covers(door) == @takes_in(door, from, to) }
    else => result is none
  }

  (from, to) = (try @from.home_among(subscribers), try @to.home_among(subscribers))
  Route {
    walk: self,
    first: min(from.position(), to.position()),
    last: max(last_position(@from, from), last_position(@to, to)),
  }
}

// Where the doors that a term stands for end, if they begin `at` this one.
fn last_position(term: Term, at: Home) -> Position {
  if term.takes_flats() { at.position().past_its_flats() } else { at.position() }
}

// The end that reaches furthest down the street, and the one that reaches furthest up it. From
// "9 Flat 1" to "9", both are 9.
pub fn Route.ends_in_order(self, subscribers: [Home]) -> (Term, Term) {
  Walk { from, to, .. } = @walk
  at = from.home_among(subscribers) else panic("a route's ends are on its street")
  (
    if at.position() == @first { from } else { to },
    if last_position(from, at) == @last { from } else { to },
  )
}

// Whether the walk goes past this door, whether or not it's an exception.
pub fn Route.passes(self, door: Home) -> Bool {
  @walk.side.has(door) and @first <= door.position() <= @last
}

pub fn Walk.excepts(self, door: House) -> Bool { @exceptions.any(term => term.stands_for(door)) }

pub fn Route.covers(self, door: Home) -> Bool { @passes(door) and not @walk.excepts(door.house) }

// Those of a street's subscribers that the walk delivers to.
pub fn Walk.covered(self, subscribers: [Home]) -> List<House> {
  claim if @from.home_among(subscribers) is some(from) and @to.home_among(subscribers) is some(to) {
    every house: House {
      result.has(house)
        == (any door in subscribers { door.house == house and @takes_in(door, from, to) })
    }
  }

  // The harm would be a door that's ticked off although the volunteer said that they'd skipped it.
  claim every house in result {
    (any door in subscribers { door.house == house }) and not @exceptions.has(Term(house))
  }

  route = @route(subscribers) else return []
  subscribers.filter(door => route.covers(door)).map(door => door.house)
}

// Exceptions are put in order by this.
pub fn door_order(term: Term, subscribers: [Home]) -> (Position, Term) {
  ((term.home_among(subscribers) else Home { house: term.house() }).position(), term)
}

// The same walk, with each exception once, in door order.
pub fn Walk.tidied(self, subscribers: [Home]) -> Walk {
  claim result.says_the_same_as(self)
  claim every i in 1..result.exceptions.size {
    door_order(result.exceptions[i - 1], subscribers)
      < door_order(result.exceptions[i], subscribers)
  }

  var distinct = @exceptions.sorted()
  distinct.dedup()
  keyed = distinct.map(term => door_order(term, subscribers))
  prove every i in 0..keyed.size { keyed[i].1 == distinct[i] }
  prove every i in 0..keyed.size {
    every j in 0..i { keyed[i] != keyed[j] }
  }

  in_order = keyed.sorted()
  prove every i in 0..in_order.size {
    in_order[i] == door_order(in_order[i].1, subscribers) and distinct.has(in_order[i].1)
  }

  prove every term in distinct { in_order.has(door_order(term, subscribers)) }
  prove every i in 0..in_order.size {
    every j in 0..i { in_order[i] != in_order[j] }
  }

  exceptions = in_order.map(((_, term)) => term)
  prove every i in 0..in_order.size { exceptions[i] == in_order[i].1 }
  prove every term in distinct { exceptions.has(term) }
  prove every term in @exceptions { distinct.has(term) }
  Walk { ..self, exceptions }
}

pub spec fn Walk.says_the_same_as(self, other: Walk) -> Bool {
  @side == other.side
    and @from == other.from
    and @to == other.to
    and every term: Term { @exceptions.has(term) == other.exceptions.has(term) }
}

// Says what's probably a slip, such as an exception of 71 for 17.
pub fn Walk.problem(self, subscribers: [Home]) -> Text? {
  from = @from.home_among(subscribers) else return not_listed(@from)
  route = @route(subscribers) else return not_listed(@to)
  if @from == @to and not @side.has(from) {
    return "{title(@from)} isn't on the {@side.name} side."
  }

  for term in @exceptions {
    at = term.home_among(subscribers) else return not_listed(term)
    if not @side.has(at) or last_position(term, at) < route.first or at.position() > route.last {
      return "{title(term)} isn't on this walk, so it can't be an exception."
    }
  }

  none
}

fn not_listed(term: Term) -> Text { "“{term.label()}” doesn't subscribe on this street." }

fn title(term: Term) -> Text {
  "{term.house().title()}{if term.is_itself { " itself" } else { "" }}"
}

pub fn Walk.describe(self, street: Str) -> Text {
  route = if @from != @to {
    "{@side.label} of {street} from {@from.label()} to {@to.label()}"
  } else if @from.is_itself {
    "{@from.label()}, {street}"
  } else {
    @from.house().on(street)
  }

  if @exceptions.is_empty() { return route }
  "{route}, except {house.join_with_and(@exceptions.map(term => term.label()))}"
}
