// A walk is what a volunteer reports: "the odd side from 3 to 41, except 17". The page and the
// server share this file, so a report's preview shows just what will be saved.
import ./house
import ./house { House }

pub table Side | label: Str {
  odd          | "Odd side"
  even         | "Even side"
  both         | "Both sides"
}

// `from` may be the higher number, since a street can be walked either way.
pub data Walk { side: Side, from: House, to: House, exceptions: List<House> = [] }

pub fn Side.has(self, door: House) -> Bool {
  match self {
    :odd => door.is_odd()
    :even => not door.is_odd()
    :both => true
  }
}

// Whether the walk goes past this door, whether or not it's an exception.
pub fn Walk.passes(self, door: House) -> Bool {
  @side.has(door) and (@from <= door <= @to or @to <= door <= @from)
}

spec fn comes_before(a: House, b: House) -> Bool {
  a.number < b.number or (a.number == b.number and a.letter < b.letter)
}

pub fn Walk.covers(self, door: House) -> Bool {
  spec is_outside = (comes_before(door, @from) and comes_before(door, @to))
    or (comes_before(@from, door) and comes_before(@to, door))
  spec is_across =
    (@side == :odd and door.number % 2 == 0) or (@side == :even and door.number % 2 != 0)
  claim result == not (is_outside or is_across or @exceptions.has(door))

  @passes(door) and not @exceptions.has(door)
}

// Those of a street's subscribers that the walk delivers to.
pub fn Walk.covered(self, subscribers: [House]) -> List<House> {
  claim every door in subscribers { result.has(door) == @covers(door) }

  // The harm would be a door that's ticked off although the volunteer said that they'd skipped it.
  claim every door in result { subscribers.has(door) and not @exceptions.has(door) }

  subscribers.filter(door => @covers(door))
}

// The same walk, with each exception once, in door order.
pub fn Walk.tidied(self) -> Walk {
  claim every door: House { result.covers(door) == @covers(door) }
  claim every i in 1..result.exceptions.size { result.exceptions[i - 1] < result.exceptions[i] }

  var exceptions = @exceptions.sorted()
  exceptions.dedup()
  Walk { ..self, exceptions }
}

// Says what's probably a slip, such as an exception of 71 for 17.
pub fn Walk.problem(self) -> Text? {
  if @from == @to and not @side.has(@from) {
    return "Number {@from.label()} isn't on the {@side.name} side."
  }

  stray = try @exceptions.first_where(door => not @passes(door))
  "Number {stray.label()} isn't on this walk, so it can't be an exception."
}

pub fn Walk.describe(self, street: Str) -> Text {
  route = if @from == @to {
    "{@from.label()} {street}"
  } else {
    "{@side.label} of {street} from {@from.label()} to {@to.label()}"
  }

  if @exceptions.is_empty() { route } else { "{route}, except {house.list(@exceptions)}" }
}
