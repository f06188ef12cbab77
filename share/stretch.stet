// Groups a street's missed doors into stretches that are short enough for an evening stroll.
import ./address { Numbering }
import ./house { House }
import ./walk { Side, Walk }

const max_doors = 8
const max_span = 40  // in house numbers, which is some twenty houses along one side

pub fn group(doors: [House], numbering: Numbering) -> List<List<House>> {
  // No door is lost, repeated or made up.
  claim is_permutation(result.flat_map(stretch => stretch), doors)
  claim every stretch in result { is_short(stretch) }

  // Nobody is sent back and forth across the road.
  claim if numbering == :odd_and_even {
    every stretch in result {
      every door in stretch { door.number % 2 == stretch[0].number % 2 }
    }
  }

  match numbering {
    :in_sequence => split(doors)
    :odd_and_even =>
      split(doors.filter(door => door.is_odd())) + split(doors.filter(door => not door.is_odd()))
  }
}

spec fn is_short(stretch: [House]) -> Bool {
  1 <= stretch.size <= 8 and every door in stretch { 0 <= door.number - stretch[0].number <= 40 }
}

// Goes up one pavement, and starts a new stretch whenever the next door won't fit.
fn split(doors: [House]) -> List<List<House>> {
  claim result.flat_map(stretch => stretch) == doors
  claim every stretch in result { is_short(stretch) }

  var stretches = List<List<House>>(), current = List<House>()
  for door in doors {
    if current.first() is some(first)
        and (current.size == max_doors or not (0 <= door.number - first.number <= max_span)) {
      stretches.push(current)
      current = []
    }

    current.push(door)
  }

  if not current.is_empty() { stretches.push(current) }
  stretches
}

pub fn side_of(doors: [House]) -> Side {
  if doors.all(door => door.is_odd()) { return :odd }
  if doors.any(door => door.is_odd()) { :both } else { :even }
}

// The walk that delivers to just these doors. The street's other subscribers along the way become
// its exceptions, so that nobody is credited with a door that they only walked past.
pub fn walk_for(doors: [House], subscribers: [House]) -> Walk? {
  claim (result is none) == doors.is_empty()
  claim if result is some(walked) {
    every door in subscribers { walked.covers(door) == doors.has(door) }
  }

  route = Walk { side: side_of(doors), from: try doors.min(), to: try doors.max() }
  exceptions = subscribers.filter(door => route.passes(door) and not doors.has(door))
  Walk { ..route, exceptions }
}
