// Groups a street's missed doors into stretches that are short enough for an evening stroll.
import ./address { Numbering }
import ./home { Home, has_no_house_twice }
import ./house { House }
import ./term
import ./walk { Side, Walk }

const max_doors = 8
const max_span = 40  // in house numbers, which is some twenty houses along one side

pub fn group(doors: [Home], numbering: Numbering) -> List<List<Home>> {
  // No door is lost, repeated or made up.
  claim is_permutation(result.flat_map(stretch => stretch), doors)
  claim every stretch in result { is_short(stretch) }

  // Nobody is sent back and forth across the road.
  claim every stretch in result { keeps_to_one_side(stretch, numbering) }

  // Nobody knows how far an unplaced house is from the numbers.
  claim every stretch in result { keeps_unplaced_apart(stretch) }

  // Doors that make one stroll aren't split up, so a stretch that's offered can be claimed whole.
  claim if is_short(doors) and keeps_to_one_side(doors, numbering) { result.size == 1 }

  // Given doors in order, a stretch only ends when no later door on its pavement would fit in it.
  claim if is_in_order(doors) {
    every j in 0..result.size {
      every i in 0..j {
        (numbering == :odd_and_even and result[i][0].number() % 2 != result[j][0].number() % 2)
          or is_full_before(result[i], result[j][0])
      }
    }
  }

  if numbering is :in_sequence { return split(doors) }
  (odd, even) = (doors.filter(door => door.is_odd()), doors.filter(door => not door.is_odd()))
  prove if is_in_order(doors) { is_in_order(odd) }
  prove if is_in_order(doors) { is_in_order(even) }
  (odd_stretches, even_stretches) = (split(odd), split(even))
  prove every stretch in odd_stretches { stretch[0].number() % 2 == 1 }
  prove every stretch in even_stretches { stretch[0].number() % 2 == 0 }
  odd_stretches + even_stretches
}

pub spec fn is_short(stretch: [Home]) -> Bool {
  1 <= stretch.size <= 8
    and every door in stretch { 0 <= door.number() - stretch[0].number() <= 40 }
}

pub spec fn keeps_to_one_side(stretch: [Home], numbering: Numbering) -> Bool {
  numbering == :in_sequence
    or every door in stretch { door.number() % 2 == stretch[0].number() % 2 }
}

pub spec fn keeps_unplaced_apart(stretch: [Home]) -> Bool {
  every door in stretch { door.is_unplaced() == stretch[0].is_unplaced() }
}

spec fn is_in_order(doors: [Home]) -> Bool {
  every j in 0..doors.size {
    every i in 0..j { doors[i].number() <= doors[j].number() }
  }
}

spec fn is_full_before(stretch: [Home], door: Home) -> Bool {
  stretch.size == 8 or door.number() - stretch[0].number() > 40
}

// Goes up one pavement, and starts a new stretch whenever the next door won't fit.
fn split(doors: [Home]) -> List<List<Home>> {
  claim result.flat_map(stretch => stretch) == doors
  claim every stretch in result { is_short(stretch) }
  claim if is_short(doors) { result.size == 1 }
  claim if is_in_order(doors) {
    every j in 0..result.size {
      every i in 0..j { is_full_before(result[i], result[j][0]) }
    }
  }

  var stretches = List<List<Home>>(), current = List<Home>()
  for done, door in doors {
    invariant if is_short(doors) { stretches.is_empty() and current == doors[..done] }
    invariant if done > 0 {
      0 < current.size <= done and current[0] == doors[done - current.size]
    } else {
      current.is_empty() and stretches.is_empty()
    }

    invariant if is_in_order(doors) {
      every earlier in stretches { is_full_before(earlier, current[0]) }
    }

    invariant if is_in_order(doors) {
      every j in 0..stretches.size {
        every i in 0..j { is_full_before(stretches[i], stretches[j][0]) }
      }
    }

    if current.first() is some(first)
        and (current.size == max_doors or not (0 <= door.number() - first.number() <= max_span)) {
      stretches.push(current)
      current = []
    }

    current.push(door)
  }

  if not current.is_empty() { stretches.push(current) }
  stretches
}

pub fn side_of(doors: [Home]) -> Side {
  claim every door in doors { result.has(door) }

  if doors.all(door => Side.odd.has(door)) { return :odd }
  if doors.all(door => Side.even.has(door)) { :even } else { :both }
}

// The walk that delivers to just these houses, wherever they are on the street by now. Its other
// subscribers along the way become exceptions, so that nobody is credited with a door that they
// only walked past.
pub fn walk_for(houses: [House], subscribers: [Home]) -> Walk? {
  claim (result is none) == (every door in subscribers { not houses.has(door.house) })
  claim if result is some(walked) and has_no_house_twice(subscribers) {
    every door in subscribers {
      walked.covered(subscribers).has(door.house) == houses.has(door.house)
    }
  }

  doors = subscribers.filter(door => houses.has(door.house))
  (first, last) = (try doors.min_by(it => it.position()), try doors.max_by(it => it.position()))
  side = side_of(doors)
  passed = subscribers.filter(door => {
    side.has(door)
      and first.position() <= door.position() <= last.position()
      and not houses.has(door.house)
  })

  walked = Walk {
    side,
    from: term.just(first.house, subscribers),
    to: term.just(last.house, subscribers),
    exceptions: passed.map(door => term.just(door.house, subscribers)),
  }

  prove every door in subscribers {
    walked.excepts(door.house) == (any other in passed { other.house == door.house })
  }

  prove if has_no_house_twice(subscribers) {
    walked.from.home_among(subscribers) is some(from)
      and from.position() == first.position()
      and walked.to.home_among(subscribers) is some(to)
      and to.position() == last.position()
  }

  prove if has_no_house_twice(subscribers) {
    walked.route(subscribers) is some(route)
      and every door in subscribers { route.covers(door) == houses.has(door.house) }
  }

  walked
}
