import ../../share/home { homes }

// The doors are few, so that ends, exceptions and taps often meet. Number 5 has flats, but doesn't
// subscribe itself.
const street = "1, 1A, 2, 2A, 3, 3A, 4, 4A, 3 Top, 3 Itself, 3 And 4, 4A Top, 5 Top, 5 Rear, 6, 7, 7A, 8, Ash after 3, Box after 3, Elm after 4, And, Rose and Crown, Yew"

type Door = Int where 0 <= it < 24

// A door as it's typed, or its whole number.
data Said { door: Door, is_whole: Bool }

fn Said.text(self, subscribers: [Home]) -> Text {
  door = subscribers[@door].house
  if @is_whole and not door.is_named() {
    door.number_label()
  } else {
    term.just(door, subscribers).label()
  }
}

test "a tap ticks or unticks its door, and keeps the side and the other doors so far" (
  side: Side?,
  numbering: Numbering,
  from: Said,
  to: Said,
  except: Said?,
  taps: List<Door>,
) {
  doors = homes(street)
  var typed = TypedWalk {
    side,
    from: from.text(doors),
    to: to.text(doors),
    except: except?.text(doors) else "",
  }

  if typed.read(numbering, doors) is :problem(_, _) { typed.except = "" }
  for at in taps {
    tapped = doors[at]
    :route(before) = typed.read(numbering, doors) else return
    if not before.walk.side.has(tapped) { continue }  // The drawing disables those doors.

    typed.tap(tapped, numbering, doors)
    :route(after) = typed.read(numbering, doors) else panic("the tap left a mistake in the form")
    expect after.walk.side == before.walk.side
    expect after.covers(tapped) != before.covers(tapped)
    for other in doors {
      if other != tapped and before.passes(other) {
        expect after.covers(other) == before.covers(other)
      }

      // A walk grows no further than the door that was tapped.
      if other.position() > max(before.last, tapped.position())
          or other.position() < min(before.first, tapped.position()) {
        expect not after.covers(other)
      }
    }
  }
}

test "a first tap covers its door and no other" {
  doors = homes(street)
  (tapped, numbering) = (doors[each(0..24)], each(Numbering.all))
  var typed = TypedWalk { side: if tapped.is_unplaced() { Side.odd } else { none } }
  typed.tap(tapped, numbering, doors)
  :route(route) = typed.read(numbering, doors) else panic("the tap left a mistake in the form")
  expect route.walk.covered(doors) == [tapped.house]
}

test "a first tap on an unplaced house takes both sides, but typing its name leaves the side" {
  doors = homes("3, The Forge")
  var tapped = TypedWalk { side: :odd }
  tapped.tap(doors[1], :odd_and_even, doors)
  expect tapped.side_on(:odd_and_even, doors) == :both
  expect TypedWalk { side: :odd, from: "The Forge" }.side_on(:odd_and_even, doors) == :odd
}

test "a tap beyond the walk takes in its door, though the rest of its number is excepted" {
  doors = homes("9, 9 Flat 1, 9 Flat 2, 17")
  var typed = TypedWalk { from: "17", to: "9 flat 2", except: "9" }
  typed.tap(doors[1], :odd_and_even, doors)
  expect typed == TypedWalk { from: "9 Flat 1", to: "17", except: "9 Flat 2" }
}
