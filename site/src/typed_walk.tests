// The numbers are few, so that ends, exceptions and taps often meet.
type Door = Int where 0 <= it < 24

// 1, 1A, 2, 2A and so on.
fn house_at(door: Door) -> House { House { number: door / 2 + 1, letter: door % 2 } }

test "a tap ticks or unticks its door, and keeps the side and the other doors so far" (
  side: Side?,
  numbering: Numbering,
  from: Door,
  to: Door,
  taps: List<Door>,
) {
  var typed = TypedWalk { side, from: house_at(from).label(), to: house_at(to).label() }
  for tapped in taps.map(house_at) {
    :walk(before) = typed.read(numbering) else return
    if not before.side.has(tapped) { continue }  // The drawing disables those doors.

    typed.tap(tapped, numbering)
    :walk(after) = typed.read(numbering) else panic("the tap left a mistake in the form")
    expect after.side == before.side
    expect after.covers(tapped) != before.covers(tapped)
    for door in 0..24 {
      other = house_at(door)
      if other != tapped and before.passes(other) {
        expect after.covers(other) == before.covers(other)
      }
    }
  }
}
