// The doors that a report's author has agreed to. A walk is kept as she said it, so the doors that
// it covers can change under her, as they do when one of its ends is moved.
import ../../share/address { Numbering }
import ../../share/house { House }
import ../../share/standing { Door, Street }
import ../../share/walk { Route }

// A door is agreed to for the household that has it, so a newcomer at the same door is another.
// `last_serial` and `numbering` are the street's, as they were then.
pub type Agreed { doors: List<DoorId>, last_serial: Int, numbering: Numbering }

// Tells one household's door from every other on its street. Unsent forms have these in their
// addresses, so the way that they're made can't change.
type DoorId = Int

const doors_per_number = 27  // such as 17 itself, and 17A to 17Z

// It's the household's serial. Those from before there were serials all have 0, but they also all
// have plain numbers. So theirs counts the doors from the street's start, and is negative to keep
// clear of the serials.
fn id_of(door: Door) -> DoorId {
  if door.serial > 0 { return door.serial }
  -(door.house.number * doors_per_number + door.house.letter)
}

pub fn Agreed.new(street: Street, route: Route) -> Agreed {
  Agreed {
    doors: street.doors.filter(door => route.covers(door.home())).map(id_of).sorted(),
    last_serial: street.last_serial,
    numbering: street.numbering,
  }
}

pub data Changes {
  come_in: List<House> = [],
  gone_out: List<House> = [],
  leavers: Int = 0,  // how many of the agreed households no longer subscribe
  is_renumbered: Bool = false,
}

pub fn Changes.need_accepting(self) -> Bool { not (@come_in.is_empty() and @gone_out.is_empty()) }

// A newcomer isn't one of these changes, since the form has another warning for that.
pub fn Agreed.changes(self, street: Street, route: Route) -> Changes {
  agreed = Set.of(@doors)
  var changes = Changes { leavers: agreed.size, is_renumbered: street.numbering != @numbering }
  for door in street.doors {
    if agreed.has(id_of(door)) {
      changes.leavers -= 1
      if not route.covers(door.home()) { changes.gone_out.push(door.house) }
    } else if door.serial <= @last_serial and route.covers(door.home()) {
      changes.come_in.push(door.house)
    }
  }

  changes
}

// Takes in what needs no accepting, so that a newcomer that's moved later is noticed too.
pub fn Agreed.caught_up(self, street: Street, route: Route) -> Agreed {
  newcomers = Agreed(street, route).doors.filter(id => id > @last_serial)
  Agreed {
    doors: @doors + newcomers,
    last_serial: max(@last_serial, street.last_serial),
    numbering: if @changes(street, route).need_accepting() { @numbering } else { street.numbering },
  }
}

// This goes in the page's address, so it has the gaps between the ids, which are short.
pub fn Agreed.text(self) -> Text {
  var text = "{@numbering.name}.{@last_serial}", previous = 0
  for id in @doors {
    text.add(".{id - previous}")
    previous = id
  }

  text
}

pub fn parse(text: Str) -> Agreed? {
  parts = text.split('.').list()
  if parts.size < 2 { return none }
  var doors = List<DoorId>()
  for gap in parts[2..] {
    doors.push(try (doors.last() else 0).checked_add(try gap.to_int()))
  }

  Agreed { doors, last_serial: try parts[1].to_int(), numbering: try Numbering.from_name(parts[0]) }
}

// Says how a walk's doors differ from the agreed ones, whose text its owner keeps in `saved`. If
// that can't be read, the walk's present doors count as agreed.
pub helper agreed_doors(street: Street, route: Route?, saved: Text, on.save: Text) {
  live so_far = route.map(it => parse(saved)?.caught_up(street, it) else Agreed(street, it))

  pub live changes = match (@so_far, route) {
    (some(agreed), some(it)) => agreed.changes(street, it)
    else => Changes {}
  }

  task keep_saved {
    restart on @so_far, saved

    if @so_far is some(agreed) { on.save(agreed.text()) }
  }

  pub fn accept(accepted: Route?) {
    on.save(accepted.map(it => Agreed(street, it).text()) else "")
  }
}
