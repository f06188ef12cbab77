// The doors that a report's author has agreed to. A walk is kept as she said it, so the doors that
// it covers can change under her, as they do when one of its ends is moved.
import ../../share/address { Numbering }
import ../../share/house { House }
import ../../share/standing { Door, Street }
import ../../share/walk { Route }

// `last_serial` and `numbering` are the street's, as they were then.
pub type Agreed { households: List<Int>, last_serial: Int, numbering: Numbering }

// Households from before there were serials all have 0, and all have plain numbers.
fn household_at(door: Door) -> Int {
  if door.serial > 0 { door.serial } else { -(door.house.number * 27 + door.house.letter) }
}

pub fn Agreed.new(street: Street, route: Route) -> Agreed {
  Agreed {
    households: street.doors.filter(door => route.covers(door.home())).map(household_at).sorted(),
    last_serial: street.last_serial,
    numbering: street.numbering,
  }
}

pub data Changes {
  come_in: List<House> = [],
  gone_out: List<House> = [],
  leavers: Int = 0,  // how many of the agreed households no longer subscribe
  is_renumbered: Bool = false,
}

pub fn Changes.need_accepting(self) -> Bool { not (@come_in.is_empty() and @gone_out.is_empty()) }

// A newcomer isn't one of these changes, since the form has another warning for that.
pub fn Agreed.changes(self, street: Street, route: Route) -> Changes {
  agreed = Set.of(@households)
  var changes = Changes { leavers: agreed.size, is_renumbered: street.numbering != @numbering }
  for door in street.doors {
    if agreed.has(household_at(door)) {
      changes.leavers -= 1
      if not route.covers(door.home()) { changes.gone_out.push(door.house) }
    } else if door.serial <= @last_serial and route.covers(door.home()) {
      changes.come_in.push(door.house)
    }
  }

  changes
}

// Takes in what needs no accepting, so that a newcomer that's moved later is noticed too.
pub fn Agreed.caught_up(self, street: Street, route: Route) -> Agreed {
  newcomers = Agreed(street, route).households.filter(it => it > @last_serial)
  Agreed {
    households: @households + newcomers,
    last_serial: max(@last_serial, street.last_serial),
    numbering: if @changes(street, route).need_accepting() { @numbering } else { street.numbering },
  }
}

// This goes in the page's address, so it has the gaps between the households, which are short.
pub fn Agreed.text(self) -> Text {
  var text = "{@numbering.name}.{@last_serial}", previous = 0
  for household in @households {
    text.add(".{household - previous}")
    previous = household
  }

  text
}

pub fn parse(text: Str) -> Agreed? {
  parts = text.split('.').list()
  if parts.size < 2 { return none }
  var households = List<Int>()
  for gap in parts[2..] {
    households.push(try (households.last() else 0).checked_add(try gap.to_int()))
  }

  Agreed {
    households,
    last_serial: try parts[1].to_int(),
    numbering: try Numbering.from_name(parts[0]),
  }
}

// Says how a walk's doors differ from the agreed ones, whose text its owner keeps in `saved`. If
// that can't be read, the walk's present doors count as agreed.
pub helper agreed_doors(street: Street, route: Route?, saved: Text, on.save: Text) {
  live so_far = route.map(it => parse(saved)?.caught_up(street, it) else Agreed(street, it))

  pub live changes = match (@so_far, route) {
    (some(agreed), some(it)) => agreed.changes(street, it)
    else => Changes {}
  }

  task keep_saved {
    restart on @so_far, saved

    if @so_far is some(agreed) { on.save(agreed.text()) }
  }

  pub fn accept(accepted: Route?) {
    on.save(accepted.map(it => Agreed(street, it).text()) else "")
  }
}
