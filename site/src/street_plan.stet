// A drawing of a street, with its subscribers' doors along the road.
import locale
import ../../share/standing { Door, Street }

const max_facing_gap = 3       // in house numbers, so 5 may face 8, but not 10
const longest_short_name = 14  // in characters. A longer one gets the broadest plot.

// One step along the road, with the door on each side of it.
data Plot { above: Door? = none, below: Door? = none }

// Odd numbers go above the road and even ones below. Doors with nearby numbers face each other.
fn plots_of(street: Street) -> List<Plot> {
  var plots = List<Plot>()
  for door in street.doors {
    if door.home().is_unplaced() { continue }
    is_above = street.numbering is :in_sequence or door.home().is_odd()
    if not (plots.last() is some(last) and has_room(last, door, is_above)) { plots.push(Plot {}) }
    edit plot = plots[plots.size - 1]
    if is_above { plot.above = door } else { plot.below = door }
  }

  plots
}

fn has_room(plot: Plot, door: Door, is_above: Bool) -> Bool {
  is_taken = if is_above { plot.above is not none } else { plot.below is not none }
  opposite = if is_above { plot.below?.home() } else { plot.above?.home() }
  not is_taken
    and opposite is some(other)
    and door.home().number() - other.number() <= max_facing_gap
}

fn Plot.longest_name(self) -> Int {
  max(@above?.house.name.char_count() else 0, @below?.house.name.char_count() else 0)
}

pub view StreetPlan(street: Street, front: view(Door) = DoorSign) {
  live unplaced = street.doors.filter(door => door.home().is_unplaced())

  <div class="plan" class.one-sided={street.numbering is :in_sequence}>
    for i, plot in plots_of(street) key i {
      <div
        class="plot"
        class.broad={plot.longest_name() > 0}
        class.broadest={plot.longest_name() > longest_short_name}
      >
        <div class="above">
          if plot.above is some(door) { front(door) }
        </div>
        <div class="road"></div>
        <div class="below">
          if plot.below is some(door) { front(door) }
        </div>
      </div>
    }
  </div>
  if not @unplaced.is_empty() {
    <div class="unplaced">
      <small class="muted">"No place on the street"</small>
      for door in @unplaced key door.house.name { front(door) }
    </div>
  }
}

pub view DoorSign(door: Door) {
  live words = "{door.house.label()}: {standing_of(door)}"

  <span
    class="door {door.status.name}"
    class.named={door.house.name != ""}
    role="img"
    aria-label={@words}
    data-tip={@words}
  >
    {door.house.label()}
  </span>
}

pub fn standing_of(door: Door) -> Text {
  match door.status {
    :delivered => "delivered by {locale.list(door.people)}"
    :claimed => "claimed by {locale.list(door.people)}"
    :missed => "missed"
  }
}

// The secretary's notes on how to find these doors.
pub view DoorNotes(doors: List<Door>) {
  if doors.any(door => door.note != "") {
    <ul class="notes">
      for door in doors if door.note != "" key door.house.label() {
        <li><strong>{door.house.label()}</strong>" {door.note}"</li>
      }
    </ul>
  }
}
