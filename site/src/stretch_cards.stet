// The cards for a stretch: one that's free, one's own claim, and someone else's.
import icons { Icon }
import widgets/dialog
import widgets/relative_time { RelativeTime }
import widgets/toasts
import ../../share/house { House }
import ../../share/standing { Street }
import ../../share/stretch
import ../../src/claims { Listed }
import ./reporting
import ./street_plan { DoorNotes, DoorSign }

// Such as "Mill Lane 3 to 17".
fn stretch_name(street: Street, houses: [House]) -> Text {
  doors = street.doors_of(houses)
  (some(first), some(last)) = (doors.first()?.house, doors.last()?.house) else return street.name
  start = "{street.name}{if first.is_named() { "," } else { "" }} {first.label()}"
  if first == last { start } else { "{start} to {last.label()}" }
}

// What every card begins with: the street, the side, the doors and their notes.
view StretchDetails(street: Street, houses: List<House>) {
  live doors = street.doors_of(houses)
  live homes = @doors.map(door => door.home())

  <hgroup>
    <h3>{street.name}</h3>
    <p>
      if @homes.all(home => home.is_unplaced()) {
        "No place on the street · "
      } else if street.numbering is :odd_and_even {
        "{stretch.side_of(@homes).label} · "
      }
      {houses.size.with_noun("door", "doors")}
    </p>
  </hgroup>
  <div class="doors">
    for door in @doors key door.house.label() { <DoorSign door={door}/> }
  </div>
  <DoorNotes doors={@doors}/>
}

pub view FreeStretch(round_id: Text, street: Street, houses: List<House>) {
  live name = stretch_name(street, houses)

  fn claim_it() {
    notice = "{@name} is yours. It's at the top of the page."
    await Server.claims.add(round_id, street.id, houses)
    toasts.show(notice, kind: :success)
  }

  <li class="card stretch free">
    <StretchDetails street={street} houses={houses}/>
    <footer>
      <button aria-label="Claim {@name}" on.click={await claim_it()}>
        <Icon name={icons.hand}/>"Claim this stretch"
      </button>
    </footer>
  </li>
}

pub view OwnClaim(round_id: Text, street: Street, held: Listed) {
  live name = stretch_name(street, held.houses)

  walk = stretch.walk_for(held.houses, street.homes()) else return

  <li class="card stretch mine">
    <StretchDetails street={street} houses={held.houses}/>
    <footer>
      <button
        class="primary"
        aria-label="All delivered: {@name}"
        on.click={await reporting.send(round_id, street.id, walk, street.shown(held.houses), "")}
      >
        "All delivered"
      </button>
      <a
        class="button"
        href={reporting.form_for(round_id, street, walk)}
        aria-label="Only some of {@name}"
      >
        "Only some"
      </a>
      <button
        class="ghost"
        aria-label="Give back {@name}"
        on.click={await Server.claims.release(held.id)}
      >
        "Give back"
      </button>
    </footer>
  </li>
}

pub view TheirClaim(street: Street, held: Listed) {
  live name = stretch_name(street, held.houses)

  fn release() {
    detail = "Let {held.holder} know, in case they're about to walk it."
    if await dialog.confirm("Release {@name}?", detail, accept: "Release it") {
      await Server.claims.release(held.id)
    }
  }

  <li class="card stretch theirs">
    <StretchDetails street={street} houses={held.houses}/>
    <footer>
      <small class="muted">
        <strong>{held.holder}</strong>" · "<RelativeTime at={held.at} is_past={true}/>
      </small>
      if held.may_release {
        <button class="ghost end" aria-label="Release {@name}" on.click={await release()}>
          "Release"
        </button>
      }
    </footer>
  </li>
}
