// The report form's controls, where a walk is typed or tapped.
import ../../share/home { Home }
import ../../share/standing { Street }
import ../../share/walk { Side }
import ./layout { Field }
import ./street_plan { StreetPlan }
import ./typed_walk { Reading, TypedWalk }

// `reading` is what `typed` means on this street.
pub view WalkFields(street: Street, typed: TypedWalk, reading: Reading, on.change: TypedWalk) {
  live subscribers = street.homes()
  live side = typed.side_on(street.numbering, @subscribers)

  fn tap(door: Home) {
    var next = copy typed
    next.tap(door, street.numbering, @subscribers)
    on.change(next)
  }

  <div class="route">
    <div class="segmented" role="group" aria-label="Side of the street">
      for choice in Side.all {
        <button
          type="button"
          aria-pressed={choice == @side}
          on.click={on.change(TypedWalk { ..typed, side: choice })}
        >
          {choice.label}
        </button>
      }
    </div>
    <div class="end-number">
      <Field
        label="From number"
        value={typed.from}
        on.input={on.change(TypedWalk { ..typed, from: value })}
        autocomplete="off"
      />
    </div>
    <div class="end-number">
      <Field
        label="To number"
        value={typed.to}
        on.input={on.change(TypedWalk { ..typed, to: value })}
        autocomplete="off"
      />
    </div>
    <div class="exceptions">
      <Field
        label="Except"
        value={typed.except}
        on.input={on.change(TypedWalk { ..typed, except: value })}
        placeholder="Any that you skipped"
        autocomplete="off"
      />
    </div>
  </div>
  <p class="muted">
    if street.doors.any(door => door.house.name != "") {
      "Type a flat as “9 Flat 2” and a house by its name, with commas between exceptions. “9” takes in its flats, and “9 itself” doesn't. "
    }
    "Or tap your first and last doors, and then any that you skipped."
  </p>
  <DoorPicker street={street} reading={reading} on.tap={tap(value)}/>
}

view DoorPicker(street: Street, reading: Reading, on.tap: Home) {
  <StreetPlan street={street}>
    view front(door) {
      <button
        type="button"
        class="plain door choice"
        class.named={door.house.name != ""}
        class.skipped={reading is :route(route) and route.walk.excepts(door.house)}
        aria-label={door.house.title()}
        aria-pressed={reading is :route(route) and route.covers(door.home())}
        disabled={reading is :route(route) and not route.walk.side.has(door.home())}
        on.click={on.tap(door.home())}
      >
        {door.house.label()}
      </button>
    }
  </StreetPlan>
}
