// The box for finding a door, and what it finds.
import ../../share/search
import ../../share/search { Entry, Names }
import ../../share/standing { Board, Status }
import ./street_plan { standing_of }

// What's typed may be a subscriber's name, so it's kept off the device.
pub view SearchBox(edit typed: Text, has_words: Bool) {
  <input
    type="search"
    class="find"
    class.idle={not has_words}
    aria-label="Find a door"
    placeholder="Find a door"
    autocomplete="off"
    data-never-store=""
    value={edit @typed}
  />
}

pub view FoundDoors(board: Board, words: List<Text>, names: Names = Names()) {
  live entries = search.index(board, names)
  live found = search.find(@entries, words)

  if not @found.shown.is_empty() {
    <ul class="list found" aria-label="Doors found">
      for entry in @found.shown key "{entry.street_id} {entry.door.house.label()}" {
        <FoundDoor entry={entry}/>
      }
    </ul>
  }
  <p class="muted outcome" role="status">
    if @found.shown.is_empty() {
      "No door matches."
    } else if @found.more > 0 {
      "And {@found.more.with_noun("more door", "more doors")}. Type more to narrow them down."
    }
  </p>
}

view FoundDoor(entry: Entry) {
  <li>
    <div>
      <strong>{entry.address}</strong>
      if entry.door.note != "" { <small>{entry.door.note}</small> }
    </div>
    <span class="status standing {tone_of(entry.door.status)}">{standing_of(entry.door)}</span>
  </li>
}

table tone_of(status: Status) -> Literal {
  :delivered => "success"
  :claimed => "warning"
  :missed => "danger"
}
