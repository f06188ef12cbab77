// The box for finding a door, and what it finds.
import ../../share/search
import ../../share/search { IndexEntry, Names }
import ../../share/standing { Board, Status }
import ../../src/households
import ./street_plan { standing_of }

// What's typed may be a subscriber's name, so it's kept off the device.
pub view SearchBox(edit typed: Text, has_words: Bool) {
  <input
    type="search"
    class="find"
    class.idle={not has_words}
    aria-label="Find a door"
    placeholder="Find a door"
    autocomplete="off"
    data-never-store=""
    value={edit @typed}
  />
}

// A door that was found by its subscriber's name would give that name away. So the search runs in
// the page, and the server refuses a volunteer the names.
pub view SearchResults(board: Board, words: List<Text>, is_secretary: Bool) {
  if is_secretary {
    <FoundWithNames board={board} words={words}/>
  } else {
    <FoundDoors board={board} words={words} names={Names()}/>
    <p class="muted">"Only the secretary can find a door by its subscriber's name."</p>
  }
}

view FoundWithNames(board: Board, words: List<Text>) {
  live everyone = Server.households.list()
  live names: Names = Map.of(@everyone else [], it => (it.address.key(), it.details.name))

  if @everyone is none {
    if @everyone.failure is none {
      <p class="muted">"Looking…"</p>
      return
    }
    <p class="alert warning">
      "The names couldn't be fetched, so only addresses and notes are searched."
    </p>
  }
  <FoundDoors board={board} words={words} names={@names}/>
}

view FoundDoors(board: Board, words: List<Text>, names: Names) {
  live entries = search.index(board, names)
  live found = search.find(@entries, words)

  if not @found.shown.is_empty() {
    <ul class="list found" aria-label="Doors found">
      for entry in @found.shown key "{entry.street_id} {entry.door.house.label()}" {
        <FoundDoor entry={entry}/>
      }
    </ul>
  }
  <p class="muted outcome" role="status">
    if @found.shown.is_empty() {
      "No door matches."
    } else if @found.more > 0 {
      "And {@found.more.with_noun("more door", "more doors")}. Type more to narrow them down."
    }
  </p>
}

view FoundDoor(entry: IndexEntry) {
  <li>
    <div>
      <strong>{entry.address}</strong>
      if entry.door.note != "" { <small>{entry.door.note}</small> }
    </div>
    <span class="status standing {tone_of(entry.door.status)}">{standing_of(entry.door)}</span>
  </li>
}

table tone_of(status: Status) -> Literal {
  :delivered => "success"
  :claimed   => "warning"
  :missed    => "danger"
}
