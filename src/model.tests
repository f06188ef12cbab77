// Plays random evenings on the real server, beside a plain model of the village, and compares the
// two after each step. The model has its own arithmetic, so keep it apart from the code that it
// checks.
import calls { Edit, ExportCall }
import random
import time
import server/scenarios { TestClient, kill, move_clock, start, wait }
import ../share/house { House }
import ../share/round { Issue }
import ../share/search
import ../share/standing { Board, Door }
import ../share/stretch
import ../share/term { Term }
import ../share/walk { Side, Walk }
import ./account { signed_in }
import ./board
import ./board { seen_by, shown_now }
import ./claims
import ./households
import ./households { add_street, placing, subscribe, unsubscribe }
import ./importing
import ./main { play }
import ./people { id_of, secretary, volunteer }
import ./reports
import ./rounds
import ./rounds { reopen_call }
import ./streets

// ## The model

// A door is ten times its number, plus 1 for A or 2 for B. Every street draws on these, which lie
// on both sides of the 40 numbers that a stretch may span.
const all_numbers: List<Int> = [
  10, 11, 20, 30, 31, 32, 40, 41, 50, 60, 70, 90, 110, 130, 170, 171, 200, 410, 411, 420, 430, 440,
]

// The thousands are a flat's label, or a house's name if there's no number.
const door_names: List<Text> = ["", "Top", "Itself", "Ash", "Rose and Crown"]

const all_doors: List<Int> =
  all_numbers + [2030, 1030, 1040, 1050, 3050, 1171, 1410, 4000, 1000, 3000, 2000]

const street_names: List<Text> = ["Church Row", "Mill Lane", "The Green"]
const names: List<Text> = ["Ann", "Bo", "The secretary"]
const bo = 1
const office = 2

fn number_of(at: Int) -> Int { at / 10 }
fn is_named(door: Int) -> Bool { door % 1000 == 0 }

fn label_of(door: Int) -> Text {
  number = if is_named(door) { "" } else { "{door % 1000 / 10}{["", "A", "B"][door % 10]}" }
  "{number} {door_names[door / 1000]}".trim()
}

fn house_of(door: Int) -> House {
  House { number: door % 1000 / 10, letter: door % 10, name: door_names[door / 1000] }
}

// A door along a street, and the number that it's at or after. That's 0 for an unplaced house.
data Slot { door: Int, at: Int }

// An end or an exception.
data Said { door: Int, is_itself: Bool }

fn Said.stands_for(self, door: Int) -> Bool {
  door == @door or (@door < 1000 and not @is_itself and door % 1000 == @door)
}

fn Said.term(self) -> Term { Term { ..Term(house_of(@door)), is_itself: @is_itself } }
fn say(door: Int, choice: Int) -> Said { Said { door, is_itself: door < 1000 and choice % 3 == 0 } }

// No two households are ever equal, even at the same door.
data Home { street: Int, door: Int, joined_in_step: Int }

// A report that stands, or a claim.
data Entry { id: Text, owner: Int, homes: List<Home> }

data ModelRound {
  id: Text,
  opened_in_step: Int,
  reports: List<Entry> = [],
  ended_with: List<Home>? = none,
  ended_places: Map<Home, Int> = Map(),
}

data Model {
  people: List<TestClient>,
  street_ids: List<Text>,
  is_in_sequence: List<Bool> = [false, false, false],
  homes: List<Home> = [],  // in the order that they were added
  places: Map<Home, Int> = Map(),
  typed_in: List<Home> = [],  // Mrs Ash lives at these, and Mr Birch at those that were pasted.
  rounds: List<ModelRound> = [],
  claims: List<Entry> = [],
  step: Int = 0,
}

fn Model.latest(self) -> Int { @rounds.size - 1 }
fn Model.is_open(self, round: Int) -> Bool { @rounds[round].ended_with is none }

fn Model.at(self, round: Int, home: Home) -> Int {
  places = if @is_open(round) { @places } else { @rounds[round].ended_places }
  places.get(home) else home.door % 1000
}

fn Model.subscribers(self, round: Int, street: Int) -> List<Home> {
  (@rounds[round].ended_with else @homes).filter(it => it.street == street)
}

// Every number, whether or not it subscribes, each with its flats and then its houses.
fn Model.slots(self, round: Int, street: Int) -> List<Slot> {
  with_names = @subscribers(round, street).filter(it => it.door >= 1000)
  var slots = List<Slot>()
  for at in all_numbers + [0] {
    if at != 0 { slots.push(Slot { door: at, at }) }
    for is_house in [false, true] {
      for home in with_names {
        if @at(round, home) == at and is_named(home.door) == is_house {
          slots.push(Slot { door: home.door, at })
        }
      }
    }
  }

  slots
}

fn Model.homes_on(self, round: Int, street: Int) -> List<Home> {
  homes = @subscribers(round, street)
  @slots(round, street)
    .filter_map(slot => homes.first_where(it => it.door == slot.door).map(it => copy it))
}

fn Model.status(self, round: Int, home: Home) -> Text {
  if @rounds[round].reports.any(it => it.homes.has(home)) { return "delivered" }
  if @is_open(round) and @claims.any(it => it.homes.has(home)) { "claimed" } else { "missed" }
}

fn Model.stretches(self, round: Int, street: Int) -> List<List<Home>> {
  missed = @homes_on(round, street).filter(it => @status(round, it) == "missed")
  var found = List<List<Home>>()
  for pavement in [1, 0, 2] {
    var left = missed.filter(home => {
      at = @at(round, home)
      pavement == if at == 0 { 2 } else if @is_in_sequence[street] { 1 } else { number_of(at) % 2 }
    })

    while not left.is_empty() {
      reach = number_of(@at(round, left[0])) + 40
      within_reach = left.count(it => number_of(@at(round, it)) <= reach)
      found.push(left[..min(within_reach, 8)].list())
      left.remove_range(0, min(within_reach, 8))
    }
  }

  found
}

// The number, the label or the house's name, the street and, for the secretary, the subscriber.
fn Model.is_found(self, person: Int, home: Home, typed: Str) -> Bool {
  subscriber = if @typed_in.has(home) { "Mrs Ash" } else { "Mr Birch" }
  known = if person == office { subscriber } else { "" }
  text = " {label_of(home.door)} {street_names[home.street]} {known} ".lower_ascii()
  typed.lower_ascii().words().list().all(word => {
    text.contains(if word[0].is_digit() { " {word} " } else { " {word}" })
  })
}

// ## Steps

// Who acts, and what they happen to pick. `round` is usually the latest.
data Turn { person: Int, round: Int, street: Int, from: Int, to: Int, choice: Int }

fn Model.expect_refused<T: Owned>(self, person: Int, call: ExportCall<T>, status: Int = 400) {
  expect @people[person].post_call(call).status() == status
}

// The doors that a walk goes past. It has none if an end doesn't subscribe, and has to.
fn Model.passed(self, turn: Turn, side: Side, from: Said, to: Said) -> List<Int> {
  slots = @slots(turn.round, turn.street)
  if [from, to].any(end => not slots.any(it => it.door == end.door)) { return [] }
  first = slots.find_where(it => from.stands_for(it.door) or to.stands_for(it.door)) else return []
  last =
    slots.find_last_where(it => from.stands_for(it.door) or to.stands_for(it.door)) else return []
  slots[first..last + 1]
    .filter(it => side == :both or (it.at != 0 and (side == :odd) == (number_of(it.at) % 2 == 1)))
    .map(it => it.door)
}

// It has none if an exception isn't on the walk.
fn Model.covered(self, turn: Turn, passed: [Int], skipped: [Said]) -> List<Home> {
  if skipped.any(said => not passed.any(door => said.stands_for(door))) { return [] }
  @homes_on(turn.round, turn.street)
    .filter(home => passed.has(home.door) and not skipped.any(it => it.stands_for(home.door)))
}

// A late report was filled in before the secretary changed the household at one of its ends, or
// moved a house.
fn Model.report(edit self, turn: Turn, is_late: Bool) {
  side = Side.all[turn.choice % 3]
  (from, to) = (say(turn.from, turn.choice / 3), say(turn.to, turn.choice / 9))
  passed = @passed(turn, side, from, to)
  skipped = passed
    .filter(door => (door * 3 + door / 10 + turn.choice) % 7 < 2)
    .map(door => say(door, door / 10 + turn.choice / 7))
  homes = @covered(turn, passed, skipped)
  (round_id, street_id) = (copy @rounds[turn.round].id, copy @street_ids[turn.street])
  reporting = Server.reports.add(
    round_id,
    street_id,
    Walk {
      side,
      from: from.term(),
      to: to.term(),
      exceptions: (skipped.reversed() + skipped).map(it => it.term()),  // in no order, and repeated
    },
    shown_now(@people[office], round_id, street_id, homes.map(it => house_of(it.door))),
    "",
  )
  if is_late {
    if turn.choice % 5 < 2 { @move_house(turn) } else { @change_household(turn) }
  }

  is_as_shown = Set.of(homes) == Set.of(@covered(turn, @passed(turn, side, from, to), skipped))
  if homes.is_empty() or not @is_open(turn.round) or not is_as_shown {
    return @expect_refused(turn.person, reporting)
  }

  id = @people[turn.person].send(reporting)
  @rounds[turn.round].reports.push(Entry { id, owner: turn.person, homes })
}

// Does what "All delivered" does, which has to cover just the claim's doors.
fn Model.deliver_claim(edit self, turn: Turn) {
  if @claims.is_empty() { return }
  homes = copy @claims[turn.choice % @claims.size].homes
  (houses, board) = (homes.map(it => house_of(it.door)), seen_by(@people[turn.person]))
  street =
    board.streets.first_where(it => it.id == @street_ids[homes[0].street]) else panic("not listed")
  walk = stretch.walk_for(houses, street.homes()) else panic("the claim has doors")
  id = @people[turn.person].send(
    Server.reports.add(board.round_id, street.id, walk, street.shown(houses), "")
  )
  @rounds[@latest()].reports.push(Entry { id, owner: turn.person, homes })
}

fn Model.withdraw(edit self, turn: Turn) {
  count = @rounds[turn.round].reports.size
  if count == 0 { return }
  report = copy @rounds[turn.round].reports[turn.choice % count]
  withdrawing = Server.reports.withdraw(@rounds[turn.round].id, report.id)
  if not @is_open(turn.round) { return @expect_refused(turn.person, withdrawing) }
  if turn.person != report.owner and turn.person != office {
    return @expect_refused(turn.person, withdrawing, status: 403)
  }

  @people[turn.person].send(withdrawing)
  @rounds[turn.round].reports.retain(it => it.id != report.id)
}

// Half of the time it's a stretch that's on offer, and otherwise neighbours that may not be free.
fn Model.claim_doors(edit self, turn: Turn) {
  offered = @stretches(turn.round, turn.street)
  homes = if turn.choice % 2 == 0 and not offered.is_empty() {
    copy offered[turn.choice / 2 % offered.size]
  } else {
    start = turn.from % 1000
    @homes_on(turn.round, turn.street).filter(home => {
      at = @at(turn.round, home)
      (at == 0) == (start == 0)
        and start <= at <= start + 45
        and number_of(at) % 2 == number_of(start) % 2
    })
  }

  claiming = Server.claims.add(
    @rounds[turn.round].id,
    @street_ids[turn.street],
    homes.map(it => house_of(it.door)),
  )
  if not @is_open(turn.round)
      or not (1 <= homes.size <= 8)
      or homes.any(it => @status(turn.round, it) != "missed") {
    return @expect_refused(turn.person, claiming)
  }

  @people[turn.person].send(claiming)
  id = @people[office].send(Server.claims.list()).last()?.id else panic("it isn't listed")
  @claims.push(Entry { id, owner: turn.person, homes })
}

fn Model.release(edit self, turn: Turn) {
  if @claims.is_empty() { return }
  held = copy @claims[turn.choice % @claims.size]
  if turn.person != held.owner and turn.person != office {
    return @expect_refused(turn.person, Server.claims.release(held.id), status: 403)
  }

  @people[turn.person].send(Server.claims.release(held.id))
  @claims.retain(it => it.id != held.id)
}

// A household leaves, or one joins, or one takes another's place.
fn Model.change_household(edit self, turn: Turn) {
  (street_id, label) = (copy @street_ids[turn.street], label_of(turn.from))
  if @homes.find_where(it => it.street == turn.street and it.door == turn.from) is some(at) {
    unsubscribe(@people[office], street_id, label)
    leaver = @homes.remove(at)
    for edit held in @claims { held.homes.retain(it => it != leaver) }
    @claims.retain(it => not it.homes.is_empty())
    if turn.choice % 3 == 0 { return }
  }

  newcomer = Home { street: turn.street, door: turn.from, joined_in_step: @step }
  if turn.choice % 2 == 0 {
    subscribe(@people[office], street_id, label)
    @typed_in.push(newcomer)
  } else {
    line = pasted(turn.from, street_names[turn.street].lower_ascii().replace(" ", "  "))
    expect @people[office].send(Server.importing.add_list(line, has_names: true)) == 1
  }

  @homes.push(newcomer)
}

fn pasted(door: Int, street: Str) -> Text {
  name = if door < 1000 { "" } else { "{door_names[door / 1000]}, " }
  "{name}{label_of(door % 1000)} {street}, Mr Birch"
}

// Places one of the street's named houses after a number, or clears its place.
fn Model.move_house(edit self, turn: Turn) {
  houses = @homes.filter(it => it.street == turn.street and is_named(it.door))
  if houses.is_empty() { return }
  (house, at) = (houses[turn.choice / 5 % houses.size], turn.to % 1000)
  moving = placing(@people[office], @street_ids[turn.street], label_of(house.door), label_of(at))
  _ = @people[office].send(moving)
  @places[house] = at
}

fn Model.renumber(edit self, street: Int) {
  details = [false, true].map(is_in_sequence => streets.Details {
    name: street_names[street],
    numbering: if is_in_sequence { :in_sequence } else { :odd_and_even },
  })

  (was, now) = if @is_in_sequence[street] { (1, 0) } else { (0, 1) }
  renumbering = Server.streets.change(@street_ids[street], Edit.of(details[was], details[now]))
  _ = @people[office].send(renumbering)
  @is_in_sequence[street] = not @is_in_sequence[street]
}

fn Model.open(edit self) {
  issue = Issue { title: "No. {@step}", due: time.date(Clock.now() + 720h) }
  if not @rounds.is_empty() and @is_open(@latest()) {
    return @expect_refused(office, Server.rounds.open(issue))
  }

  id = @people[office].send(Server.rounds.open(issue))
  @rounds.push(ModelRound { id, opened_in_step: @step })
}

fn Model.close(edit self, round: Int) {
  closing = Server.rounds.close(@rounds[round].id)
  if not @is_open(round) { return @expect_refused(office, closing) }
  @people[office].send(closing)
  @rounds[round].ended_with = copy @homes
  @rounds[round].ended_places = copy @places
  @claims.clear()
}

fn Model.reopen(edit self, round: Int) {
  ended_with = copy (@rounds[round].ended_with else @homes)
  reopening = reopen_call(
    @rounds[round].id,
    joined: @homes.count(it => not ended_with.has(it)),
    left: ended_with.count(it => not @homes.has(it)),
  )
  if round != @latest() or @is_open(round) { return @expect_refused(office, reopening) }
  @people[office].send(reopening)
  @rounds[round].ended_with = none
}

fn Model.suspend_bo(edit self) {
  id = id_of(@people[office], "Bo")
  for is_disabled in [true, false] {
    @people[office].send(Server.people.set_disabled(id, is_disabled))
  }

  @people[bo] = signed_in("bo")
  @claims.retain(it => it.owner != bo)
}

// ## Comparing

fn Model.door_line(self, round: Int, home: Home) -> Text {
  status = @status(round, home)
  entries = if status == "claimed" { @claims } else { @rounds[round].reports }
  walkers = Set.of(entries.filter(it => it.homes.has(home)).map(it => copy names[it.owner]))
  is_new = @is_open(round) and home.joined_in_step > @rounds[round].opened_in_step
  "{label_of(home.door)} {status} {walkers.keys().join("+")} {is_new}"
}

fn line_of(door: Door) -> Text {
  "{door.house.label()} {door.status.name} {door.people.join("+")} {door.is_new}"
}

fn Model.expect_board(self, round: Int, shown: Board) {
  with_doors = [0, 1, 2].filter(street => not @homes_on(round, street).is_empty())
  expect shown.round_id == @rounds[round].id
  expect shown.streets.map(it => copy it.id) == with_doors.map(it => copy @street_ids[it])
  for at, street in with_doors {
    expect shown.streets[at].doors.map(line_of)
      == @homes_on(round, street).map(it => @door_line(round, it))
    expect shown.streets[at].stretches.map(homes => homes.map(it => it.house))
      == @stretches(round, street).map(homes => homes.map(it => house_of(it.door)))
  }
}

// Searches as the page does, with whatever names the server will give this person.
fn Model.expect_search(self, turn: Turn, shown: Board) {
  everyone = @people[turn.person].send(Server.households.list()) catch refusal {
    expect refusal.kind is :forbidden
    []
  }

  subscribers: search.Names = Map.of(everyone, it => (it.address.key(), copy it.details.name))
  entries = search.index(shown, subscribers)
  homes = [0, 1, 2].flat_map(street => @homes_on(@latest(), street))
  word = ["ash", "MR", "mrs", "l", "ro", "the", "een"][turn.choice % 7]
  for typed in [word, label_of(turn.from), "{word} {label_of(turn.to)}"] {
    lines = homes
      .filter(it => @is_found(turn.person, it, typed))
      .map(it => "{@street_ids[it.street]} {@door_line(@latest(), it)}")
    found = search.find(entries, search.words_of(typed))
    expect found.shown.map(it => "{it.street_id} {line_of(it.door)}")
      == lines[..min(lines.size, 50)]
    expect found.shown.size + found.more == lines.size
  }
}

fn Model.compare(self, turn: Turn) {
  viewer = @people[turn.person]
  current = viewer.send(Server.board.current())
  expect (current is not none) == @is_open(@latest())
  if current is some(shown) {
    @expect_board(@latest(), shown)
    @expect_search(turn, shown)
  }

  earlier = turn.choice % @rounds.size
  @expect_board(earlier, @people[office].send(Server.board.one(@rounds[earlier].id)))

  var figures = List<(Int, Int)>()
  for round in reverse 0..@rounds.size {
    homes = @rounds[round].ended_with else continue
    delivered = homes.count(it => @status(round, it) == "delivered")
    figures.push((delivered, homes.size - delivered))
  }

  expect @people[office].send(Server.rounds.closed()).map(it => (it.delivered, it.missed))
    == figures

  to_do = @claims.map(held => {
    left = held.homes.filter(it => @status(@latest(), it) == "claimed")
    (
      copy names[held.owner],
      copy @street_ids[held.homes[0].street],
      left.map(it => house_of(it.door)).sorted(),
    )
  })

  expect viewer.send(Server.claims.list())
      .map(it => (copy it.holder, copy it.street_id, it.houses.sorted()))
    == to_do.filter(it => not it.2.is_empty())
}

// ## Playing

fn set_up_model() -> Model {
  clients = [volunteer("Ann"), volunteer("Bo"), secretary()].list()
  var model = Model {
    street_ids: street_names.map(name => add_street(clients[office], name, "")),
    people: clients,
  }

  // Church Row has so few subscribers that it may lose them all.
  for at, door in all_doors {
    if door == 30 {
      model.homes.push(Home { street: 0, door, joined_in_step: 0 })
    }

    if at % 7 != 6 {
      model.homes.push(Home { street: 1, door, joined_in_step: 0 })
    }

    if at % 3 != 1 {
      model.homes.push(Home { street: 2, door, joined_in_step: 0 })
    }
  }

  lines = model.homes.map(it => pasted(it.door, street_names[it.street]))
  _ = model.people[office].send(Server.importing.add_list(lines.join("\n"), has_names: true))
  model.renumber(2)
  model.open()
  model
}

fn play_evenings(seed: Int, steps: Int) {
  play(() => {
    var model = set_up_model(), rng = random.new(seed), clock_error = 0s
    for step in 1..=steps {
      model.step = step

      // The model goes by its steps, so nothing may depend on the server's clock. That may stand
      // still, or jump to anywhere within two days of the right time.
      wait(1s * rng.below(2))
      if rng.below(5) == 0 {
        jump = 1h * (rng.below(97) - 48) - clock_error
        move_clock(jump)
        clock_error += jump
      }

      turn = Turn {
        person: rng.below(3),
        round: if rng.below(10) == 0 { rng.below(model.rounds.size) } else { model.latest() },
        street: [0, 1, 1, 2, 2][rng.below(5)],
        from: all_doors[rng.below(all_doors.size)],
        to: all_doors[rng.below(all_doors.size)],
        choice: rng.below(420),
      }

      // Little can be done between rounds, so those spells are kept short.
      is_time_to_open = not model.is_open(model.latest()) and rng.below(4) == 0
      match if is_time_to_open { 45 + rng.below(2) } else { rng.below(47) } {
        0..=7 => model.report(turn, is_late: false)
        8..=11 => model.withdraw(turn)
        12..=20 => model.claim_doors(turn)
        21..=24 => model.release(turn)
        25..=28 => model.change_household(turn)
        29..=32 => model.report(turn, is_late: true)
        33 => model.renumber(turn.street)
        34 => model.suspend_bo()
        35 => {
          kill()
          start([])
        }
        36..=37 => model.close(turn.round)
        38..=42 => model.move_house(turn)
        43..=44 => model.deliver_claim(turn)
        45 => model.reopen(turn.round)
        else => model.open()
      }

      model.compare(turn)
    }
  })
}

test "the server agrees with a plain model, whatever order things happen in" with scenarios {
  set_time_limit(5m)
  play_evenings(each(1..9), steps: 150)
}

// `stet test --for` tries other seeds here.
test "the server agrees with a plain model on other evenings" (seed: u32) with scenarios {
  set_time_limit(2m)
  play_evenings(seed, steps: 40)
}
