// Plays random evenings on the real server, beside a plain model of Mill Lane, and compares the two
// after each step. The model has its own arithmetic, so keep it apart from the code that it checks.
import random
import server/scenarios { TestClient }
import ../share/house { House, one }
import ../share/walk { Side, Walk }
import ./board { seen_by }
import ./claims
import ./households { subscribe, unsubscribe }
import ./reports
import ./village { Village, in_village }

const last_number = 24

data Entry { id: Text, owner: Text, doors: List<Int> }
data Model { subscribers: List<Int>, reports: List<Entry> = [], claims: List<Entry> = [] }

fn Model.status(self, door: Int) -> Text {
  if @reports.any(it => it.doors.has(door)) { return "delivered" }
  if @claims.any(it => it.doors.has(door)) { "claimed" } else { "missed" }
}

fn houses(numbers: [Int]) -> List<House> { numbers.map(number => one("{number}")) }

// Who acts, and the numbers that they happen to pick.
data Turn { name: Text, client: TestClient, from: Int, to: Int, choice: Int }

fn Model.report(edit self, v: Village, turn: Turn) {
  side = Side.all[turn.choice % 3]
  var passed = List<Int>()
  for number in min(turn.from, turn.to)..=max(turn.from, turn.to) {
    if side == :both or (side == :odd) == (number % 2 == 1) { passed.push(number) }
  }

  skipped = passed.filter(number => (number + turn.choice) % 5 < 2)
  doors = passed.filter(number => @subscribers.has(number) and not skipped.has(number))
  walk = Walk { side, from: one("{turn.from}"), to: one("{turn.to}"), exceptions: houses(skipped) }
  reporting = Server.reports.add(v.round, v.mill, walk, houses(doors), "")
  if doors.is_empty() {
    expect turn.client.send(reporting) fails e and e.kind is :invalid
  } else {
    @reports.push(Entry { id: turn.client.send(reporting), owner: turn.name, doors })
  }
}

fn Model.withdraw(edit self, v: Village, turn: Turn) {
  if @reports.is_empty() { return }
  withdrawn = @reports.remove(turn.choice % @reports.size)
  v.office.send(Server.reports.withdraw(v.round, withdrawn.id))
}

fn Model.claim_doors(edit self, v: Village, turn: Turn) {
  doors =
    @subscribers.filter(it => turn.from <= it <= turn.from + 4 and it % 2 == turn.from % 2).sorted()
  claiming = Server.claims.add(v.round, v.mill, houses(doors))
  if doors.is_empty() or doors.any(door => @status(door) != "missed") {
    expect turn.client.send(claiming) fails e and e.kind is :invalid
    return
  }

  turn.client.send(claiming)
  id = turn.client.send(Server.claims.list()).last()?.id else panic("it isn't listed")
  @claims.push(Entry { id, owner: turn.name, doors })
}

fn Model.release(edit self, turn: Turn) {
  at = @claims.find_where(it => it.owner == turn.name) else return
  turn.client.send(Server.claims.release(@claims.remove(at).id))
}

fn Model.toggle_subscriber(edit self, v: Village, door: Int) {
  if not @subscribers.has(door) {
    subscribe(v.office, v.mill, "{door}")
    return @subscribers.push(door)
  }

  unsubscribe(v.office, v.mill, "{door}")
  @subscribers.retain(it => it != door)
  for edit held in @claims { held.doors.retain(it => it != door) }
}

fn Model.compare(self, v: Village) {
  street = copy seen_by(v.ann).streets[1]
  doors = @subscribers.sorted()
  expect street.doors.map(it => "{it.house.label()} {it.status.name}")
    == doors.map(it => "{it} {@status(it)}")
  expect street.stretches.flat_map(it => it).sorted()
    == houses(doors.filter(it => @status(it) == "missed"))

  to_do = @claims.map(
    held => (copy held.owner, houses(held.doors.filter(it => @status(it) == "claimed")))
  )
  expect v.bo.send(Server.claims.list()).map(it => (copy it.holder, copy it.houses))
    == to_do.filter(it => not it.1.is_empty())
}

test "the server agrees with a plain model, whatever order things happen in" with scenarios {
  set_time_limit(2m)
  seed = each(1..9)
  in_village(v => {
    unsubscribe(v.office, v.mill, "17A")  // Letters have their own tests.
    var model = Model { subscribers: [1, 2, 3, 4, 5, 17, 20, 41, 43] }, rng = random.new(seed)
    for _ in 0..80 {
      (name, client) = if rng.below(2) == 0 { ("Ann", v.ann) } else { ("Bo", v.bo) }
      turn = Turn {
        name,
        client,
        from: rng.below(last_number) + 1,
        to: rng.below(last_number) + 1,
        choice: rng.below(60),
      }

      match rng.below(10) {
        0..=1 => model.report(v, turn)
        2..=3 => model.withdraw(v, turn)
        4..=6 => model.claim_doors(v, turn)
        7 => model.release(turn)
        else => model.toggle_subscriber(v, turn.from)
      }

      model.compare(v)
    }
  })
}
