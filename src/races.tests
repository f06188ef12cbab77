// Several people act at once. Each generated Timing is run with the server's tasks in another
// order. The longer a run, the fewer are tried, so these set up as little as they can.
import calls { ExportCall, Seen }
import tasks
import server/scenarios { TestClient, wait }
import ../share/house
import ../share/house { several }
import ../share/walk { Walk, along }
import ./board { on_mill_lane, seen_by, shown_now }
import ./claims
import ./households
import ./households { add_door, placing }
import ./importing
import ./main { play }
import ./people { invited, names_listed, renaming, secretary, volunteer }
import ./reports
import ./rounds { open_round }

with scenarios

data Lane { office: TestClient, ann: TestClient, ann_id: Text, round: Text, mill: Text }

fn in_lane(scene: fn(Lane)) {
  play(() => {
    (office, (ann, ann_id)) = (secretary(), invited("Ann"))
    _ = office.send(
      Server.importing.add_list("1 Mill Lane, Ash\n3 Mill Lane, Ash\n5 Mill Lane, Ash")
    )
    round = open_round(office, "Spring")
    mill = copy seen_by(office).streets[0].id
    scene(Lane { office, ann, ann_id, round, mill })
  })
}

fn Lane.claiming(self, doors: Str) -> ExportCall<()> {
  Server.claims.add(@round, @mill, several(doors))
}

fn Lane.reporting(self, walk: Walk, doors: Str) -> ExportCall<Text> {
  Server.reports.add(@round, @mill, walk, shown_now(@office, @round, @mill, several(doors)), "")
}

fn Lane.held(self) -> List<Text> {
  @office.send(Server.claims.list()).map(it => "{it.holder}: {house.list(it.houses)}")
}

// When each caller starts, which is within 3 ms of the others, and often at the same moment.
type Timing = [u16; 3]

fn wait_to_start(timing: Timing, caller: Int) { wait(1ms * max(Int(timing[caller] % 6) - 2, 0)) }

// Sends Ann's call and the secretary's together, and returns their statuses.
fn Lane.race<A: Owned, B: Owned>(
  self,
  timing: Timing,
  anns: ExportCall<A>,
  offices: ExportCall<B>,
) -> (Int, Int) {
  simulate(
    only: [],
    () => tasks.all(
      () => {
        wait_to_start(timing, 0)
        @ann.post_call(anns).status()
      },
      () => {
        wait_to_start(timing, 1)
        @office.post_call(offices).status()
      },
    ),
  )
}

test "of three people who claim the same door at once, just one gets it" (timing: Timing) {
  in_lane(lane => {
    tries = [(lane.ann, "1 3"), (volunteer("Bo"), "3 5"), (lane.office, "3")]
    statuses = simulate(only: [], () => tasks.map_index(3, i => {
      wait_to_start(timing, i)
      tries[i].0.post_call(lane.claiming(tries[i].1)).status()
    }))

    expect statuses.sorted() == [200, 400, 400]
    winner = statuses.find(200) else panic("one was counted")
    expect lane.held() == [["Ann: 1 and 3", "Bo: 3 and 5", "The secretary: 3"][winner]]
  })
}

test "a claim that's made as its round closes doesn't block the next round" (timing: Timing) {
  in_lane(lane => {
    statuses = lane.race(timing, lane.claiming("1 3"), Server.rounds.close(lane.round))
    expect statuses is (200 | 400, 200)
    summer = open_round(lane.office, "Summer")
    lane.office.send(Server.claims.add(summer, lane.mill, several("1 3")))
    expect lane.held() == ["The secretary: 1 and 3"]
  })
}

test "a claim that's made as a household leaves doesn't keep its door" (timing: Timing) {
  in_lane(lane => {
    leaver = Seen.of(lane.office.send(Server.households.list())[1])
    statuses = lane.race(timing, lane.claiming("1 3"), Server.households.remove(leaver))
    expect (statuses == (200, 200) and lane.held() == ["Ann: 1"])
      or (statuses == (400, 200) and lane.held().is_empty())
  })
}

test "a claim that's made as its holder is disabled doesn't stand" (timing: Timing) {
  in_lane(lane => {
    statuses =
      lane.race(timing, lane.claiming("1 3"), Server.people.set_disabled(lane.ann_id, true))
    expect statuses is (200 | 401, 200) and lane.held().is_empty()
  })
}

test "a report that's sent as its round closes is counted just if it's accepted" (timing: Timing) {
  in_lane(lane => {
    reporting = lane.reporting(along(:odd, "1", "3"), "1 3")
    statuses = lane.race(timing, reporting, Server.rounds.close(lane.round))
    delivered = on_mill_lane(lane.office.send(Server.board.one(lane.round)), :delivered)
    expect (statuses == (200, 200) and delivered == "1 3")
      or (statuses == (400, 200) and delivered == "")
  })
}

test "a report that's sent as a household joins never covers it" (timing: Timing) {
  in_lane(lane => {
    reporting = lane.reporting(along(:odd, "5", "9"), "5")
    statuses = lane.race(timing, reporting, Server.importing.add_list("7 Mill Lane, Birch"))
    delivered = on_mill_lane(seen_by(lane.ann), :delivered)
    expect (statuses == (200, 200) and delivered == "5")
      or (statuses == (400, 200) and delivered == "")
  })
}

test "a report that's sent as a house is placed on its walk never covers it" (timing: Timing) {
  in_lane(lane => {
    add_door(lane.office, lane.mill, "The Forge")
    reporting = lane.reporting(along(:odd, "3", "5"), "3 5")
    statuses = lane.race(timing, reporting, placing(lane.office, lane.mill, "The Forge", "3"))
    delivered = on_mill_lane(seen_by(lane.ann), :delivered)
    expect (statuses == (200, 200) and delivered == "3 5")
      or (statuses == (400, 200) and delivered == "")
  })
}

test "of a rename and an invitation that want the same name at once, just one gets it" (
  timing: Timing,
) {
  in_lane(lane => {
    inviting = Server.people.invite("cy", "cy@example.com", :volunteer)
    statuses = lane.race(timing, renaming("Ann", "Cy"), inviting)
    names = names_listed(lane.office)
    expect (statuses == (200, 400) and names == ["The secretary", "Cy"])
      or (statuses == (400, 200) and names == ["The secretary", "Ann", "cy"])
  })
}
