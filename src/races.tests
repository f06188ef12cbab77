// Several people act at once. Each generated Timing is run with the server's tasks in another
// order. The longer a run, the fewer are tried, so these set up as little as they can.
import calls { ExportCall, Seen }
import tasks
import server/scenarios { wait }
import ../share/house { several }
import ../share/walk { along }
import ./board { on_mill_lane, seen_by }
import ./claims
import ./households
import ./households { placing, subscribe }
import ./importing
import ./main { play }
import ./people { names_listed, renaming, volunteer }
import ./rounds { open_round }
import ./village { Village, lines_for }

with scenarios

fn in_lane(scene: fn(Village)) {
  play(() => scene(Village(lines_for("Mill Lane", "1 3 5"), invites_bo: false)))
}

// When each caller starts, which is within 3 ms of the others, and often at the same moment.
type Timing = [u16; 3]

fn wait_to_start(timing: Timing, caller: Int) { wait(1ms * max(Int(timing[caller] % 6) - 2, 0)) }

// Sends Ann's call and the secretary's together, and returns their statuses.
fn race<A: Owned, B: Owned>(
  v: Village,
  timing: Timing,
  anns: ExportCall<A>,
  offices: ExportCall<B>,
) -> (Int, Int) {
  simulate(
    only: [],
    () => tasks.all(
      () => {
        wait_to_start(timing, 0)
        v.ann.post_call(anns).status()
      },
      () => {
        wait_to_start(timing, 1)
        v.office.post_call(offices).status()
      },
    ),
  )
}

test "of three people who claim the same door at once, just one gets it" (timing: Timing) {
  in_lane(v => {
    tries = [(v.ann, "1 3"), (volunteer("Bo"), "3 5"), (v.office, "3")]
    statuses = simulate(only: [], () => tasks.map_index(3, i => {
      wait_to_start(timing, i)
      tries[i].0.post_call(v.claiming(tries[i].1)).status()
    }))

    expect statuses.sorted() == [200, 400, 400]
    winner = statuses.find(200) else panic("one was counted")
    expect v.held() == [["Ann: 1 and 3", "Bo: 3 and 5", "The secretary: 3"][winner]]
  })
}

test "a claim that's made as its round closes doesn't block the next round" (timing: Timing) {
  in_lane(v => {
    statuses = race(v, timing, v.claiming("1 3"), Server.rounds.close(v.round))
    expect statuses is (200 | 400, 200)
    summer = open_round(v.office, "Summer")
    v.office.send(Server.claims.add(summer, v.mill, several("1 3")))
    expect v.held() == ["The secretary: 1 and 3"]
  })
}

test "a claim that's made as a household leaves doesn't keep its door" (timing: Timing) {
  in_lane(v => {
    leaver = Seen.of(v.office.send(Server.households.list())[1])
    statuses = race(v, timing, v.claiming("1 3"), Server.households.remove(leaver))
    expect (statuses == (200, 200) and v.held() == ["Ann: 1"])
      or (statuses == (400, 200) and v.held().is_empty())
  })
}

test "a claim that's made as its holder is disabled doesn't stand" (timing: Timing) {
  in_lane(v => {
    statuses = race(v, timing, v.claiming("1 3"), Server.people.set_disabled(v.ann_id, true))
    expect statuses is (200 | 401, 200) and v.held().is_empty()
  })
}

test "a report that's sent as its round closes is counted just if it's accepted" (timing: Timing) {
  in_lane(v => {
    reporting = v.report(along(:odd, "1", "3"), "1 3")
    statuses = race(v, timing, reporting, Server.rounds.close(v.round))
    delivered = on_mill_lane(v.office.send(Server.board.one(v.round)), :delivered)
    expect (statuses == (200, 200) and delivered == "1 3")
      or (statuses == (400, 200) and delivered == "")
  })
}

test "a report that's sent as a household joins never covers it" (timing: Timing) {
  in_lane(v => {
    reporting = v.report(along(:odd, "5", "9"), "5")
    statuses = race(v, timing, reporting, Server.importing.add_list("7 Mill Lane, Birch"))
    delivered = on_mill_lane(seen_by(v.ann), :delivered)
    expect (statuses == (200, 200) and delivered == "5")
      or (statuses == (400, 200) and delivered == "")
  })
}

test "a report that's sent as a house is placed on its walk never covers it" (timing: Timing) {
  in_lane(v => {
    subscribe(v.office, v.mill, "The Forge")
    reporting = v.report(along(:odd, "3", "5"), "3 5")
    statuses = race(v, timing, reporting, placing(v.office, v.mill, "The Forge", "3"))
    delivered = on_mill_lane(seen_by(v.ann), :delivered)
    expect (statuses == (200, 200) and delivered == "3 5")
      or (statuses == (400, 200) and delivered == "")
  })
}

test "of a rename and an invitation that want the same name at once, just one gets it" (
  timing: Timing,
) {
  in_lane(v => {
    inviting = Server.people.invite("cy", "cy@example.com", :volunteer)
    statuses = race(v, timing, renaming("Ann", "Cy"), inviting)
    names = names_listed(v.office)
    expect (statuses == (200, 400) and names == ["The secretary", "Cy"])
      or (statuses == (400, 200) and names == ["The secretary", "Ann", "cy"])
  })
}
