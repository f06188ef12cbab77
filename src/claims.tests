import tasks
import server/scenarios { kill, start }
import ../share/house
import ../share/walk { along }
import ./board { on_mill_lane, seen_by }
import ./households { subscribe, unsubscribe }
import ./people { id_of }
import ./reports
import ./rounds { open_round }
import ./village { Village, in_village }

fn held(v: Village) -> List<Text> {
  v.office.send(Server.claims.list()).map(it => "{it.holder}: {house.list(it.houses)}")
}

test "a claim takes all its doors or none, and lasts through a restart" with scenarios {
  in_village(v => {
    v.ann.send(v.claiming("5 17"))
    kill()
    start([])
    expect v.bo.send(v.claiming("1 3 5")) fails e
      and e.message == "Ann has already claimed 5 Mill Lane."
    expect held(v) == ["Ann: 5 and 17"]
    expect on_mill_lane(seen_by(v.bo), :claimed) == "5 17"
  })
}

test "of three people who claim the same door at once, just one gets it" with scenarios {
  in_village(v => {
    simulate(only: [], () => {
      tries = [(v.ann, "1 3 5"), (v.bo, "5 17"), (v.office, "3 5 41")]
      replies = tasks.map_index(3, i => tries[i].0.post_call(v.claiming(tries[i].1)))
      expect replies.count(reply => reply.status() == 200) == 1
      expect held(v).size == 1
    })
  })
}

test "only a stretch of missed subscribers can be claimed" with scenarios {
  in_village(v => {
    _ = v.bo.send(v.report(along(:odd, "3", "3"), "3"))
    expect v.ann.send(v.claiming("1 3")) fails e
      and e.message == "3 Mill Lane has already had its newsletter."
    expect v.ann.send(v.claiming("5 7")) fails e
      and e.message == "7 Mill Lane no longer subscribes."
    for doors in ["", "1 2", "1 43"] {
      expect v.ann.send(v.claiming(doors)) fails e
        and e.message.starts_with("Those doors aren't one stretch")
    }

    twice = Server.claims.add(v.round, v.mill, [House { number: 1 }, House { number: 1 }])
    expect v.ann.send(twice) fails e and e.kind is :invalid
    expect held(v).is_empty()
  })
}

test "only its holder or the secretary can release a claim" with scenarios {
  in_village(v => {
    for doors in ["1 3", "2 4", "43"] { v.ann.send(v.claiming(doors)) }
    listed = v.bo.send(Server.claims.list())
    expect listed.all(it => not it.may_release and not it.is_mine)
    expect v.bo.send(Server.claims.release(listed[0].id)) fails e and e.kind is :forbidden
    v.ann.send(Server.claims.release(listed[0].id))
    v.office.send(Server.claims.release(listed[1].id))

    // A second press, from a screen that's out of date, mustn't release the doors' new holder.
    v.bo.send(v.claiming("2 4"))
    v.office.send(Server.claims.release(listed[1].id))
    expect held(v) == ["Ann: 43", "Bo: 2 and 4"]
  })
}

test "a claim stands again when a mistaken report of its doors is withdrawn" with scenarios {
  in_village(v => {
    v.ann.send(v.claiming("1 3 5"))
    mistake = v.bo.send(v.report(along(:odd, "1", "3"), "1 3"))
    expect held(v) == ["Ann: 5"]
    v.bo.send(Server.reports.withdraw(v.round, mistake))
    expect held(v) == ["Ann: 1, 3 and 5"]
  })
}

test "a claim goes with its household, its holder's account or its round" with scenarios {
  in_village(v => {
    v.ann.send(v.claiming("1 3"))
    v.bo.send(v.claiming("2 4"))
    unsubscribe(v.office, v.mill, "3")
    subscribe(v.office, v.mill, "3")
    v.office.send(Server.people.set_disabled(id_of(v.office, "Bo"), true))
    expect held(v) == ["Ann: 1"]

    v.office.send(Server.rounds.close(v.round))
    _ = open_round(v.office, "Summer")
    expect v.ann.send(v.claiming("5")) fails e and e.message == "“Spring” has been closed."
    expect held(v).is_empty()
  })
}
