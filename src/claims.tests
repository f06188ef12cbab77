import test_tabs { css }
import server/scenarios { becomes_true, kill, start, wait }
import ../share/walk { along }
import ./board { on_mill_lane, seen_by }
import ./households { subscribe, unsubscribe }
import ./people { id_of }
import ./reports
import ./rounds { open_round }
import ./village { figures, in_village, mill_lane }

test "a claim takes all its doors or none, and lasts through a restart" with scenarios {
  in_village(v => {
    v.ann.send(v.claiming("5 17"))
    kill()
    start([])
    expect v.bo.send(v.claiming("1 3 5")) fails e
      and e.message == "Ann has already claimed 5 Mill Lane."
    expect v.held() == ["Ann: 5 and 17"]
    expect on_mill_lane(seen_by(v.bo), :claimed) == "5 17"
  })
}

test "only a stretch of missed subscribers can be claimed" with scenarios {
  in_village(v => {
    _ = v.bo.send(v.report(along(:odd, "3", "3"), "3"))
    expect v.ann.send(v.claiming("1 3")) fails e
      and e.message == "3 Mill Lane has already had its newsletter."
    expect v.ann.send(v.claiming("5 7")) fails e
      and e.message == "7 Mill Lane no longer subscribes."
    for doors in ["", "1 2", "1 43"] {
      expect v.ann.send(v.claiming(doors)) fails e
        and e.message.starts_with("Those doors aren't one stretch")
    }

    twice = Server.claims.add(v.round, v.mill, [House { number: 1 }, House { number: 1 }])
    expect v.ann.send(twice) fails e and e.kind is :invalid
    expect v.held().is_empty()
  })
}

test "only its holder or the secretary can release a claim" with scenarios {
  in_village(v => {
    for doors in ["1 3", "2 4", "43"] { v.ann.send(v.claiming(doors)) }
    listed = v.bo.send(Server.claims.list())
    expect listed.all(it => not it.may_release and not it.is_mine)
    expect v.bo.send(Server.claims.release(listed[0].id)) fails e and e.kind is :forbidden
    v.ann.send(Server.claims.release(listed[0].id))
    v.office.send(Server.claims.release(listed[1].id))

    // A second press, from a screen that's out of date, mustn't release the doors' new holder.
    v.bo.send(v.claiming("2 4"))
    v.office.send(Server.claims.release(listed[1].id))
    expect v.held() == ["Ann: 43", "Bo: 2 and 4"]
  })
}

test "a claim stands again when a mistaken report of its doors is withdrawn" with scenarios {
  in_village(v => {
    v.ann.send(v.claiming("1 3 5"))
    mistake = v.bo.send(v.report(along(:odd, "1", "3"), "1 3"))
    expect v.held() == ["Ann: 5"]
    v.bo.send(Server.reports.withdraw(v.round, mistake))
    expect v.held() == ["Ann: 1, 3 and 5"]
  })
}

test "a claim goes with its household, its holder's account or its round" with scenarios {
  in_village(v => {
    v.ann.send(v.claiming("1 3"))
    v.bo.send(v.claiming("2 4"))
    unsubscribe(v.office, v.mill, "3")
    subscribe(v.office, v.mill, "3")
    v.office.send(Server.people.set_disabled(id_of(v.office, "Bo"), true))
    expect v.held() == ["Ann: 1"]

    v.office.send(Server.rounds.close(v.round))
    _ = open_round(v.office, "Summer")
    expect v.ann.send(v.claiming("5")) fails e and e.message == "“Spring” has been closed."
    expect v.held().is_empty()
  })
}

// ## Through the page

test "a volunteer claims a stretch, delivers it, undoes that, and gives it back"
    with scenarios, test_tabs {
  in_village(v => {
    bos = v.bo.send(v.report(along(:odd, "5", "5"), "5"))
    tab = v.ann.open_tab("/")
    expect tab.texts(css(".free hgroup p"))
      == ["Odd side · 2 doors", "Odd side · 5 doors", "Odd side · 1 door", "Even side · 3 doors"]
    expect tab.texts(css(".free .door")).join(" ") == "3 5 1 3 17 17A 41 43 2 4 20"

    tab.click("Claim Mill Lane 1 to 41")
    expect tab.texts(css(".mine .door")).join(" ") == "1 3 17 17A 41"
    expect figures(tab) == ["1 of 12", "5", "6"]
    tab.click("All delivered: Mill Lane 1 to 41")
    expect figures(tab) == ["6 of 12", "0", "6"] and not tab.is_visible("Yours to deliver")
    expect tab.is_visible("Thank you. That's 5 doors reported.")

    // Ann only walked past number 5, so it's missed again without Bo's report.
    v.bo.send(Server.reports.withdraw(v.round, bos))
    expect on_mill_lane(seen_by(v.bo), :delivered) == "1 3 17 17A 41"

    tab.click("Undo")
    expect figures(tab) == ["0 of 12", "5", "7"]
    tab.click("Give back Mill Lane 1 to 41")
    expect figures(tab) == ["0 of 12", "0", "12"]
  })
}

test "of two who see a stretch as free, the slower is told who has it" with scenarios, test_tabs {
  in_village(v => {
    (ann, bo) = (v.ann.open_tab("/"), v.bo.open_tab("/"))
    bo.set_network(:late_request(2s))
    bo.click("Claim Mill Lane 2 to 20")
    ann.click("Claim Mill Lane 2 to 20")
    expect becomes_true(10s, () => bo.is_visible("Ann has already claimed 2 Mill Lane."))
    expect becomes_true(10s, () => bo.texts(css(".theirs footer strong")) == ["Ann"])
    expect bo.count(css(".mine")) == 0 and bo.count(css(".theirs button")) == 0

    office = v.office.open_tab("/")
    office.click("Release Mill Lane 2 to 20")
    office.click("Release it")
    expect becomes_true(15s, () => ann.is_visible("Claim Mill Lane 2 to 20"))
  })
}

test "on a phone, a refusal leaves the navigation clear" with scenarios, test_tabs {
  in_village(v => {
    tab = v.ann.open_tab("/")
    tab.resize(390, 800)
    tab.set_network(:late_request(2s))
    tab.click("Claim Mill Lane 43")
    v.bo.send(v.claiming("43"))
    expect becomes_true(10s, () => tab.is_visible("Bo has already claimed 43 Mill Lane."))
    expect not tab.bounding_box(css("#notices")).overlaps(tab.bounding_box(css("header > nav")))
  })
}

test "a claim and its report are each saved once, whatever the network does"
    with scenarios, test_tabs {
  in_village(v => {
    tab = v.ann.open_tab("/")
    is_reply_lost = each(true, false)
    for button in ["Claim Mill Lane 43", "All delivered: Mill Lane 43"] {
      tab.set_network(if is_reply_lost { :lost_reply(1) } else { :lost_request(1) })
      tab.click(button)
      wait(45s)
      expect not tab.has_text(css("body"), "already")
    }

    expect v.ann.send(Server.reports.list(v.round)).size == 1
  })
}

test "a report that arrives late doesn't tick off a household that has just taken another's door"
    with scenarios, test_tabs {
  in_village(v => {
    v.ann.send(v.claiming("1 3"))
    tab = v.ann.open_tab("/")
    tab.set_network(:late_request(5s))
    tab.click("All delivered: Mill Lane 1 to 3")
    unsubscribe(v.office, v.mill, "3")
    subscribe(v.office, v.mill, "3")
    wait(6s)
    expect on_mill_lane(seen_by(v.bo), :delivered) == ""
    expect tab.has_text(css("body"), "The subscribers on Mill Lane have just changed.")

    tab.set_network(:ok)
    expect becomes_true(15s, () => tab.is_visible("All delivered: Mill Lane 1"))
    tab.click("All delivered: Mill Lane 1")
    expect on_mill_lane(seen_by(v.bo), :delivered) == "1"
  })
}

test "the first screen says when there's nothing left to claim or deliver"
    with scenarios, test_tabs {
  in_village(v => {
    _ = v.bo.send(v.report(along(:both, "1", "99"), mill_lane))
    tab = v.ann.open_tab("/")
    tab.click("Claim Church Row 3 to 5")
    expect tab.is_visible("Every door that's left has been claimed.")
    tab.click("All delivered: Church Row 3 to 5")
    expect tab.is_visible("That's every door. Thank you!")
  })
}

test "a street that's numbered in sequence has mixed stretches, each with its own notes"
    with scenarios, test_tabs {
  in_village(v => {
    subscribe(v.office, v.mill, "42", note: "Side gate")
    office = v.office.open_tab("/addresses")
    office.click("Edit Mill Lane")
    office.type("How is it numbered?", "In sequence: 1, 2, 3 along one side")
    office.click("Save")

    tab = v.ann.open_tab("/")
    expect tab.texts(css(".free hgroup p")) == ["Odd side · 2 doors", "8 doors", "3 doors"]
    tab.click("Claim Mill Lane 41 to 43")
    expect tab.texts(css(".mine .notes li")) == ["42 Side gate"]
      and tab.count(css(".free .notes")) == 0
    tab.click("All delivered: Mill Lane 41 to 43")
    expect on_mill_lane(seen_by(v.bo), :delivered) == "41 42 43"
  })
}
