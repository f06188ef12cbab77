import test_tabs { css }
import server/scenarios { kill, start }
import ../share/house
import ../share/term { said }
import ../share/walk { along }
import ./households { subscribe }
import ./importing
import ./rounds { open_round }
import ./village { in_hamlet, in_lane_with_names, in_village }

test "a report is saved once, even if it's sent again after a restart" with scenarios {
  in_village(v => {
    same_call = v.ann.with_header("idempotency-key", "k1")
    reporting = v.report(along(:odd, "3", "41", except: "17"), "3 5 17A 41")
    _ = same_call.send(reporting)
    kill()
    start([])
    _ = same_call.send(reporting)

    saved = v.bo.send(Server.reports.list(v.round))
    expect saved.map(it => it.description) == ["Odd side of Mill Lane from 3 to 41, except 17"]
    expect house.list(saved[0].houses) == "3, 5, 17A and 41" and saved[0].author == "Ann"
  })
}

test "a report that's probably a slip is refused" with scenarios {
  in_village(v => {
    expect v.ann.send(v.report(along(:even, "6", "18"), "")) fails e
      and e.message == "There are no subscribers on that part of Mill Lane."
    expect v.ann.send(v.report(along(:odd, "1", "3", except: "71"), "1 3")) fails e
      and e.message == "Number 71 isn't on this walk, so it can't be an exception."
  })
}

test "a report can't tick off a door that its author wasn't shown, or one that's off the walk"
    with scenarios {
  in_village(v => {
    subscribe(v.office, v.mill, "7")
    for shown in ["3 5", "3 4 5 7"] {
      expect v.ann.send(v.report(along(:odd, "3", "9"), shown)) fails e
        and e.message.starts_with("The subscribers on Mill Lane have just changed.")
    }
  })
}

test "only its author or the secretary can withdraw a report" with scenarios {
  in_village(v => {
    first = v.ann.send(v.report(along(:odd, "1", "3"), "1 3"))
    second = v.ann.send(v.report(along(:even, "2", "4"), "2 4"))
    expect v.bo.send(Server.reports.list(v.round)).all(it => not it.may_withdraw)
    expect v.bo.send(Server.reports.withdraw(v.round, first)) fails e and e.kind is :forbidden

    v.ann.send(Server.reports.withdraw(v.round, first))
    for id in [first, second] { v.office.send(Server.reports.withdraw(v.round, id)) }
    expect v.bo.send(Server.reports.list(v.round)).map(it => it.withdrawn_by else "")
      == ["The secretary", "Ann"]
  })
}

test "a closed round takes no reports or withdrawals, even once the next is open" with scenarios {
  in_village(v => {
    id = v.ann.send(v.report(along(:odd, "1", "3"), "1 3"))
    v.office.send(Server.rounds.close(v.round))
    summer = open_round(v.office, "Summer")

    expect v.ann.send(v.report(along(:odd, "5", "5"), "5")) fails e
      and e.message == "“Spring” has been closed."
    expect v.ann.send(Server.reports.withdraw(v.round, id)) fails e
      and e.message == "“Spring” has been closed."
    expect v.ann.send(Server.reports.withdraw(summer, id)) fails e and e.kind is :not_found
    expect v.ann.send(Server.reports.list(v.round)) fails e and e.kind is :forbidden
    expect v.ann.send(Server.reports.list(summer)).is_empty()
  })
}

// ## Exceptions

test "each exception is saved once, in door order" with scenarios {
  in_hamlet(v => {
    exceptions = List.filled(each(2, 30_000), said("17")) + [said("5")]
    _ = v.ann.send(v.report(Walk { ..along(:odd, "3", "41"), exceptions }, "3 41"))
    saved = copy v.bo.send(Server.reports.list(v.round))[0]
    expect saved.description == "Odd side of Mill Lane from 3 to 41, except 5 and 17"
    expect house.list(saved.houses) == "3 and 41"
  })
}

fn odd_numbers(from: Int, to: Int) -> Text {
  List.filled_by((to - from) / 2 + 1, i => "{from + 2 * i}").join(" ")
}

const too_many = "101 of those exceptions aren't subscribers on Mill Lane, and a report can have at most 100 such. List just the subscribers that you skipped."

test "at most 100 exceptions can be doors that don't subscribe" with scenarios {
  in_hamlet(v => {
    subscribe(v.office, v.church, "301")  // A subscriber on another street doesn't count.
    too_long = along(:odd, "3", "999", except: "17 {odd_numbers(101, 301)}")
    expect v.ann.send(v.report(too_long, "3 5 41")) fails e and e.message == too_many
    expect v.bo.send(Server.reports.list(v.round)).is_empty()

    longest = along(:odd, "3", "999", except: "17 {odd_numbers(101, 299)}")
    _ = v.ann.send(v.report(longest, "3 5 41"))
    expect v.bo.send(Server.reports.list(v.round)).map(it => house.list(it.houses))
      == ["3, 5 and 41"]
  })
}

test "neither subscribers' doors nor repeats count towards that limit" with scenarios {
  in_hamlet(v => {
    doors = odd_numbers(501, 899)
    lines = doors.words().list().map(number => "{number} Mill Lane, Mr Oak")
    _ = v.office.send(Server.importing.add_list(lines.join("\n")))
    once = along(:odd, "3", "999", except: "{odd_numbers(101, 299)} {doors}")
    twice = Walk { ..once, exceptions: once.exceptions.reversed() + once.exceptions }
    _ = v.ann.send(v.report(twice, "3 5 17 41"))
    expect v.bo.send(Server.reports.list(v.round))[0].description == once.describe("Mill Lane")
  })
}

test "nor does a number that stands for a flat, though that number itself does" with scenarios {
  in_hamlet(v => {
    subscribe(v.office, v.mill, "7 Top flat")
    others = odd_numbers(101, 299)
    _ = v.ann.send(
      v.report(along(:odd, "3", "999", except: "7, 7 Top flat, {others}"), "3 5 17 41")
    )
    too_long = along(:odd, "3", "999", except: "7 itself, 7 Top flat, {others}")
    expect v.ann.send(v.report(too_long, "3 5 17 41")) fails e and e.message == too_many
  })
}

test "the server refuses a flat or a house that doesn't subscribe" with scenarios {
  in_lane_with_names(v => {
    stranger = each("Ivy Cottage", "3 Flat 1")
    for walk in [
      along(:odd, stranger, "3"),
      along(:odd, "3", stranger),
      along(:odd, "3", "3", except: stranger),
    ] {
      expect v.ann.send(v.report(walk, "3")) fails e
        and e.message == "“{stranger}” doesn't subscribe on this street."
    }
  })
}

// ## Through the page

test "the form says why it can't take so many exceptions" with scenarios, test_tabs {
  in_hamlet(v => {
    tab = v.ann.open_tab("/walk/{v.round}?street={v.mill}&from=3&to=999")
    tab.type("Except", odd_numbers(101, 301))
    tab.click("Send the report")
    expect tab.is_visible(too_many)
  })
}

test "a volunteer reads everyone's reports, and withdraws their own" with scenarios, test_tabs {
  in_village(v => {
    expect v.bo.open_tab("/reports").is_visible("Nobody has reported a walk.")
    _ = v.ann.send(v.report(along(:odd, "1", "5"), "1 3 5"))
    _ = v.bo.send(v.report(along(:odd, "5", "5"), "5"))
    tab = v.ann.open_tab("/reports")
    expect tab.texts(css(".covered")) == ["1 door: 5", "3 doors: 1, 3 and 5"]
    expect not tab.is_visible("Withdraw 5 Mill Lane")

    tab.click("Withdraw Odd side of Mill Lane from 1 to 5")
    tab.click("Withdraw it")
    expect tab.is_visible("Withdrawn by Ann")
    tab.click("Streets")
    expect tab.texts(css(".door.delivered")) == ["5"]
  })
}
