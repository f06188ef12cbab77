// Scenes in which a volunteer leaves a report unsent, and comes back to it.
import test_tabs { BrowserTab, css }
import server/scenarios { wait }
import ../share/house { several }
import ./claims
import ./village { Village, alarms, in_long_lane }
import ./walk_form { fill, lit, open_form, summary }

with scenarios, test_tabs

const remark = "Anything the others should know? (optional)"

fn claim_for_ann(v: Village) {
  v.ann.send(v.claiming("1 3 5 7 9 11 13 15"))
  v.ann.send(Server.claims.add(v.round, v.church, several("3 5")))
}

fn expect_after_back_and_a_reload(tab: BrowserTab, said: [Text]) {
  tab.click("Streets")
  tab.back()
  wait(1s)
  expect summary(tab) == said and alarms(tab) == ""
  tab.reload()
  wait(1s)
  expect summary(tab) == said and alarms(tab) == ""
}

test "a door that was tapped as skipped is still skipped after Back and a reload" {
  in_long_lane(v => {
    claim_for_ann(v)
    tab = v.ann.open_tab("/")
    tab.click("Only some of Mill Lane 1 to 15")
    tab.click("Number 7")
    expect_after_back_and_a_reload(tab, [
      "Odd side of Mill Lane from 1 to 15, except 7",
      "That's 7 doors: 1, 3, 5, 9, 11, 13 and 15.",
    ])

    tab.click("Send the report")
    expect tab.texts(css(".mine .door")).sorted() == ["3", "5", "7"]  // 3 and 5 are Church Row's.
  })
}

test "a side that was chosen by its button is still chosen" {
  in_long_lane(v => {
    tab = v.bo.open_tab("/")
    tab.click("Only some of Mill Lane 2 to 16")
    tab.click("Both sides")
    expect_after_back_and_a_reload(tab, [
      "Both sides of Mill Lane from 2 to 16",
      "That's 15 doors: 2, 3, 4, 5, 6, 7, 8, 9, 10, 11, 12, 13, 14, 15 and 16.",
    ])
  })
}

test "a walk that was tapped out lasts through a reload, until it's sent or canceled" {
  in_long_lane(v => {
    tab = open_form(v)
    for number in [3, 11, 7] { tab.click("Number {number}") }
    tab.type(remark, "The dog was out")
    tab.reload()
    expect summary(tab)
      == ["Odd side of Mill Lane from 3 to 11, except 7", "That's 4 doors: 3, 5, 9 and 11."]
    expect tab.value(remark) == "The dog was out" and alarms(tab) == ""

    (button, delivered) = each(("Send the report", "4 of 25"), ("Cancel", "0 of 25"))
    tab.click(button)
    expect tab.texts(css(".figures dd"))[0] == delivered
    if each(true, false) { tab.click("Report a walk") } else { tab.back() }
    expect tab.value("Street") == "" and alarms(tab) == ""
    tab.type("Street", "Mill Lane")
    expect lit(tab) == "" and tab.value("Except") == "" and tab.value(remark) == ""
  })
}

// With no signal the page between isn't drawn, just as when she goes back two pages at once.
test "going straight back from one street's form to another's brings that one as it was left" {
  in_long_lane(v => {
    claim_for_ann(v)
    tab = v.ann.open_tab("/")
    tab.click("Only some of Mill Lane 1 to 15")
    tab.type("Except", "7")
    tab.click("Round")
    tab.click("Only some of Church Row 3 to 5")
    tab.type(remark, "Nobody home")
    tab.set_network(:offline)
    tab.back()
    tab.back()
    expect summary(tab)[0] == "Odd side of Mill Lane from 1 to 15, except 7"
    expect tab.value("Except") == "7" and tab.value(remark) == "" and alarms(tab) == ""
  })
}
