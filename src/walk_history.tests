// Scenes in which a volunteer leaves a report unsent, and comes back to it.
import random
import random { Rng }
import test_tabs { BrowserTab, css }
import server/scenarios { wait }
import ../share/house { several }
import ./claims
import ./village { Village, alarms, figures, in_long_lane }
import ./walk_form { fill, lit, open_form, summary }

with scenarios, test_tabs

const remark = "Anything the others should know? (optional)"

fn claim_for_ann(v: Village) {
  v.ann.send(v.claiming("1 3 5 7 9 11 13 15"))
  v.ann.send(Server.claims.add(v.round, v.church, several("3 5")))
}

fn expect_after_back_and_a_reload(tab: BrowserTab, said: [Text]) {
  tab.click("Streets")
  tab.back()
  wait(1s)
  expect summary(tab) == said and alarms(tab) == ""
  tab.reload()
  wait(1s)
  expect summary(tab) == said and alarms(tab) == ""
}

test "a door that was tapped as skipped is still skipped after Back and a reload" {
  in_long_lane(v => {
    claim_for_ann(v)
    tab = v.ann.open_tab("/")
    tab.click("Only some of Mill Lane 1 to 15")
    tab.click("Number 7")
    expect_after_back_and_a_reload(tab, [
      "Odd side of Mill Lane from 1 to 15, except 7",
      "That's 7 doors: 1, 3, 5, 9, 11, 13 and 15.",
    ])

    tab.click("Send the report")
    expect tab.texts(css(".mine .door")).sorted() == ["3", "5", "7"]  // 3 and 5 are Church Row's.
  })
}

test "a side that was chosen by its button is still chosen" {
  in_long_lane(v => {
    tab = v.bo.open_tab("/")
    tab.click("Only some of Mill Lane 2 to 16")
    tab.click("Both sides")
    expect_after_back_and_a_reload(tab, [
      "Both sides of Mill Lane from 2 to 16",
      "That's 15 doors: 2, 3, 4, 5, 6, 7, 8, 9, 10, 11, 12, 13, 14, 15 and 16.",
    ])
  })
}

test "a walk that was tapped out lasts through a reload, until it's sent or canceled" {
  in_long_lane(v => {
    tab = open_form(v)
    for number in [3, 11, 7] { tab.click("Number {number}") }
    tab.type(remark, "The dog was out")
    tab.reload()
    expect summary(tab)
      == ["Odd side of Mill Lane from 3 to 11, except 7", "That's 4 doors: 3, 5, 9 and 11."]
    expect tab.value(remark) == "The dog was out" and alarms(tab) == ""

    (button, delivered) = each(("Send the report", "4 of 25"), ("Cancel", "0 of 25"))
    tab.click(button)
    expect figures(tab)[0] == delivered
    if each(true, false) { tab.click("Report a walk") } else { tab.back() }
    expect tab.value("Street") == "" and alarms(tab) == ""
    tab.type("Street", "Mill Lane")
    expect lit(tab).is_empty() and tab.value("Except") == "" and tab.value(remark) == ""
  })
}

// With no signal the page between isn't drawn, just as when she goes back two pages at once.
test "going straight back from one street's form to another's brings that one as it was left" {
  in_long_lane(v => {
    claim_for_ann(v)
    tab = v.ann.open_tab("/")
    tab.click("Only some of Mill Lane 1 to 15")
    tab.type("Except", "7")
    tab.click("Round")
    tab.click("Only some of Church Row 3 to 5")
    tab.type(remark, "Nobody home")
    tab.set_network(:offline)
    tab.back()
    tab.back()
    expect summary(tab)[0] == "Odd side of Mill Lane from 1 to 15, except 7"
    expect tab.value("Except") == "7" and tab.value(remark) == "" and alarms(tab) == ""
  })
}

// The address is the next screen's by then, so a change would have nowhere to be kept.
test "a form that's still showing while the next screen loads can't be changed or sent" {
  in_long_lane(v => {
    tab = open_form(v)
    fill(tab, "1", "9")
    tab.set_network(:offline)
    is_by_link = each(true, false)
    if is_by_link { tab.click("Streets") } else { tab.back() }
    for control in ["Street", "Both sides", "Except", "Number 7", remark, "Send the report"] {
      expect tab.is_disabled(control)
    }

    if is_by_link { tab.back() } else { tab.forward() }
    tab.click("Number 7")
    tab.set_network(:ok)
    tab.reload()
    expect summary(tab)[0] == "Odd side of Mill Lane from 1 to 9, except 7"
  })
}

test "a report that's slow to be saved doesn't close the form that she has gone back to" {
  in_long_lane(v => {
    claim_for_ann(v)
    tab = v.ann.open_tab("/")
    tab.click("Only some of Mill Lane 1 to 15")
    tab.click("Number 7")
    tab.click("Round")
    tab.click("Only some of Church Row 3 to 5")
    tab.set_network(:late_reply(1s))
    tab.click("Send the report")
    tab.back()
    if each(true, false) { wait(3s) }
    tab.back()
    wait(3s)
    expect tab.is_visible("Thank you. That's 2 doors reported.") and alarms(tab) == ""
    expect summary(tab)[0] == "Odd side of Mill Lane from 1 to 15, except 7"
  })
}

test "nor does it close one that has the same walk on another street" {
  in_long_lane(v => {
    tab = open_form(v)
    fill(tab, "3", "5")
    tab.click("Streets")
    tab.click("Report a walk on Church Row")
    fill(tab, "3", "5")
    tab.set_network(:late_reply(1s))
    tab.click("Send the report")
    for _ in 0..2 { tab.back() }
    wait(3s)
    expect tab.is_visible("Thank you. That's 2 doors reported.") and alarms(tab) == ""
    expect summary(tab).first() == "Odd side of Mill Lane from 3 to 5"
  })
}

test "changing the street after Back keeps the side and the remark, and raises no alarm" {
  in_long_lane(v => {
    tab = open_form(v)
    tab.click("Even side")
    fill(tab, "2", "8")
    tab.type(remark, "Wet & windy")
    tab.click("Round")
    tab.back()
    tab.type("Street", "Church Row")
    expect tab.value("From number") == "" and tab.value(remark) == "Wet & windy"
    expect tab.texts(css("[aria-pressed=true]")) == ["Even side"] and alarms(tab) == ""
  })
}

test "a remark that's too long is refused at its field" {
  in_long_lane(v => {
    tab = open_form(v)
    fill(tab, "3", "9")
    tab.paste(remark, "x".repeat(201))
    tab.click("Send the report")
    expect tab.texts(css(".field-error")) == ["Keep the note to 200 characters."]
  })
}

// ## Any form, left and come back to in any way

// All that she can see of the form, or "" on another screen.
fn form_of(tab: BrowserTab) -> Text {
  if not tab.address().starts_with("/walk/") { return "" }
  if tab.value("Street") == "" { return "no street" }
  fields = ["Street", "From number", "To number", "Except", remark].map(it => tab.value(it))
  (fields + tab.texts(css("[aria-pressed=true]")) + summary(tab)).join(" | ")
}

fn change_something(tab: BrowserTab, edit rng: Rng) {
  doors = tab.texts(css(".door:enabled"))
  match if doors.is_empty() { 0 } else { rng.below(9) } {
    0 => tab.type(
      "Street",
      ["Mill Lane", "Mill Lane", "Church Row", "Choose a street…"][rng.below(4)],
    )
    1 => tab.click(["Odd side", "Even side", "Both sides"][rng.below(3)])
    2 => tab.type(remark, ["", "Dog & cat?", " #1 = 100%+ "][rng.below(3)])
    3..=4 => tab.type(
      ["From number", "To number", "Except"][rng.below(3)],
      ["", "3", "5", "12", "5, 7", "old barn", "3rd"][rng.below(7)],
    )
    else => tab.click(css(".door", text: doors[rng.below(doors.size)]))
  }
}

// `pages` is the tab's history, with each form as she left it.
fn wander(seed: Int, steps: Int) {
  in_long_lane(v => {
    claim_for_ann(v)
    tab = v.ann.open_tab("/")
    var rng = random.new(seed), pages: List<Text> = [""], at = 0
    for _ in 0..steps {
      wait(1s)
      is_form = pages[at] != ""
      match rng.below(12) {
        0..=1 if at > 0 => {
          tab.back()
          at -= 1
        }
        2 if at + 1 < pages.size => {
          tab.forward()
          at += 1
        }
        3 => tab.reload()
        4..=5 if is_form and at > 1 and pages[at - 2] != "" => {
          tab.set_network(:offline, optional: true)
          for _ in 0..2 { tab.back() }
          tab.set_network(:ok)
          at -= 2
        }
        6..=10 if is_form => {
          change_something(tab, edit rng)
          pages[at] = form_of(tab)
        }
        else => {
          links = if is_form {
            ["Round", "Streets"].list()
          } else if tab.address() == "/" {
            [
              "Report a walk",
              "Only some of Mill Lane 1 to 15",
              "Only some of Church Row 3 to 5",
            ].list()
          } else {
            ["Report a walk on Mill Lane", "Report a walk on Church Row"].list()
          }

          tab.click(links[rng.below(links.size)])
          at += 1
          pages.truncate(at)
          pages.push(form_of(tab))
        }
      }

      expect form_of(tab) == pages[at] and alarms(tab) == ""
    }
  })
}

test "each form in the history is as she left it, whatever she did and however she comes back" {
  set_time_limit(2m)
  wander(each(1..=8), steps: 80)
}
