// Scenes in which a street changes under a report that hasn't been sent.
import calls { Edit }
import random
import random { Rng }
import test_server
import test_tabs { BrowserTab, css }
import server/scenarios { wait }
import ../share/address { Numbering }
import ./board { on_mill_lane, seen_by }
import ./households { subscribe, unsubscribe }
import ./reports
import ./streets
import ./village { Village, alarms, in_long_lane }
import ./walk_form { fill, lit, open_form, summary }

with scenarios, test_tabs

const accept = "Accept the change"
const two_to_twenty = "2, 3, 4, 5, 6, 7, 8, 9, 10, 11, 12, 13, 14, 15, 16, 17, 18, 19 and 20"

// What the form says has changed, once it has had time to hear.
fn news(tab: BrowserTab) -> List<Text> {
  wait(2s)
  tab.texts(css(".changes p"))
}

fn expect_held_back(v: Village, tab: BrowserTab) {
  expect tab.is_disabled("Send the report")
  tab.press_in("To number", "enter")
  expect on_mill_lane(seen_by(v.bo), :delivered) == ""
}

fn renumber(v: Village, numbering: Numbering) {
  mill = v.office.send(Server.streets.list()).first_where(it => it.id == v.mill) else panic("gone")
  renumbered = streets.Details { ..mill.details, numbering }
  _ = v.office.send(Server.streets.change(v.mill, Edit.of(mill.details, renumbered)))
}

fn skip_old_barn(tab: BrowserTab) {
  tab.click(css(".mine a"))
  tab.click("Old Barn")
  expect summary(tab)[1] == "That's 2 doors: The Forge and Rose Cottage."
}

test "a form whose end is moved says which doors have come in, and can't be sent" {
  in_long_lane(v => {
    v.ann.send(v.claiming("The Forge, Old Barn, Rose Cottage"))
    tab = v.ann.open_tab("/")
    skip_old_barn(tab)
    is_away = each(false, true)
    if is_away { tab.click("Streets") }
    v.place("The Forge", "1")
    if is_away { tab.back() }
    for _ in 0..2 {
      expect news(tab) == ["A house has moved.", "Come into this walk: {two_to_twenty}."]
      expect alarms(tab) == ""
      expect_held_back(v, tab)
      tab.reload()
    }

    tab.click("Cancel")
    skip_old_barn(tab)
    expect news(tab).is_empty()
    tab.click("Send the report")
    expect on_mill_lane(seen_by(v.bo), :delivered) == "The Forge Rose Cottage"
    expect on_mill_lane(seen_by(v.bo), :claimed) == "2 4 6 8 10 12 14 16 Old Barn"
  })
}

test "only a move that changes the doors is warned of, until it's accepted or the walk changes" {
  in_long_lane(v => {
    tab = open_form(v)
    fill(tab, "3", "9")
    for after in ["4", "11"] {
      v.place("The Forge", after)
      expect news(tab).is_empty() and tab.is_enabled("Send the report")
    }

    v.place("The Forge", "5")
    expect news(tab) == ["A house has moved.", "Come into this walk: The Forge."]
    expect_held_back(v, tab)

    (button, delivered) = each((accept, "3 5 The Forge 7 9"), ("The Forge", "3 5 7 9"))
    tab.click(button)
    if each(false, true) { tab.reload() }
    expect news(tab).is_empty()
    tab.click("Send the report")
    expect on_mill_lane(seen_by(v.bo), :delivered) == delivered
  })
}

test "the warning goes by itself when a house is put back" {
  in_long_lane(v => {
    v.place("The Forge", "3")
    tab = open_form(v)
    fill(tab, "The Forge", "9")
    expect summary(tab)[1] == "That's 4 doors: The Forge, 5, 7 and 9."
    v.place("The Forge", "4")
    expect news(tab) == [
      "A house has moved.",
      "Come into this walk: 6 and 8.",
      "Gone out of this walk: 5, 7 and 9.",
    ]
    expect_held_back(v, tab)

    v.place("The Forge", "3")
    expect news(tab).is_empty()
    tab.click("Send the report")
    expect on_mill_lane(seen_by(v.bo), :delivered) == "The Forge 5 7 9"
  })
}

test "renumbering the street changes a walk's doors only if its side wasn't chosen" {
  in_long_lane(v => {
    tab = open_form(v)
    is_chosen = each(false, true)
    if is_chosen { tab.click("Odd side") }
    fill(tab, "3", "9")
    renumber(v, :in_sequence)
    if is_chosen {
      expect news(tab).is_empty() and tab.is_enabled("Send the report")
      expect summary(tab)[1] == "That's 4 doors: 3, 5, 7 and 9."
    } else {
      expect news(tab) == [
        "The street's numbering has changed, or a house has moved.",
        "Come into this walk: 4, 6 and 8.",
      ]
      expect_held_back(v, tab)
    }
  })
}

// Browsers' histories have addresses like these, so they have to go on meaning the same.
test "an earlier release's address opens its form, with the doors that were agreed" {
  in_long_lane(v => {
    doors = each("odd_and_even.23.3.2.4", "odd_and_even.23.3.2", "junk")
    tab = v.ann.open_tab(
      "/walk/{v.round}?street={v.mill}&side=odd&from=3&to=9&except=7&remark=Wet&doors={doors}"
    )
    expect summary(tab)[1..] == ["That's 3 doors: 3, 5 and 9."]
    expect tab.value("Anything the others should know? (optional)") == "Wet"
    if doors == "odd_and_even.23.3.2" {
      expect news(tab) == ["A house has moved.", "Come into this walk: 9."]
      expect_held_back(v, tab)
    } else {
      expect news(tab).is_empty()
      tab.click("Send the report")
      expect on_mill_lane(seen_by(v.bo), :delivered) == "3 5 9"
      expect v.bo.send(Server.reports.list(v.round)).map(it => it.remark) == ["Wet"]
    }
  })
}

const forge_is_in: List<Text> = ["A house has moved.", "Come into this walk: The Forge."]

test "a remark, a stray comma, the same side or another form doesn't get round the warning" {
  in_long_lane(v => {
    tab = open_form(v)
    fill(tab, "3", "9")
    v.place("The Forge", "5")
    expect news(tab) == forge_is_in
    tab.type("Anything the others should know? (optional)", "Wet")
    tab.type("Except", " ,")
    tab.click("Odd side")
    expect news(tab) == forge_is_in

    tab.click("Streets")
    tab.click("Report a walk on {each("Mill Lane", "Church Row")}")
    fill(tab, "3", "5")
    tab.set_network(:offline)
    for _ in 0..2 { tab.back() }
    tab.set_network(:ok)
    expect news(tab) == forge_is_in
    expect_held_back(v, tab)
  })
}

// The page then takes a moment to hear of a change.
fn stop_following(tab: BrowserTab) {
  tab.set_network(:lost_request(test_server.every_time), only: "/_calls/live")
  tab.reload()
}

test "a form that hadn't heard of a move is refused, and then says what has changed" {
  in_long_lane(v => {
    tab = open_form(v)
    fill(tab, "3", "9")
    stop_following(tab)
    v.place("The Forge", "5")
    expect summary(tab)[1] == "That's 4 doors: 3, 5, 7 and 9."
    tab.click("Send the report")
    expect tab.has_text(css("form"), "The subscribers on Mill Lane have just changed.")
    expect news(tab) == forge_is_in
    expect_held_back(v, tab)
  })
}

test "“Only some” on a screen that hadn't heard of a move opens with the warning" {
  in_long_lane(v => {
    v.ann.send(v.claiming("The Forge, Old Barn, Rose Cottage"))
    tab = v.ann.open_tab("/")
    stop_following(tab)
    v.place("The Forge", "19")
    expect tab.is_visible("No place on the street · 3 doors")
    tab.click(css(".mine a"))
    expect news(tab) == ["A house has moved.", "Come into this walk: 20."]
  })
}

test "a move that takes an exception off the walk is only a mistake, unless it changes the doors" {
  in_long_lane(v => {
    tab = open_form(v)
    fill(tab, "The Forge", "Rose Cottage", except: "Old Barn")
    tab.click("Both sides")
    mistake = "Old Barn isn't on this walk, so it can't be an exception."
    v.place("Old Barn", "1")
    expect news(tab).is_empty() and summary(tab) == [mistake]
    v.place("Rose Cottage", "19")
    expect news(tab) == ["A house has moved.", "Come into this walk: 20."]
    expect summary(tab) == [mistake]
  })
}

test "a household that replaces another is only new, and the form says that one has left" {
  in_long_lane(v => {
    tab = open_form(v)
    fill(tab, "3", "9")
    unsubscribe(v.office, v.mill, "7")
    subscribe(v.office, v.mill, "7")
    expect news(tab).is_empty() and tab.is_enabled("Send the report")
    expect summary(tab)[1..] == [
      "That's 4 doors: 3, 5, 7 and 9.",
      "New since this round opened: 7. Did you deliver there?",
      "1 household on this walk stopped subscribing.",
    ]
  })
}

test "on a phone, the warning fits" {
  in_long_lane(v => {
    tab = open_form(v)
    tab.resize(390, 800)
    fill(tab, "3", "9")
    subscribe(v.office, v.mill, "W".repeat(40))
    wait(2s)
    v.place("W".repeat(40), "5")
    expect news(tab)[1] == "Come into this walk: {"W".repeat(40)}."
    expect not tab.overflows_horizontally(css("html"))
  })
}

// ## Any change to the street, under any walk

// The doors in the form's sentence that begins like this.
fn told(tab: BrowserTab, start: Str) -> List<Text> {
  line = tab.texts(css(".changes p")).first_where(it => it.starts_with(start)) else return []
  doors = line.replace(start, "").replace(".", "").replace(" and ", ", ")
  doors.split_text(", ").list().map(it => Text(it)).sorted()
}

// `known` has the doors that were lit when she last changed the walk or accepted it, and the
// newcomers since. `left` counts those of them that have unsubscribed.
data Memory { known: List<Text>, left: Int = 0 }

fn Memory.expect_told(self, tab: BrowserTab) {
  now = lit(tab)
  come_in = now.filter(it => not @known.has(it)).sorted()
  gone_out = @known.filter(it => not now.has(it)).sorted()
  expect told(tab, "Come into this walk: ") == come_in
  expect told(tab, "Gone out of this walk: ") == gone_out
  expect tab.is_enabled("Send the report")
    == (come_in.is_empty() and gone_out.is_empty() and not now.is_empty())
  expect tab.texts(css(".leavers")).map(it => it.cut(' ').0.to_int())
    == if @left == 0 { [] } else { [some(@left)].list() }
}

fn change_the_walk(tab: BrowserTab, edit rng: Rng) {
  doors = tab.texts(css(".door:enabled"))
  if rng.below(2) == 0 and tab.count(css(".summary h3")) == 1 {
    tab.click(css(".door", text: doors[rng.below(doors.size)]))
  } else {
    ends = ["2", "5", "12", "17", "The Forge", "Old Barn", "Rose Cottage"]
    fill(tab, "", "")  // so that it's a change even if the ends are the same
    fill(tab, ends[rng.below(7)], ends[rng.below(7)])
  }
}

fn meddle(seed: Int, steps: Int) {
  in_long_lane(v => {
    tab = open_form(v)
    fill(tab, "The Forge", "Rose Cottage")
    var rng = random.new(seed), memory = Memory { known: lit(tab) }
    var movable: List<Text> = ["The Forge", "Old Barn", "Rose Cottage"]
    for step in 0..steps {
      after = ["", "1", "4", "5", "11", "12", "20"][rng.below(7)]
      is_away = rng.below(3) == 0
      var newcomer = ""
      if is_away { tab.click("Streets") }
      match rng.below(10) {
        0 => renumber(v, Numbering.all[rng.below(2)])
        1 => {
          newcomer = "House {step}"
          subscribe(v.office, v.mill, "{newcomer} after {after}")
          movable.push(newcomer)
        }
        2 if movable.size > 3 and not tab.address().contains("House") and not is_away => {
          leaver = movable.pop() else panic("there are four")
          unsubscribe(v.office, v.mill, leaver)
          if memory.known.has(leaver) { memory.left += 1 }
          memory.known.retain(it => it != leaver)
        }
        else => v.place(movable[rng.below(movable.size)], after)
      }

      if is_away { tab.back() }
      wait(2s)
      if rng.below(3) == 0 { tab.reload() }

      // A walk with a mistake lights no doors, and can't be sent in any case.
      is_mistaken = tab.count(css(".summary h3")) == 0
      if is_mistaken {
        expect tab.is_disabled("Send the report")
      } else {
        if lit(tab).has(newcomer) { memory.known.push(newcomer) }
        memory.expect_told(tab)
      }

      if is_mistaken or rng.below(4) == 0 {
        loop {
          change_the_walk(tab, edit rng)
          if tab.count(css(".summary h3")) == 1 { break }
        }
      } else if tab.is_visible(accept) and rng.below(2) == 0 {
        tab.click(accept)
      } else {
        continue
      }

      memory = Memory { known: lit(tab) }
      memory.expect_told(tab)
    }

    expect alarms(tab) == ""
  })
}

test "the form tells of every door that has changed since she chose them, and of no other" {
  set_time_limit(2m)
  meddle(each(1..=8), steps: 40)
}
