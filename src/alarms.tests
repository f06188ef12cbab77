// The page says that something may not have been saved only when that's so.
import test_tabs { BrowserTab, css, role }
import server/scenarios { wait }
import ../share/walk { along }
import ./board { on_mill_lane, seen_by }
import ./households
import ./village { Village, alarms, in_hamlet, in_long_lane, in_village }

with scenarios, test_tabs

const bos_doors = "2 4 6 8 10 12 14 16"

fn thanked(v: Village) -> BrowserTab {
  tab = v.bo.open_tab("/")
  tab.click("All delivered: Mill Lane 2 to 16")
  wait(1s)
  expect tab.is_visible("Thank you. That's 8 doors reported.")
  tab
}

test "a reload while “Thank you” shows raises no question and no notice" {
  in_long_lane(v => {
    tab = thanked(v)
    tab.reload()
    expect alarms(tab) == "" and on_mill_lane(seen_by(v.ann), :delivered) == bos_doors
  })
}

test "a form that's begun while “Thank you” shows lasts through a reload, with no notice" {
  in_long_lane(v => {
    tab = thanked(v)
    tab.click("Report a walk")
    tab.type("Street", "Mill Lane")
    tab.type("From number", "3")
    wait(each(1s, 15s))
    tab.reload()
    expect tab.value("From number") == "3" and alarms(tab) == ""
  })
}

test "signing out while “Thank you” shows happens at once" {
  in_long_lane(v => {
    tab = thanked(v)
    tab.click("Your account")
    tab.click("Sign out")
    expect tab.is_visible("Welcome back") and alarms(tab) == ""
  })
}

test "each report's Undo works, even from another screen" {
  in_long_lane(v => {
    v.bo.send(v.claiming("1 3"))
    tab = thanked(v)
    tab.click("All delivered: Mill Lane 1 to 3")
    tab.click("Streets")
    tab.click(css(".toast:last-child button", text: "Undo"))
    expect on_mill_lane(seen_by(v.ann), :claimed) == bos_doors
    tab.click("Undo")
    expect on_mill_lane(seen_by(v.ann), :claimed) == "1 2 3 4 6 8 10 12 14 16"
    expect tab.count(css(".toast")) == 0
  })
}

test "a reload while a report or its Undo is on its way is still warned of" {
  in_long_lane(v => {
    is_undo = each(false, true)
    tab = if is_undo { thanked(v) } else { v.bo.open_tab("/") }
    tab.set_network(:late_request(5s))
    tab.click(if is_undo { "Undo" } else { "All delivered: Mill Lane 2 to 16" })
    tab.reload()
    expect tab.browser_messages() == ["Leave site?"]
    expect tab.has_text(css("#notices"), "Your last change may not have been saved")
    wait(15s)
  })
}

// `screen` shows a control as [name], or as [name: text] if its text isn't in its name.
fn buttons_of(tab: BrowserTab) -> List<Text> {
  var names = tab.screen()
    .split('[')
    .list()[1..]
    .map(rest => Text(rest.cut(']').0))
    .flat_map(shown => [copy shown, Text(shown.cut_last(':').0)].list())
    .filter(name => tab.count(role(:button, name)) == 1)
  names.dedup()
  names
}

// Nothing is typed here, and the server answers at once, so there's never anything to lose.
test "no button on any screen leaves the page in doubt, once the server has answered" {
  set_time_limit(2m)
  in_hamlet(v => {
    v.office.send(v.claiming("3"))
    v.ann.send(v.claiming("5"))
    _ = v.ann.send(v.report(along(:odd, "41", "41"), "41"))
    form = "/walk/{v.round}?street={v.mill}&from=3&to=17"
    page = each("/", "/streets", "/reports", "/issues", "/addresses", "/people", "/account", form)
    tab = v.office.open_tab(page)
    buttons = buttons_of(tab)
    expect not buttons.is_empty()
    for name in buttons {
      tab.visit(page)
      if not buttons_of(tab).has(name) { continue }  // An earlier press has taken it away.
      tab.click(role(:button, name))
      wait(1s)
      tab.reload()
      expect "{name}: {alarms(tab)}" == "{name}: "
    }
  })
}

// ## Adding a household

const kinds: List<Text> = ["A house with a number", "A flat", "A house with only a name"]

fn start_adding(v: Village) -> BrowserTab {
  tab = v.office.open_tab("/addresses")
  tab.click("Add a household")
  tab.type("On which street?", "Church Row")
  tab
}

// All but 3 and 5, as "door | place | name | note".
fn added_to_church_row(v: Village) -> List<Text> {
  v.office.send(Server.households.list())
    .filter(it => it.street == "Church Row" and it.details.name != "Mrs Ash")
    .map(
      it => "{it.address.house.label()} | {it.details.place} | {it.details.name} | {it.details.note}"
    )
}

test "on a phone, changing the kind of door raises no notice, and saves only the last kind" {
  in_long_lane(v => {
    tab = start_adding(v)
    tab.resize(390, 800)
    tab.type("House number", "9")
    tab.type("Subscriber's name", "Mr Oak")
    tab.type("What kind of door?", "A flat")
    expect tab.value("House number") == "9"
    tab.type("Flat's label", "Flat 2")
    tab.type("What kind of door?", "A house with only a name")
    expect tab.value("House name") == ""
    tab.type("House name", "Ivy Cottage")
    expect alarms(tab) == "" and not tab.overflows_horizontally(css("html"))
    tab.click("Add")
    expect added_to_church_row(v) == ["Ivy Cottage |  | Mr Oak | "]
  })
}

test "through any three kinds of door, there's no notice, and just what shows is saved" {
  set_time_limit(2m)
  in_village(v => {
    tab = start_adding(v)
    tab.type("Subscriber's name", "Mr Oak")
    tab.type("Note for volunteers", "Side gate")
    var typed = Map<Text, Text>()
    for turn in 1..=3 {
      tab.type("What kind of door?", each(kinds))
      typed = Map()
      for (field, text) in [
        ("House number", "1{turn}"),
        ("Flat's label", "Flat {turn}"),
        ("House name", "Lodge {turn}"),
        ("After which number?", "2{turn}"),
      ] {
        if tab.is_visible(field) {
          tab.type(field, text)
          typed[field] = text
        }
      }

      expect alarms(tab) == ""
    }

    tab.click("Add")
    door = ["House number", "Flat's label", "House name"].filter_map(it => copy typed.get(it))
    place = typed.get("After which number?") else ""
    expect added_to_church_row(v) == ["{door.join(" ")} | {place} | Mr Oak | Side gate"]

    // The next household starts from nothing, whatever its kind.
    for kind in kinds {
      tab.type("What kind of door?", kind)
      for field in ["House number", "Flat's label", "House name", "After which number?"] {
        if tab.is_visible(field) { expect tab.value(field) == "" }
      }
    }

    tab.click("Done")
    tab.reload()
    expect alarms(tab) == ""
  })
}

test "the kind can be changed while the last household is still being saved" {
  in_village(v => {
    tab = start_adding(v)
    tab.type("House number", "9")
    tab.type("Subscriber's name", "Mr Oak")
    tab.set_network(:late_reply(1s))
    tab.click("Add")
    for kind in kinds[1..] { tab.type("What kind of door?", kind) }
    wait(3s)
    expect tab.value("What kind of door?") == "named"
    expect alarms(tab) == "" and tab.value("House name") == ""
    expect added_to_church_row(v) == ["9 |  | Mr Oak | "]
  })
}
