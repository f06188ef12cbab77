// Scenes in which the secretary changes the kind of door in "Add a household".
import test_tabs { BrowserTab, css }
import server/scenarios { wait }
import ./households
import ./village { Village, alarms, in_long_lane, in_village }

with scenarios, test_tabs

const kinds: List<Text> = ["A house with a number", "A flat", "A house with only a name"]

fn start_adding(v: Village) -> BrowserTab {
  tab = v.office.open_tab("/addresses")
  tab.click("Add a household")
  tab.type("On which street?", "Church Row")
  tab
}

// All but 3 and 5, as "door | place | name | note".
fn added_to_church_row(v: Village) -> List<Text> {
  v.office.send(Server.households.list())
    .filter(it => it.street == "Church Row" and it.details.name != "Mrs Ash")
    .map(
      it => "{it.address.house.label()} | {it.details.place} | {it.details.name} | {it.details.note}"
    )
}

test "on a phone, changing the kind of door raises no notice, and saves only the last kind" {
  in_long_lane(v => {
    tab = start_adding(v)
    tab.resize(390, 800)
    tab.type("House number", "9")
    tab.type("Subscriber's name", "Mr Oak")
    tab.type("What kind of door?", "A flat")
    expect tab.value("House number") == "9"
    tab.type("Flat's label", "Flat 2")
    tab.type("What kind of door?", "A house with only a name")
    expect tab.value("House name") == ""
    tab.type("House name", "Ivy Cottage")
    expect alarms(tab) == "" and not tab.overflows_horizontally(css("html"))
    tab.click("Add")
    expect added_to_church_row(v) == ["Ivy Cottage |  | Mr Oak | "]
  })
}

test "through any three kinds of door, there's no notice, and just what shows is saved" {
  set_time_limit(2m)
  in_village(v => {
    tab = start_adding(v)
    tab.type("Subscriber's name", "Mr Oak")
    tab.type("Note for volunteers", "Side gate")
    var typed = Map<Text, Text>()
    for turn in 1..=3 {
      tab.type("What kind of door?", each(kinds))
      typed = Map()
      for (field, text) in [
        ("House number", "1{turn}"),
        ("Flat's label", "Flat {turn}"),
        ("House name", "Lodge {turn}"),
        ("After which number?", "2{turn}"),
      ] {
        if tab.is_visible(field) {
          tab.type(field, text)
          typed[field] = text
        }
      }

      expect alarms(tab) == ""
    }

    tab.click("Add")
    door = ["House number", "Flat's label", "House name"].filter_map(it => copy typed.get(it))
    place = typed.get("After which number?") else ""
    expect added_to_church_row(v) == ["{door.join(" ")} | {place} | Mr Oak | Side gate"]

    // The next household starts from nothing, whatever its kind.
    for kind in kinds {
      tab.type("What kind of door?", kind)
      for field in ["House number", "Flat's label", "House name", "After which number?"] {
        if tab.is_visible(field) { expect tab.value(field) == "" }
      }
    }

    tab.click("Done")
    tab.reload()
    expect alarms(tab) == ""
  })
}

test "the kind can be changed while the last household is still being saved" {
  in_village(v => {
    tab = start_adding(v)
    tab.type("House number", "9")
    tab.type("Subscriber's name", "Mr Oak")
    tab.set_network(:late_reply(1s))
    tab.click("Add")
    for kind in kinds[1..] { tab.type("What kind of door?", kind) }
    wait(3s)
    expect tab.value("What kind of door?") == "named"
    expect alarms(tab) == "" and tab.value("House name") == ""
    expect added_to_church_row(v) == ["9 |  | Mr Oak | "]
  })
}
