// Scenes in which a street changes under a report that hasn't been sent.
import test_tabs { BrowserTab, css }
import server/scenarios { wait }
import ./board { on_mill_lane, seen_by }
import ./village { Village, alarms, in_long_lane }
import ./walk_form { fill, open_form, summary }

with scenarios, test_tabs

const accept = "These are the right doors"
const two_to_twenty = "2, 3, 4, 5, 6, 7, 8, 9, 10, 11, 12, 13, 14, 15, 16, 17, 18, 19 and 20"

// What the form says has changed, once it has had time to hear.
fn news(tab: BrowserTab) -> List<Text> {
  wait(2s)
  tab.texts(css(".changes p"))
}

fn expect_held_back(v: Village, tab: BrowserTab) {
  expect tab.is_disabled("Send the report")
  tab.press_in("To number", "enter")
  expect on_mill_lane(seen_by(v.bo), :delivered) == ""
}

fn skip_old_barn(tab: BrowserTab) {
  tab.click(css(".mine a"))
  tab.click("Old Barn")
  expect summary(tab)[1] == "That's 2 doors: The Forge and Rose Cottage."
}

test "a form whose end is moved says which doors have come in, and can't be sent" {
  in_long_lane(v => {
    v.ann.send(v.claiming("The Forge, Old Barn, Rose Cottage"))
    tab = v.ann.open_tab("/")
    skip_old_barn(tab)
    is_away = each(false, true)
    if is_away { tab.click("Streets") }
    v.place("The Forge", "1")
    if is_away { tab.back() }
    for _ in 0..2 {
      expect news(tab) == ["A house has moved.", "Come into this walk: {two_to_twenty}."]
      expect alarms(tab) == ""
      expect_held_back(v, tab)
      tab.reload()
    }

    tab.click("Cancel")
    skip_old_barn(tab)
    expect news(tab).is_empty()
    tab.click("Send the report")
    expect on_mill_lane(seen_by(v.bo), :delivered) == "The Forge Rose Cottage"
    expect on_mill_lane(seen_by(v.bo), :claimed) == "2 4 6 8 10 12 14 16 Old Barn"
  })
}

test "only a move that changes the doors is warned of, until it's accepted or the walk changes" {
  in_long_lane(v => {
    tab = open_form(v)
    fill(tab, "3", "9")
    for after in ["4", "11"] {
      v.place("The Forge", after)
      expect news(tab).is_empty() and tab.is_enabled("Send the report")
    }

    v.place("The Forge", "5")
    expect news(tab) == ["A house has moved.", "Come into this walk: The Forge."]
    expect_held_back(v, tab)

    (button, delivered) = each((accept, "3 5 The Forge 7 9"), ("The Forge", "3 5 7 9"))
    tab.click(button)
    if each(false, true) { tab.reload() }
    expect news(tab).is_empty()
    tab.click("Send the report")
    expect on_mill_lane(seen_by(v.bo), :delivered) == delivered
  })
}
