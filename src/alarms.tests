// The page says that something may not have been saved only when that's so.
import test_tabs { BrowserTab, css, role }
import server/scenarios { wait }
import ../share/walk { along }
import ./board { on_mill_lane, seen_by }
import ./village { Village, alarms, in_hamlet, in_long_lane }

with scenarios, test_tabs

const bos_doors = "2 4 6 8 10 12 14 16"

fn thanked(v: Village) -> BrowserTab {
  tab = v.bo.open_tab("/")
  tab.click("All delivered: Mill Lane 2 to 16")
  wait(1s)
  expect tab.is_visible("Thank you. That's 8 doors reported.")
  tab
}

test "a reload while “Thank you” shows raises no question and no notice" {
  in_long_lane(v => {
    tab = thanked(v)
    tab.reload()
    expect alarms(tab) == "" and on_mill_lane(seen_by(v.ann), :delivered) == bos_doors
  })
}

test "a form that's begun while “Thank you” shows lasts through a reload, with no notice" {
  in_long_lane(v => {
    tab = thanked(v)
    tab.click("Report a walk")
    tab.type("Street", "Mill Lane")
    tab.type("From number", "3")
    wait(each(1s, 15s))
    tab.reload()
    expect tab.value("From number") == "3" and alarms(tab) == ""
  })
}

test "signing out while “Thank you” shows happens at once" {
  in_long_lane(v => {
    tab = thanked(v)
    tab.click("Your account")
    tab.click("Sign out")
    expect tab.is_visible("Welcome back") and alarms(tab) == ""
  })
}

test "each report's Undo works, even from another screen" {
  in_long_lane(v => {
    v.bo.send(v.claiming("1 3"))
    tab = thanked(v)
    tab.click("All delivered: Mill Lane 1 to 3")
    tab.click("Streets")
    tab.click(css(".toast:last-child button", text: "Undo"))
    expect on_mill_lane(seen_by(v.ann), :claimed) == bos_doors
    tab.click("Undo")
    expect on_mill_lane(seen_by(v.ann), :claimed) == "1 2 3 4 6 8 10 12 14 16"
    expect tab.count(css(".toast")) == 0
  })
}

test "a reload while a report or its Undo is on its way is still warned of" {
  in_long_lane(v => {
    is_undo = each(false, true)
    tab = if is_undo { thanked(v) } else { v.bo.open_tab("/") }
    tab.set_network(:late_request(5s))
    tab.click(if is_undo { "Undo" } else { "All delivered: Mill Lane 2 to 16" })
    tab.reload()
    expect tab.browser_messages() == ["Leave site?"]
    expect tab.has_text(css("#notices"), "Your last change may not have been saved")
    wait(15s)
  })
}

// `screen` shows a control as [name], or as [name: text] if its text isn't in its name.
fn buttons_of(tab: BrowserTab) -> List<Text> {
  var names = tab.screen()
    .split('[')
    .list()[1..]
    .map(rest => Text(rest.cut(']').0))
    .flat_map(shown => [copy shown, Text(shown.cut_last(':').0)].list())
    .filter(name => tab.count(role(:button, name)) == 1)
  names.dedup()
  names
}

// Nothing is typed here, and the server answers at once, so there's never anything to lose.
test "no button on any screen leaves the page in doubt, once the server has answered" {
  set_time_limit(2m)
  in_hamlet(v => {
    v.office.send(v.claiming("3"))
    v.ann.send(v.claiming("5"))
    _ = v.ann.send(v.report(along(:odd, "41", "41"), "41"))
    form = "/walk/{v.round}?street={v.mill}&from=3&to=17"
    page = each("/", "/streets", "/reports", "/issues", "/addresses", "/people", "/account", form)
    tab = v.office.open_tab(page)
    buttons = buttons_of(tab)
    expect not buttons.is_empty()
    for name in buttons {
      tab.visit(page)
      if not buttons_of(tab).has(name) { continue }  // An earlier press has taken it away.
      tab.click(role(:button, name))
      wait(1s)
      tab.reload()
      expect "{name}: {alarms(tab)}" == "{name}: "
    }
  })
}
