// Scenes for the form where a volunteer reports a walk.
import test_tabs { BrowserTab, css }
import server/scenarios { becomes_true, move_clock, wait }
import ../share/walk { along }
import ./board { on_mill_lane, seen_by }
import ./households { subscribe }
import ./rounds { open_round }
import ./village { Village, figures, in_hamlet, in_lane_with_names, in_village }

pub fn open_form(v: Village) -> BrowserTab {
  tab = v.ann.open_tab("/")
  tab.click("Report a walk")
  tab.type("Street", "Mill Lane")
  tab
}

pub fn fill(tab: BrowserTab, from: Str, to: Str, except: Str = "") {
  tab.type("From number", from)
  tab.type("To number", to)
  tab.type("Except", except)
}

pub fn summary(tab: BrowserTab) -> List<Text> { tab.texts(css(".summary > *")) }

// The doors that the drawing shows as covered.
pub fn lit(tab: BrowserTab) -> List<Text> { tab.texts(css(".door[aria-pressed=true]")) }

test "the odd side of Mill Lane from 3 to 41, except 17" with scenarios, test_tabs {
  in_village(v => {
    _ = v.bo.send(v.report(along(:both, "4", "5"), "4 5"))
    tab = open_form(v)
    fill(tab, "3", "41", except: "17")
    expect lit(tab) == ["3", "5", "17A", "41"]
    expect summary(tab) == [
      "Odd side of Mill Lane from 3 to 41, except 17",
      "That's 4 doors: 3, 5, 17A and 41.",
      "Already reported, and counted once: 5.",
    ]

    tab.type("Anything the others should know? (optional)", "The dog was out at 17")
    tab.click("Send the report")
    expect figures(tab) == ["5 of 12", "0", "7"]
    expect tab.texts(css(".free .door")).join(" ") == "3 5 1 17 43 2 20"
    tab.click("Reports")
    expect tab.is_visible("“The dog was out at 17”")

    tab.click("Streets")
    tab.click("Report a walk on Church Row")
    expect tab.value("From number") == "" and tab.texts(css(".door")) == ["3", "5"]
  })
}

test "the side follows the first number until one is chosen" with scenarios, test_tabs {
  in_village(v => {
    tab = open_form(v)
    fill(tab, "20", "3")
    expect lit(tab) == ["4", "20"]
    tab.click("Both sides")
    expect lit(tab) == ["3", "4", "5", "17", "17A", "20"]
    fill(tab, "17a", "")
    expect summary(tab) == ["17A Mill Lane", "That's 1 door: 17A."]
  })
}

test "a walk can be tapped out on the drawing" with scenarios, test_tabs {
  in_village(v => {
    tab = open_form(v)
    for number in ["41", "3", "17A", "5", "17", "17A", "43"] { tab.click("Number {number}") }
    expect summary(tab)[0] == "Odd side of Mill Lane from 3 to 43, except 5 and 17"
    expect lit(tab) == ["3", "17A", "41", "43"] and tab.is_disabled("Number 4")
  })
}

test "a tap beyond a walk that ends across the road keeps to its side" with scenarios, test_tabs {
  in_village(v => {
    tab = open_form(v)
    fill(tab, "4", "1")
    expect lit(tab) == ["2", "4"]
    tab.click("Number 20")
    expect lit(tab) == ["2", "4", "20"]
  })
}

test "changing the street clears the ends and the exceptions" with scenarios, test_tabs {
  in_village(v => {
    tab = open_form(v)
    fill(tab, "3", "41", except: "5")
    if each(false, true) { tab.type("Street", "Choose a street…") }
    tab.type("Street", "Church Row")
    expect [tab.value("From number"), tab.value("To number"), tab.value("Except")] == ["", "", ""]
    expect lit(tab).is_empty() and tab.is_disabled("Send the report")
  })
}

test "a mistake is explained, and can't be sent" with scenarios, test_tabs {
  in_village(v => {
    tab = open_form(v)
    tab.click("Odd side")
    mistakes = [
      ("3rd", "41", "", "Use house numbers, such as 3 or 17A, or a flat or a house's name."),
      ("three", "41", "", "“three” doesn't subscribe on this street."),
      ("3", "41", "5-17", "List each exception, as in 17, 23A, 9 Flat 2, Rose Cottage."),
      ("3", "41", "71", "Number 71 isn't on this walk, so it can't be an exception."),
      ("4", "", "", "Number 4 isn't on the odd side."),
      ("7", "15", "", "There are no subscribers on that part of Mill Lane."),
    ]
    for (from, to, except, message) in mistakes {
      fill(tab, from, to, except)
      expect tab.is_visible(message) and tab.is_disabled("Send the report")
    }
  })
}

test "a volunteer reports part of a claim, and keeps the rest" with scenarios, test_tabs {
  in_village(v => {
    v.ann.send(v.claiming("1 3 17A 41"))
    tab = v.ann.open_tab("/")
    tab.click("Only some of Mill Lane 1 to 41")
    expect lit(tab) == ["1", "3", "17A", "41"]
    tab.click("Number 3")
    tab.click("Send the report")
    expect tab.texts(css(".mine .door")) == ["3"]
  })
}

test "an open form learns of a new subscriber, and of the round's end" with scenarios, test_tabs {
  in_village(v => {
    tab = open_form(v)
    fill(tab, "3", "9")
    wait(1s)
    subscribe(v.office, v.mill, "7")
    expect becomes_true(
      15s,
      () => tab.is_visible("New since this round opened: 7. Did you deliver there?"),
    )

    v.office.send(Server.rounds.close(v.round))
    _ = open_round(v.office, "Summer")
    expect becomes_true(
      15s,
      () => tab.is_visible("That round has been closed, so it takes no more reports."),
    )
  })
}

fn warnings_for_3_to_41(v: Village) -> List<Text> {
  tab = open_form(v)
  fill(tab, "3", "41")
  warnings = tab.texts(css(".summary .warning"))
  tab.click("Cancel")
  warnings
}

test "just those who joined after the round opened are new, though the clock is put back"
    with scenarios, test_tabs {
  in_hamlet(v => {
    move_clock(-48h)
    subscribe(v.office, v.mill, "7")
    expect warnings_for_3_to_41(v) == ["New since this round opened: 7. Did you deliver there?"]

    v.office.send(Server.rounds.close(v.round))
    _ = open_round(v.office, "Summer")
    expect warnings_for_3_to_41(v).is_empty()
  })
}

test "a walk that couldn't be sent is still there to send, and is gone once it has been"
    with scenarios, test_tabs {
  in_village(v => {
    tab = open_form(v)
    fill(tab, "1", "5")
    tab.set_network(:offline)
    tab.click("Send the report")
    wait(1m)
    expect tab.has_text(css("body"), "The server can't be reached") and lit(tab) == ["1", "3", "5"]

    tab.set_network(:ok)
    tab.click("Send the report")
    expect becomes_true(30s, () => figures(tab) == ["3 of 12", "0", "9"])
    tab.click("Report a walk")
    tab.type("Street", "Mill Lane")
    expect lit(tab).is_empty()
  })
}

test "the toast after a report leaves a phone's navigation clear" with scenarios, test_tabs {
  in_hamlet(v => {
    tab = open_form(v)
    tab.resize(each(390, 768, 769), 800)
    fill(tab, "3", "41")
    tab.click("Send the report")
    expect tab.has_text(css(".toast"), "Thank you. That's 4 doors reported.")
    expect not tab.bounding_box(css(".toast")).overlaps(tab.bounding_box(css("header > nav")))
  })
}

// ## Flats and named houses

test "a number, a number itself, a flat and a house can each be typed" with scenarios, test_tabs {
  in_lane_with_names(v => {
    tab = open_form(v)
    for (from, to, except, outcome) in [
      ("3", "41", "17", "That's 7 doors: 3, 9, 9 Flat 1, 9 Flat 2, Rose Cottage, 17A and 41."),
      ("3", "41", "9", "That's 5 doors: 3, 17, Rose Cottage, 17A and 41."),
      (
        "3",
        "41",
        "9 itself, rose cottage",
        "That's 6 doors: 3, 9 Flat 1, 9 Flat 2, 17, 17A and 41.",
      ),
      ("3", "41", "Mill House", "Mill House isn't on this walk, so it can't be an exception."),
      ("3", "41", "Ivy Cottage", "“Ivy Cottage” doesn't subscribe on this street."),
      ("9", "3", "", "That's 4 doors: 3, 9, 9 Flat 1 and 9 Flat 2."),
      ("rose and crown", "41", "the forge", "That's 3 doors: 41, Mill House and Rose and Crown."),
    ] {
      fill(tab, from, to, except)
      expect summary(tab).last() == outcome
      expect tab.is_enabled("Send the report") == outcome.starts_with("That's")
    }

    tab.click("Both sides")
    fill(tab, "1", "9999")
    expect lit(tab)
      == ["3", "4", "9", "9 Flat 1", "9 Flat 2", "17", "Rose Cottage", "17A", "41", "Mill House"]
  })
}

test "overlapping reports count a named house once, and a tap means just its door"
    with scenarios, test_tabs {
  in_lane_with_names(v => {
    anns = open_form(v)
    fill(anns, "Mill House", "9 Flat 2")
    anns.click("Send the report")
    _ = v.bo.send(v.report(along(:odd, "Rose Cottage", "Rose Cottage"), "Rose Cottage"))
    expect on_mill_lane(seen_by(v.bo), :delivered) == "9 Flat 2 17 Rose Cottage 17A 41 Mill House"
    anns.click("Reports")
    anns.click("Withdraw Odd side of Mill Lane from Mill House to 9 Flat 2")
    anns.click("Withdraw it")
    expect on_mill_lane(seen_by(v.bo), :delivered) == "Rose Cottage"

    bos = v.bo.open_tab("/walk/{v.round}?street={v.mill}")
    for number in ["3", "41", "9"] { bos.click("Number {number}") }
    expect summary(bos)[..2] == [
      "Odd side of Mill Lane from 3 to 41, except 9 itself",
      "That's 7 doors: 3, 9 Flat 1, 9 Flat 2, 17, Rose Cottage, 17A and 41.",
    ]
    bos.click("Send the report")
    expect on_mill_lane(seen_by(v.bo), :missed) == "4 9 Mill House The Forge Rose and Crown"
  })
}
