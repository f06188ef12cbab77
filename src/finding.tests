// "Find a door", on Streets.
import calls { Edit }
import test_tabs { BrowserTab, css }
import server/scenarios { becomes_true, checkpoint, stored_rows, wait }
import ../share/walk { along }
import ./account
import ./households
import ./importing
import ./main { play }
import ./people { invited }
import ./people
import ./rounds
import ./village { Village, figures, in_long_lane }

with scenarios, test_tabs

const addresses = """
  3 Mill Lane, Mr Elm
  9 Mill Lane, Ms Yew
  Flat 2, 9 Mill Lane, Mrs Ash
  17 Mill Lane, Mr O'Brien, Side gate
  Rose Cottage (after 17), Mill Lane, Mr Fir
  17A Mill Lane, Mrs Nash
  19 Mill Lane, Dr Box
  9 Church Row, Mr Ashby
  Rose Cottage, Church Row, Ms Pine
  """

// Ann has delivered Mill Lane's first three doors, and Bo has claimed its other four.
fn in_spring(scene: fn(Village)) {
  play(() => {
    v = Village(addresses)
    _ = v.ann.send(v.report(along(:odd, "3", "9"), "3, 9, 9 Flat 2"))
    v.bo.send(v.claiming("17, Rose Cottage, 17A, 19"))
    scene(v)
  })
}

fn results(tab: BrowserTab) -> List<Text> {
  (doors, standings) = (tab.texts(css(".found strong")), tab.texts(css(".found .standing")))
  List.filled_by(doors.size, i => "{doors[i]}: {standings[i]}")
}

fn find(tab: BrowserTab, typed: Str) -> List<Text> {
  tab.type("Find a door", typed)
  results(tab)
}

fn add_long_road(v: Village) {
  lines = List.filled_by(60, i => "{i + 1} Long Road, Mr Oak")
  _ = v.office.send(Server.importing.add_list(lines.join("\n")))
}

test "a volunteer finds a house by its name, its street or its note" {
  in_spring(v => {
    tab = v.ann.open_tab("/streets")
    expect find(tab, "rose cot")
      == ["Rose Cottage, Church Row: missed", "Rose Cottage, Mill Lane: claimed by Bo"]
    expect tab.count(css(".street")) == 0 and tab.texts(css(".outcome")).join("") == ""
    expect find(tab, "mill  ROSE") == ["Rose Cottage, Mill Lane: claimed by Bo"]
    expect find(tab, "gate") == ["17 Mill Lane: claimed by Bo"]
    expect tab.texts(css(".found small")) == ["Side gate"]
  })
}

test "a number finds its door and its flats, but no other number, and no house after it" {
  in_spring(v => {
    tab = v.ann.open_tab("/streets")
    expect find(tab, "9") == [
      "9 Church Row: missed",
      "9 Mill Lane: delivered by Ann",
      "Flat 2, 9 Mill Lane: delivered by Ann",
    ]
    expect find(tab, "flat-2") == ["Flat 2, 9 Mill Lane: delivered by Ann"]
    expect find(tab, "17") == ["17 Mill Lane: claimed by Bo"]
    expect find(tab, "17a") == ["17A Mill Lane: claimed by Bo"]
  })
}

test "the page says if no door matches, and draws the streets again when there's no word" {
  in_spring(v => {
    tab = v.ann.open_tab("/streets")
    as_it_was = tab.texts(css(".street"))
    expect tab.texts(css(".street h2")) == ["Church Row", "Mill Lane"]
    for (typed, no_word) in [("1", ""), ("ottage", "   "), ("rose gate", "...")] {
      expect find(tab, typed).is_empty() and tab.is_visible("No door matches.")
      expect tab.count(css(".street")) == 0
      expect figures(tab) == ["3 of 9", "4", "2"]

      expect find(tab, no_word).is_empty() and not tab.is_visible("No door matches.")
      expect tab.texts(css(".street")) == as_it_was
    }

    tab.type("Find a door", each("", "rose"))
    v.office.send(Server.rounds.close(v.round))
    expect becomes_true(5s, () => tab.is_visible("No round is open"))
    expect tab.count(css("input")) == 0 and not tab.screen().contains("rose")
    expect not v.office.open_tab("/issues/{v.round}").is_visible("Find a door")
  })
}

test "a result keeps up with the round" {
  in_spring(v => {
    tab = v.ann.open_tab("/streets")
    expect find(tab, "17a") == ["17A Mill Lane: claimed by Bo"]
    v.bo.open_tab("/").click("All delivered: Mill Lane 17 to 19")
    expect becomes_true(5s, () => results(tab) == ["17A Mill Lane: delivered by Bo"])
    expect tab.value("Find a door") == "17a" and tab.is_focused("Find a door")
    expect figures(tab) == ["7 of 9", "0", "2"]
  })
}

test "on a phone, the first 50 doors are listed in order, and the rest are counted" {
  in_spring(v => {
    add_long_road(v)
    tab = v.ann.open_tab("/streets")
    tab.resize(390, 800)
    expect find(tab, "long") == List.filled_by(50, i => "{i + 1} Long Road: missed")
    expect tab.is_visible("And 10 more doors. Type more to narrow them down.")
    expect not tab.overflows_horizontally(css("html"))
    expect tab.bounding_boxes(css(".standing")).all(it => it.height < 30.0)  // Each is one line.
    expect find(tab, "long 60") == ["60 Long Road: missed"]
    expect tab.texts(css(".outcome")).join("") == ""
  })
}

test "on a phone, the longest address, note and volunteer's name all fit" {
  in_spring(v => {
    line = "{"W".repeat(40)}, 9999Z {"W".repeat(60)}, Mr Oak, {"W".repeat(200)}"
    _ = v.office.send(Server.importing.add_list(line, has_notes: true, has_names: true))
    _ = v.bo.send(Server.account.rename(Edit.of("Bo", "W".repeat(100))))
    tab = v.ann.open_tab("/streets")
    tab.resize(390, 800)
    for typed in ["www", "gate"] {
      expect find(tab, typed).size == 1 and not tab.overflows_horizontally(css("html"))
      for part in tab.bounding_boxes(css(".find, .found strong, .found small, .standing")) {
        expect part.x >= 0.0 and part.x + part.width <= 390.0
      }
    }
  })
}

test "a printout has the box only if there's a word in it" {
  in_spring(v => {
    tab = v.ann.open_tab("/streets")
    typed = each("", "...", "rose")
    tab.type("Find a door", typed)
    tab.set_printing(true)
    expect tab.is_visible(css(".find")) == (typed == "rose")
    expect tab.is_visible(css(".street h2", text: "Mill Lane")) == (typed != "rose")
  })
}

test "a word is found after a bracket, a slash or a quotation mark" {
  in_long_lane(v => {
    for (number, label, name, note) in [
      ("7", "", "Mr & Mrs Ash/Birch", "Use porch (back door)"),
      ("", "Old Bakery (rear)", "Zoë O'Hart", "“Beware” of the dog"),
    ] {
      v.office.send(
        Server.households.add(v.church, number, households.Details { name, note }, label)
      )
    }

    (seven, bakery) = ("7 Church Row: missed", "Old Bakery (rear), Church Row: missed")
    (offices, anns) = (v.office.open_tab("/streets"), v.ann.open_tab("/streets"))
    for typed in ["birch", "ash/birch", "birch & ash"] {
      expect find(offices, typed) == [seven] and find(anns, typed).is_empty()
    }

    for typed in ["ohart", "zoë"] { expect find(offices, typed) == [bakery] }
    for typed in ["zoe", "hart"] { expect find(offices, typed).is_empty() }
    for typed in ["back", "(back"] { expect find(anns, typed) == [seven] }
    for typed in ["rear", "beware"] { expect find(anns, typed) == [bakery] }
    expect find(anns, "(/)").is_empty()
    expect anns.texts(css(".street h2")) == ["Church Row", "Mill Lane"]
  })
}

// ## Subscribers' names

test "the secretary finds a door by its subscriber's name" {
  in_spring(v => {
    tab = v.office.open_tab("/streets")
    flat = "Flat 2, 9 Mill Lane: delivered by Ann"
    expect find(tab, "ash") == ["9 Church Row: missed", flat]
    expect find(tab, "Mrs. Ash") == [flat] and find(tab, "ash mill") == [flat]
    expect find(tab, "OBRIEN") == ["17 Mill Lane: claimed by Bo"]
    expect tab.texts(css(".found small")) == ["Side gate"]
  })
}

test "the secretary's search follows a change of name" {
  in_spring(v => {
    tab = v.office.open_tab("/streets")
    expect find(tab, "elm") == ["3 Mill Lane: delivered by Ann"]
    everyone = v.office.send(Server.households.list())
    elm = everyone.first_where(it => it.details.name == "Mr Elm") else panic("not listed")
    lime = households.Details { name: "Mr Lime" }
    _ = v.office.send(Server.households.change(elm.address, Edit.of(elm.details, lime)))
    expect becomes_true(5s, () => tab.is_visible("No door matches."))
    expect find(tab, "lime") == ["3 Mill Lane: delivered by Ann"]
    expect find(tab, "elm").is_empty()
  })
}

test "a volunteer finds nothing by a subscriber's name, and is sent none" {
  in_spring(v => {
    tab = v.ann.open_tab("/streets")
    tab.type("Find a door", "nobody")
    for_a_stranger = tab.texts(css("main"))
    expect tab.is_visible("Only the secretary can find a door by its subscriber's name.")
    for typed in ["ash", "Mrs. Ash", "ash mill", "17 obrien", "pine"] {
      expect find(tab, typed).is_empty() and tab.texts(css("main")) == for_a_stranger
    }

    received = tab.received_text()
    expect received.contains("Side gate")
    expect not ["Mrs Ash", "Ashby", "Brien", "Ms Pine"].any(name => received.contains(name))
  })
}

test "a secretary who is made a volunteer stops finding names" {
  in_spring(v => {
    (cy, id) = invited("Cy", :secretary)
    tab = cy.open_tab("/streets")
    expect find(tab, "pine") == ["Rose Cottage, Church Row: missed"]
    v.office.send(Server.people.set_role(id, :volunteer))
    expect becomes_true(5s, () => tab.is_visible("No door matches."))
    expect find(tab, "rose").size == 2
  })
}

test "the secretary isn't told that no door matches while the names are on their way" {
  in_spring(v => {
    tab = v.office.open_tab("/streets")
    tab.set_network(:late_request(2s), only: "households/list")
    expect find(tab, "pine").is_empty()
    expect tab.is_visible("Looking…") and not tab.is_visible("No door matches.")
    expect becomes_true(10s, () => results(tab) == ["Rose Cottage, Church Row: missed"])
  })
}

test "with no signal, doors are still found by address, and the secretary is told of the names" {
  in_spring(v => {
    (anns, offices) = (v.ann.open_tab("/streets"), v.office.open_tab("/streets"))
    anns.set_network(:offline)
    expect find(anns, "gate") == ["17 Mill Lane: claimed by Bo"]

    offices.set_network(:offline)
    offices.type("Find a door", "gate")
    warning = "The names couldn't be fetched, so only addresses and notes are searched."
    expect becomes_true(1m, () => offices.is_visible(warning))
    expect results(offices) == ["17 Mill Lane: claimed by Bo"]

    offices.type("Find a door", "pine")
    offices.set_network(:ok)
    expect becomes_true(1m, () => results(offices) == ["Rose Cottage, Church Row: missed"])
    expect not offices.is_visible(warning)
  })
}

test "searching changes nothing that's saved, on the server or on the device" {
  in_spring(v => {
    tab = [v.office, v.ann][each(0, 1)].open_tab("/streets")
    (saved, since) = (stored_rows(), checkpoint())
    for typed in ["9", "", "rose", "ashby"] {
      tab.type("Find a door", typed)
      tab.press("enter")
      wait(5s)
    }

    expect not saved.is_empty() and stored_rows() == saved
    expect tab.address() == "/streets" and not since.was_logged("ashby")
    tab.reload()
    expect tab.value("Find a door") == "" and not tab.screen().contains("ashby")
  })
}
