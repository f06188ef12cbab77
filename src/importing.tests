import test_tabs { css }
import server/scenarios { becomes_true }
import ./households
import ./households { add_street }
import ./main { play }
import ./people { secretary }
import ./rounds { open_round }
import ./streets
import ./village { figures, in_hamlet, in_lane_with_names, in_long_lane }
import ./walk_form { fill, summary }

const notes_box = "The cell after the name is a note for every volunteer"
const names_box = "The list has house names or flats that every volunteer will see"
const needs_names_box = "Line 2: start with a house number, such as 17 or 17A. If the list has house names or flats that every volunteer will see, tick the box for those."

test "a pasted list adds what's new, once its mistakes are mended" with scenarios, test_tabs {
  play(() => {
    office = secretary()
    _ = add_street(office, "Mill Lane", "3")
    tab = office.open_tab("/addresses")
    tab.click("Paste a list")
    tab.type("One household on each line", "5 Mill Lane, Dr Cole\nThe Forge, Mr Dove")
    expect tab.is_visible(needs_names_box)
    expect tab.is_disabled("Add them")

    tab.type(
      "One household on each line",
      "3 Mill Lane, Mr Birch\n5 mill lane, Dr Cole, Porch\n1 The Green, Mr Dove",
    )
    tab.click(notes_box)
    expect tab.texts(css("dialog li small")) == ["Volunteers will see: Porch"]
    tab.click("Add them")
    expect tab.is_visible("Added 2 households (1 already listed).")
    expect tab.texts(css("aside li small")) == ["2 households", "1 household"]
    expect tab.is_visible("Mrs Ash") and not tab.is_visible("Mr Birch")
  })
}

test "a door that's pasted twice keeps its first line" with scenarios, test_tabs {
  in_long_lane(v => {
    tab = v.office.open_tab("/addresses")
    tab.click("Paste a list")
    tab.type("One household on each line", "83 Mill Lane, Mr Oak\n83 mill lane, Ms Yew")
    tab.click("Add them")
    expect tab.is_visible("Added 1 household (1 already listed).")
    at_83 = v.office.send(Server.households.list()).filter(it => it.address.house.number == 83)
    expect at_83.map(it => it.details.name) == ["Mr Oak"]
  })
}

test "a list with a mistake adds nothing" with scenarios {
  play(() => {
    office = secretary()
    expect office.send(Server.importing.add_list("1 Mill Lane, Ash\n2 Mill Lane")) fails e
      and e.message.starts_with("Line 2")
    expect office.send(Server.households.list()).is_empty()
  })
}

test "the letter of a house number doesn't start a new street" with scenarios {
  play(() => {
    office = secretary()
    _ = add_street(office, "Mill Lane", "3")
    line = each("17 A Mill Lane, Mrs Ash", "17 A\tMill Lane\tMrs Ash")
    expect office.send(Server.importing.add_list("5 Mill Lane, Dr Cole\n{line}", true)) fails e
      and e.message.contains("such as 17A")
    expect office.send(Server.streets.list()).map(it => "{it.details.name}: {it.household_count}")
      == ["Mill Lane: 1"]
  })
}

test "a street whose name does start like a number takes a list once it has been added"
    with scenarios {
  play(() => {
    office = secretary()
    _ = add_street(office, "Y Maes", "")
    expect office.send(Server.importing.add_list("17 Y Maes, Mrs Ash")) == 1
  })
}

test "however its number is written, a pasted household is on its own street or is refused"
    with scenarios {
  play(() => {
    office = secretary()
    endings = [
      "", "A", "b", "(a)", "A.", "-A", "/1", "½", "1/2", "- 19", "-19", "& 19", "and 19", "to 19",
      " 19A",
    ]
    for ending in endings {
      for gap in ["", " ", ", "] {
        for rest in [" Mill Lane, Mrs Ash", ", Mill Lane, Mrs Ash", "\tMill Lane\tMrs Ash"] {
          _ = office.post_call(Server.importing.add_list("17{gap}{ending}{rest}", true))
        }
      }
    }

    expect office.send(Server.streets.list()).map(it => it.details.name) == ["Mill Lane"]
    expect office.send(Server.households.list()).map(it => it.address.house.label())
      == ["17", "17A", "17B"]
  })
}

test "the sample village is only loaded into an empty address book" with scenarios, test_tabs {
  play(() => {
    office = secretary()
    office.open_tab("/addresses").click("Load a sample village")
    expect office.send(Server.households.list()).size == 61
    expect office.send(Server.households.list()).count(it => it.details.note != "") == 8
    expect office.send(Server.importing.load_sample()) fails e and e.kind is :invalid
  })
}

test "a report in the sample village leaves the doors that it didn't cover"
    with scenarios, test_tabs {
  play(() => {
    office = secretary()
    _ = open_round(office, "Spring")
    tab = office.open_tab("/")
    expect tab.is_visible(
      "There are no addresses yet. They'll appear here when the secretary adds them."
    )
    tab.click("Addresses")
    tab.click("Load a sample village")

    tab.click("Round")
    tab.click("Report a walk")
    tab.type("Street", "Mill Lane")
    tab.click("Odd side")
    fill(tab, "3", "41", except: "17")
    expect summary(tab)[1] == "That's 12 doors: 3, 5, 9, 11, 15, 17A, 21, 25, 29, 33, 37 and 41."
    tab.click("Send the report")
    expect figures(tab) == ["12 of 61", "0", "49"]
    expect tab.count(css(".free h3", text: "Mill Lane")) == 2
    expect tab.is_visible("Claim Mill Lane 17 to 45") and tab.is_visible("Claim Mill Lane 2 to 34")

    tab.click("Streets")
    expect tab.is_visible("Not delivered: 2, 4, 8, 12, 17, 18, 22, 28, 34 and 45")
  })
}

// ## Notes

test "a list with a cell after a name is refused whole, unless it's said to have notes"
    with scenarios {
  in_hamlet(v => {
    list = "7 Mill Lane, Mr Oak\n21 Mill Lane, Little Wick, Mrs Ash".replace(", ", each(", ", "\t"))
    expect v.office.send(Server.importing.add_list(list)) fails e
      and e.message.starts_with("Line 2: there's something after the name")
    expect v.office.send(Server.households.list()).size == 4

    plain = "19 Mill Lane, \"Ash, Jane\"\n23, Mill Lane, Mrs Elm,"
    expect v.office.send(Server.importing.add_list(plain)) == 2
    expect v.office.send(Server.households.list())[3..5].map(it => it.details)
      == [households.Details { name: "Ash, Jane" }, households.Details { name: "Mrs Elm" }]
  })
}

test "the dialog takes notes once its box is ticked, and volunteers see just those"
    with scenarios, test_tabs {
  in_hamlet(v => {
    tab = v.office.open_tab("/addresses")
    tab.click("Paste a list")
    tab.type(
      "One household on each line",
      "7 Mill Lane, Mr Oak\n21 Mill Lane, Little Wick, Mrs Ash",
    )
    expect tab.texts(css("dialog .alert")) == [
      "Line 2: there's something after the name. If it's a note for every volunteer, tick the box. If not, take it out, or put quotes around a name that has a comma.",
    ]
    expect tab.is_disabled("Add them")

    tab.type("One household on each line", "7 Mill Lane, Mr Oak, Use the side gate")
    tab.click(notes_box)
    tab.click("Add them")
    anns = v.ann.open_tab("/streets")
    expect anns.texts(css(".notes li")) == ["7 Use the side gate"]
    expect not anns.screen().contains("Mr Oak")

    tab.click("Paste a list")
    expect not tab.is_checked(notes_box)
  })
}

// A page puts back what was entered in a form that's been left.
test "both boxes are off whenever the dialog opens, however it was left" with scenarios, test_tabs {
  in_hamlet(v => {
    tab = v.office.open_tab("/")
    tab.click("Addresses")
    tab.click("Paste a list")
    tab.type("One household on each line", "7 Mill Lane, Mr Oak, Use the side gate")
    tab.click(notes_box)
    tab.click(names_box)
    match each("cancel", "escape", "reload", "back") {
      "cancel" => tab.click("Cancel")
      "escape" => tab.press("escape")
      "reload" => tab.reload()
      else => {
        tab.back()
        tab.click("Addresses")
      }
    }

    tab.click("Paste a list")
    expect not tab.is_checked(notes_box) and not tab.is_checked(names_box)
  })
}

// ## New streets

test "the preview lists each street that the list will add, with its households"
    with scenarios, test_tabs {
  in_hamlet(v => {
    tab = v.office.open_tab("/addresses")
    tab.click("Paste a list")
    lines = [
      "3 Mill Ln, Mr Oak", "9 mill lane, Mr Fir", "1 St. Mary's Close, Ms Yew",
      "2 St Marys Close, Mr Box", "2 St Marys Close, Mr Box",
    ]
    tab.type("One household on each line", lines.join("\n"))
    expect tab.texts(css(".new-streets li"))
      == ["Mill Ln: 1 household", "St. Mary's Close: 2 households"]
    expect not tab.is_visible("No street is new.")

    tab.type("One household on each line", lines[1])
    expect tab.is_visible("No street is new.") and tab.count(css(".new-streets")) == 0
  })
}

// Mill Lane has subscribers, and Church Row is listed with none.
table Spelling | text: Str {
  listed       | "Mill Lane"
  respelled    | "MILL-lane."
  unused       | "church  row"
  shortened    | "Mill Ln"
  stopped      | "mill ln."
  curly        | "King’s Road"
  plain        | "Kings Road"
  joined       | "KingsRoad"
}

table Number | text: Str {
  three      | "3"
  padded     | "03"
  lettered   | "3a"
  nine       | "9"
}

type Doors = List<(Number, Spelling)> where 1 <= it.size <= 12

test "a list adds just the streets that its preview listed, and as many households on each" (
  doors: Doors,
) with scenarios, test_tabs {
  play(() => {
    office = secretary()
    known = [add_street(office, "Mill Lane", "3"), add_street(office, "Church Row", "")]
    tab = office.open_tab("/addresses")
    tab.click("Paste a list")
    lines = doors.map(((number, street)) => "{number.text} {street.text}, Mr Oak")
    tab.paste("One household on each line", lines.join("\n"))
    (previewed, says_none) =
      (tab.texts(css(".new-streets li")), tab.is_visible("No street is new."))

    tab.click("Add them")
    added = office.send(Server.streets.list())
      .filter(it => not known.has(it.id))
      .map(it => "{it.details.name}: {it.household_count.with_noun("household", "households")}")
    expect previewed.sorted() == added.sorted() and says_none == added.is_empty()
  })
}

test "the preview promises no street that the server would refuse" with scenarios, test_tabs {
  in_hamlet(v => {
    tab = v.office.open_tab("/addresses")
    tab.click("Paste a list")
    tab.type("One household on each line", "1 Forge End, Mr Oak\n17 Y Maes, Mrs Ash")
    expect tab.has_text(
      css("dialog"),
      "“Y Maes” looks as if it starts with part of a house number.",
    )
    expect tab.count(css(".new-streets")) == 0 and tab.is_disabled("Add them")

    _ = add_street(v.office, "Y Maes", "")
    expect becomes_true(15s, () => tab.texts(css(".new-streets li")) == ["Forge End: 1 household"])
  })
}

// ## Flats and named houses

const five_lines: List<(Text, Text)> = [
  ("5 Mill Lane", "Mr Elm"),
  ("Ivy Cottage (after 4), Mill Lane", "Mr Oak"),
  ("Top flat, 17 Mill Lane", "Ms Yew"),
  ("rose cottage (after 3), mill lane", "Mr Fir"),
  ("Rose Cottage, Back Lane", "Mr Box"),
]

test "a list with house names or flats is taken once its box is ticked" with scenarios, test_tabs {
  in_lane_with_names(v => {
    (within, before_name) = each((", ", ", "), (", ", "\t"), ("\t", "\t"))
    list = five_lines
      .map(((address, name)) => "{address.replace(", ", within)}{before_name}{name}")
      .join("\n")
    expect v.office.send(Server.importing.add_list(list, each(false, true))) fails e
      and e.message == needs_names_box
    expect v.office.send(Server.households.list()).size == 12

    tab = v.office.open_tab("/addresses")
    tab.click("Paste a list")
    tab.paste("One household on each line", list)
    expect tab.is_visible(needs_names_box) and tab.is_disabled("Add them")
    tab.click(names_box)
    expect tab.texts(css(".new-streets li")) == ["Back Lane: 1 household"]
    expect tab.texts(css("dialog .list li > div")) == [
      "5 Mill Lane",
      "Ivy Cottage, Mill Lane After 4",
      "Top flat, 17 Mill Lane Flat",
      "rose cottage, mill lane After 3",
      "Rose Cottage, Back Lane No place",
    ]

    tab.click("Add them")
    expect tab.is_visible("Added 4 households (1 already listed).")
    expect tab.texts(css("td:has(.place)"))[..3] == [
      "Rose Cottage, Back Lane No place",
      "Ivy Cottage, Mill Lane After 4",
      "Rose Cottage, Mill Lane After 17",
    ]
    expect tab.is_visible("Top flat, 17 Mill Lane") and not tab.screen().contains("Mr Fir")
  })
}

test "a named house with a note needs both boxes" with scenarios {
  in_hamlet(v => {
    line = "Yew House, Mill Lane, Mr Ash, Side gate"
    expect v.office.send(Server.importing.add_list(line, has_names: true)) fails e
      and e.message.starts_with("Line 1: there's something after the name")
    expect v.office.send(Server.importing.add_list(line, has_notes: true, has_names: true)) == 1
    expect v.office.send(Server.households.list()).last()?.details
      == households.Details { name: "Mr Ash", note: "Side gate" }
  })
}
