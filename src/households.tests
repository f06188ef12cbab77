import calls { ExportCall }
import test_tabs { css }
import server/scenarios { TestClient }
import ../share/house { one, several }
import ./main { play }
import ./people { secretary }
import ./streets
import ./village { in_lane_with_names }

// Adds a street with a subscriber at each of these numbers, and returns its id.
pub fn add_street(office: TestClient, name: Str, numbers: Str) -> Text {
  id = office.send(Server.streets.add(streets.Details { name }))
  for door in several(numbers) { subscribe(office, id, door.label()) }
  id
}

// The door is written as "17A", "9 Flat 2", "The Forge" or "Rose Cottage after 17".
pub fn subscribe(office: TestClient, street_id: Str, door: Str, note: Str = "") {
  (label, after) = door.cut_text(" after ")
  house = one(label)
  number = if house.is_named() { "" } else { house.number_label() }
  details = Details { name: "Mrs Ash", note, place: after else "" }
  office.send(Server.households.add(street_id, number, details, house.name))
}

fn listed_at(office: TestClient, street_id: Str, door: Str) -> Listed {
  address = Address { street_id, house: one(door) }
  everyone = office.send(Server.households.list())
  everyone.first_where(it => it.address == address) else panic("not listed")
}

// The call that places a house after a number, or clears its place.
pub fn placing(office: TestClient, street_id: Str, door: Str, after: Str) -> ExportCall<Details> {
  Listed { address, details, .. } = listed_at(office, street_id, door)
  Server.households.change(address, Edit.of(details, Details { ..details, place: after }))
}

pub fn unsubscribe(office: TestClient, street_id: Str, number: Str) {
  office.send(Server.households.remove(Seen.of(listed_at(office, street_id, number))))
}

test "a door is listed once, on a street that exists" with scenarios {
  play(() => {
    office = secretary()
    mill = add_street(office, "Mill Lane", "17 17A")
    _ = add_street(office, "The Green", "17")
    details = Details { name: "Mrs Ash" }
    expect office.send(Server.households.add(mill, "017a", details)) fails e
      and e.message == "17A Mill Lane is already on the list."
    expect office.send(Server.households.add(mill, "Rose Cottage", details)) fails e
      and e.message.starts_with("Enter a house number")
    expect subscribe(office, "nowhere", "1") fails e and e.kind is :not_found
    expect office.send(Server.households.list()).size == 3
  })
}

test "a screen that's out of date can't overwrite or remove a household" with scenarios {
  play(() => {
    office = secretary()
    _ = add_street(office, "Mill Lane", "3")
    seen = copy office.send(Server.households.list())[0]
    _ = office.send(Server.households.change(seen.address, Edit.of(seen.details, Details {
      name: "Mr Birch",
    })))

    late_edit = Edit.of(seen.details, Details { name: "Dr Cole" })
    expect office.send(Server.households.change(seen.address, late_edit)) fails e
      and e.code == "changed_elsewhere"
    expect office.send(Server.households.remove(Seen.of(seen))) fails e
      and e.code == "changed_elsewhere"
    expect office.send(Server.households.list())[0].details.name == "Mr Birch"
  })
}

test "the secretary adds a street and its households, edits one and removes another"
    with scenarios, test_tabs {
  play(() => {
    tab = secretary().open_tab("/addresses")
    expect tab.is_visible("Start with a street")
    tab.click("Add a street")
    tab.type("Street name", "Mil Lane")
    tab.click("Save")
    tab.click("Add a household")
    for number in ["10", "9a", "9", "9"] {
      tab.type("House number", number)
      tab.type("Subscriber's name", "Mrs Ash")
      tab.click("Add")
    }

    expect tab.is_visible("9 Mil Lane is already on the list.")
    tab.click("Done")
    expect tab.texts(css("td strong")) == ["9 Mil Lane", "9A Mil Lane", "10 Mil Lane"]

    tab.click("Edit Mil Lane")
    tab.type("Street name", "Mill Lane")
    tab.click("Save")
    tab.click("Change 10 Mill Lane")
    tab.click("Edit")
    tab.type("Note for volunteers", "Side gate")
    tab.click("Save")
    expect tab.is_visible("Side gate")

    tab.click("Change 9 Mill Lane")
    tab.click("Remove")
    tab.click("Remove it")
    expect tab.texts(css("td strong")) == ["9A Mill Lane", "10 Mill Lane"]
    expect tab.texts(css("aside li small")) == ["2 households"]
  })
}

// ## Flats and named houses

test "two flats at one number can't share a label, nor two houses on one street a name"
    with scenarios {
  play(() => {
    office = secretary()
    (mill, back) = (add_street(office, "Mill Lane", ""), add_street(office, "Back Lane", ""))
    for door in ["9 Flat 1", "9", "9A Flat 1", "Flat 1", "St Mary's"] {
      for street in [mill, back] { subscribe(office, street, door) }
    }

    expect subscribe(office, mill, "09 FLAT-1") fails e
      and e.message == "Flat 1, 9 Mill Lane is already on the list."
    expect subscribe(office, mill, "st. marys") fails e
      and e.message == "St Mary's, Mill Lane is already on the list."

    unsubscribe(office, mill, "9")
    unsubscribe(office, mill, "St Mary's")
    subscribe(office, mill, "St Marys")
    expect office.send(Server.households.list()).size == 9
  })
}

test "the form adds a flat and a named house, and says why it refuses a name"
    with scenarios, test_tabs {
  play(() => {
    office = secretary()
    _ = add_street(office, "Mill Lane", "")
    tab = office.open_tab("/addresses")
    tab.click("Add a household")
    tab.type("What kind of door?", "A flat")
    tab.type("House number", "9")
    tab.type("Flat's label", "Flat 2")
    tab.type("Subscriber's name", "Mr Oak")
    tab.click("Add")

    tab.type("What kind of door?", "A house with only a name")
    tab.type("Subscriber's name", "Mrs Ash")
    for (name, rule) in [
      ("2nd House", "has to start with a letter"),
      ("Rose, The", "can't have a comma"),
      ("The Old Methodist Chapel and Schoolhouses", "can have up to 40 characters"),
    ] {
      tab.type("House name", name)
      tab.click("Add")
      expect tab.is_visible("A house name or a flat's label {rule}.")
    }

    tab.type("House name", "Rose Cottage")
    tab.click("Add")
    tab.click("Done")
    expect tab.texts(css("td strong")).sorted()
      == ["Flat 2, 9 Mill Lane", "Rose Cottage, Mill Lane"]
  })
}

test "a new flat or house goes after those that are there, and a twin is refused"
    with scenarios, test_tabs {
  in_lane_with_names(v => {
    tab = v.office.open_tab("/addresses")
    tab.click("Add a household")
    tab.type("What kind of door?", "A flat")
    for (number, label) in [("9", "FLAT-1"), ("17", "Flat 1")] {
      tab.type("House number", number)
      tab.type("Flat's label", label)
      tab.type("Subscriber's name", "Mr Oak")
      tab.click("Add")
      expect tab.is_visible("Flat 1, 9 Mill Lane is already on the list.") == (number == "9")
    }

    tab.type("What kind of door?", "A house with only a name")
    for (name, after) in [("the forge", "3"), ("Ash House", "17")] {
      tab.type("House name", name)
      tab.type("After which number?", after)
      tab.type("Subscriber's name", "Mr Oak")
      tab.click("Add")
      expect tab.is_visible("The Forge, Mill Lane is already on the list.") == (after == "3")
    }

    tab.click("Done")
    expect tab.texts(css("td strong")).join("; ").replace(" Mill Lane", "")
      == "3; 4; 9; Flat 1, 9; Flat 2, 9; 17; Flat 1, 17; Rose Cottage,; Ash House,; 17A; 41; Mill House,; The Forge,; Rose and Crown,"
    expect tab.texts(css(".place")) == ["After 17", "After 17", "After 41", "No place", "No place"]
  })
}

test "the secretary places a house, and clears another's place" with scenarios, test_tabs {
  in_lane_with_names(v => {
    tab = v.office.open_tab("/addresses")
    for (name, after) in [("The Forge", " 5a"), ("Rose Cottage", "")] {
      tab.click("Change {name}, Mill Lane")
      tab.click("Edit")
      tab.type("After which number?", "five")
      tab.click("Save")
      expect tab.is_visible("Enter a number such as 17 or 17A, or leave it blank.")
      tab.type("After which number?", after)
      tab.click("Save")
    }

    expect tab.texts(css("td:has(.place)")) == [
      "The Forge, Mill Lane After 5A",
      "Mill House, Mill Lane After 41",
      "Rose Cottage, Mill Lane No place",
      "Rose and Crown, Mill Lane No place",
    ]
  })
}

test "only a secretary gives a place, and only to a named house" with scenarios {
  in_lane_with_names(v => {
    as_it_was = v.office.send(Server.households.list())
    expect v.ann.send(placing(v.office, v.mill, "The Forge", "5")) fails e and e.kind is :forbidden
    for door in ["3", "9 Flat 1"] {
      expect v.office.send(placing(v.office, v.mill, door, "5")) fails e
        and e.message == "Only a house with no number can be placed after one."
    }

    expect subscribe(v.office, v.mill, "7 after 5") fails e and e.kind is :invalid
    expect v.office.send(Server.households.list()) == as_it_was
  })
}
