import test_tabs { css }
import server/scenarios { TestClient }
import ../share/house { one, several }
import ./main { play }
import ./people { secretary }
import ./streets

// Adds a street with a subscriber at each of these numbers, and returns its id.
pub fn add_street(office: TestClient, name: Str, numbers: Str) -> Text {
  id = office.send(Server.streets.add(streets.Details { name }))
  for door in several(numbers) { subscribe(office, id, door.label()) }
  id
}

pub fn subscribe(office: TestClient, street_id: Str, number: Str, note: Str = "") {
  office.send(Server.households.add(street_id, number, Details { name: "Mrs Ash", note }))
}

// The door is written as "17A", "9 Flat 2" or "Rose Cottage".
pub fn add_door(office: TestClient, street_id: Str, door: Str) {
  house = one(door)
  number = if house.is_named() { "" } else { house.number_label() }
  office.send(Server.households.add(street_id, number, Details { name: "Mrs Ash" }, house.name))
}

pub fn unsubscribe(office: TestClient, street_id: Str, number: Str) {
  address = Address { street_id, house: one(number) }
  everyone = office.send(Server.households.list())
  found = everyone.first_where(it => it.address == address) else panic("not listed")
  office.send(Server.households.remove(Seen.of(found)))
}

test "a door is listed once, on a street that exists" with scenarios {
  play(() => {
    office = secretary()
    mill = add_street(office, "Mill Lane", "17 17A")
    _ = add_street(office, "The Green", "17")
    expect subscribe(office, mill, "017a") fails e
      and e.message == "17A Mill Lane is already on the list."
    expect subscribe(office, mill, "Rose Cottage") fails e
      and e.message.starts_with("Enter a house number")
    expect subscribe(office, "nowhere", "1") fails e and e.kind is :not_found
    expect office.send(Server.households.list()).size == 3
  })
}

test "a screen that's out of date can't overwrite or remove a household" with scenarios {
  play(() => {
    office = secretary()
    _ = add_street(office, "Mill Lane", "3")
    seen = copy office.send(Server.households.list())[0]
    _ = office.send(Server.households.change(seen.address, Edit.of(seen.details, Details {
      name: "Mr Birch",
    })))

    late_edit = Edit.of(seen.details, Details { name: "Dr Cole" })
    expect office.send(Server.households.change(seen.address, late_edit)) fails e
      and e.code == "changed_elsewhere"
    expect office.send(Server.households.remove(Seen.of(seen))) fails e
      and e.code == "changed_elsewhere"
    expect office.send(Server.households.list())[0].details.name == "Mr Birch"
  })
}

test "the secretary adds a street and its households, edits one and removes another"
    with scenarios, test_tabs {
  play(() => {
    tab = secretary().open_tab("/addresses")
    expect tab.is_visible("Start with a street")
    tab.click("Add a street")
    tab.type("Street name", "Mil Lane")
    tab.click("Save")
    tab.click("Add a household")
    for number in ["10", "9a", "9", "9"] {
      tab.type("House number", number)
      tab.type("Subscriber's name", "Mrs Ash")
      tab.click("Add")
    }

    expect tab.is_visible("9 Mil Lane is already on the list.")
    tab.click("Done")
    expect tab.texts(css("td strong")) == ["9 Mil Lane", "9A Mil Lane", "10 Mil Lane"]

    tab.click("Edit Mil Lane")
    tab.type("Street name", "Mill Lane")
    tab.click("Save")
    tab.click("Change 10 Mill Lane")
    tab.click("Edit")
    tab.type("Note for volunteers", "Side gate")
    tab.click("Save")
    expect tab.is_visible("Side gate")

    tab.click("Change 9 Mill Lane")
    tab.click("Remove")
    tab.click("Remove it")
    expect tab.texts(css("td strong")) == ["9A Mill Lane", "10 Mill Lane"]
    expect tab.texts(css("aside li small")) == ["2 households"]
  })
}

// ## Flats and named houses

test "two flats at one number can't share a label, nor two houses on one street a name"
    with scenarios {
  play(() => {
    office = secretary()
    (mill, back) = (add_street(office, "Mill Lane", ""), add_street(office, "Back Lane", ""))
    for door in ["9 Flat 1", "9", "9A Flat 1", "Flat 1", "St Mary's"] {
      for street in [mill, back] { add_door(office, street, door) }
    }

    expect add_door(office, mill, "09 FLAT-1") fails e
      and e.message == "Flat 1, 9 Mill Lane is already on the list."
    expect add_door(office, mill, "st. marys") fails e
      and e.message == "St Mary's, Mill Lane is already on the list."

    unsubscribe(office, mill, "9")
    unsubscribe(office, mill, "St Mary's")
    add_door(office, mill, "St Marys")
    expect office.send(Server.households.list()).size == 9
  })
}

test "the form adds a flat and a named house, and says why it refuses a name"
    with scenarios, test_tabs {
  play(() => {
    office = secretary()
    _ = add_street(office, "Mill Lane", "")
    tab = office.open_tab("/addresses")
    tab.click("Add a household")
    tab.type("What kind of door?", "A flat")
    tab.type("House number", "9")
    tab.type("Flat's label", "Flat 2")
    tab.type("Subscriber's name", "Mr Oak")
    tab.click("Add")

    tab.type("What kind of door?", "A house with only a name")
    tab.type("Subscriber's name", "Mrs Ash")
    for (name, rule) in [
      ("2nd House", "has to start with a letter"),
      ("Rose, The", "can't have a comma"),
      ("The Old Methodist Chapel and Schoolhouses", "can have up to 40 characters"),
    ] {
      tab.type("House name", name)
      tab.click("Add")
      expect tab.is_visible("A house name or a flat's label {rule}.")
    }

    tab.type("House name", "Rose Cottage")
    tab.click("Add")
    tab.click("Done")
    expect tab.texts(css("td strong")).sorted()
      == ["Flat 2, 9 Mill Lane", "Rose Cottage, Mill Lane"]
  })
}
