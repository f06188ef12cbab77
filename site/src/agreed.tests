import ../../share/home { homes }
import ../../share/walk { along }

fn street_with(doors: Str) -> Street {
  Street {
    id: "mill",
    name: "Mill Lane",
    numbering: :odd_and_even,
    doors: homes(doors).map(it => Door {
      house: it.house,
      place: it.place,
      serial: if it.house.name == "" { 0 } else { it.serial },
      status: :missed,
      people: [],
      note: "",
      is_new: false,
    }),
    stretches: [],
    last_serial: homes(doors).size,
  }
}

fn from_3_to_ash(street: Street) -> Route {
  along(:odd, "3", "Ash").route(street.homes()) else panic("no Ash")
}

test "households from before there were serials are told apart" {
  before = street_with("1, 3, 3A, 5, 5Z, 7, Ash after 5")
  after = street_with("1, 3, 3A, 5, 5Z, 7, Ash after 1")
  agreed = parse(Agreed(before, from_3_to_ash(before)).text()) else panic("it doesn't read back")
  expect agreed.changes(before, from_3_to_ash(before)) == Changes {}
  expect agreed.changes(after, from_3_to_ash(after)).gone_out.map(it => it.label()) == ["3A", "5"]
}

test "a door's id is as an earlier release wrote it in the address" {
  street = street_with("1, 3, 3A, 5, Ash after 5")
  expect Agreed(street, from_3_to_ash(street)).text() == "odd_and_even.5.-135.53.1.86"
}

test "what's agreed reads back from the address" (
  ids: List<i32>,
  last_serial: u32,
  numbering: Numbering,
) {
  agreed = Agreed { doors: ids.map(it => Int(it)), last_serial, numbering }
  expect parse(agreed.text()) == agreed
}

expect parse(
  each("", "in_sequence", "odd.1", "in_sequence.1.x", "in_sequence.1.9223372036854775807.1")
) is none
