// Such as "17A", "9 Flat 2" or "Rose Cottage".
pub fn one(text: Str) -> House {
  (first, rest) = text.trim().cut(' ')
  number = parse(first) else return House { number: 0, name: text.trim() }
  House { ..number, name: rest else "" }
}

// Plain numbers are put in order. Any other list has commas, and stays as it's written.
pub fn several(text: Str) -> List<House> { parse_list(text) else text.split(',').list().map(one) }

expect parse(" 17a ") == House { number: 17, letter: 1 }
expect parse("9999Z") == House { number: 9999, letter: 26 }
expect list(several("25,17a 17 And 9, 17")) == "9, 17, 17A and 25"
expect list(several("4")) == "4" and list(several(" ")) == ""

test "what isn't a house number is refused" {
  expect parse(each("", "A", "0", "-3", "+3", "10000", "1.5", "3AB", "é", "99999999999999999999"))
    is none
  expect parse_list(each("17-21", "17 to 21", "17, x")) is none
}

type Positive = Int where 1 <= it <= 9999

test "a list of house numbers reads back as it was written" (numbers: List<(Positive, Letter)>) {
  houses = numbers.map(((number, letter)) => House { number, letter })
  var distinct = List<House>()
  for it in houses.sorted() {
    if not distinct.has(it) { distinct.push(it) }
  }

  expect parse_list(list(houses)) == distinct
}

expect several("17A, 9 Flat 2, Rose Cottage").map(it => it.on("Mill Lane"))
  == ["17A Mill Lane", "Flat 2, 9 Mill Lane", "Rose Cottage, Mill Lane"]

expect parse_door("9a", "") == one("9A") and parse_door("9", " Flat  2") == one("9 Flat 2")
expect parse_door("", "Rose Cottage") == one("Rose Cottage")

// A bad number is noticed before a bad name.
expect parse_door(each("", " ", "nine"), "") is none and parse_door("nine", "2nd") is none

expect parse_name(" Tŷ \t Gwyn\n") == "Tŷ Gwyn" and parse_name("é".repeat(40)) == "é".repeat(40)

test "a name starts with a letter that can be seen, and has up to 40 characters and no comma" {
  expect parse_name(each("", " ", "2nd House", "'Rose'", "\u{2bc}", "\u{3164}9")) fails BadName {
    rule: "has to start with a letter",
  }

  expect parse_name("Rose, The") fails BadName { rule: "can't have a comma" }
  expect parse_name("é".repeat(41)) fails BadName { rule: "can have up to 40 characters" }
}
