pub fn one(text: Str) -> House { parse(text) else panic("not a house number") }
pub fn several(text: Str) -> List<House> { parse_list(text) else panic("not house numbers") }

expect parse(" 17a ") == House { number: 17, letter: 1 }
expect parse("9999Z") == House { number: 9999, letter: 26 }
expect list(several("25,17a 17 And 9, 17")) == "9, 17, 17A and 25"
expect list(several("4")) == "4" and list(several(" ")) == ""

test "what isn't a house number is refused" {
  expect parse(each("", "A", "0", "-3", "+3", "10000", "1.5", "3AB", "é", "99999999999999999999"))
    is none
  expect parse_list(each("17-21", "17 to 21", "17, x")) is none
}

test "a list of houses reads back as it was written" (houses: List<House>) {
  var distinct = List<House>()
  for it in houses.sorted() {
    if not distinct.has(it) { distinct.push(it) }
  }

  expect parse_list(list(houses)) == distinct
}
