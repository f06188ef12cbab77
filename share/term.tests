import ./home { homes }
import ./house { one, several }

pub fn said(text: Str) -> Term { parse(text) else panic("not a term") }

fn stood_for(text: Str) -> Text {
  doors = several("9, 9 Flat 1, 9 Flat 2, 9A, 9A Flat 1, 19, Flat 1")
  house.list(doors.filter(door => said(text).stands_for(door)))
}

expect stood_for("9") == "9, 9 Flat 1 and 9 Flat 2"
expect stood_for(" 9  ITSELF") == "9"
expect stood_for("9a") == "9A and 9A Flat 1"
expect stood_for("9 Flat 1") == "9 Flat 1" and stood_for("Flat 1") == "Flat 1"
expect stood_for("9 ‘Flat 2’") == "9 Flat 2"

test "what's neither a number, a flat nor a name is refused" {
  expect parse(each("", "0", "5-17", "9 10", "2nd House", "9 2nd floor", "Rose, The", "''")) is none
}

expect parse_list("3 and 5 7, 9 itself,, Rose and Crown, and 11")?.map(it => it.label())
  == ["3", "5", "7", "9 itself", "Rose and Crown", "11"]

test "a list of numbers reads as it does without flats and names" (words: List<Word>) {
  text = words.map(it => it.text).join(" ")
  numbers = house.parse_list(text) else return
  expect parse_list(text).map(terms => Set.of(terms)) == Set.of(numbers.map(it => Term(it)))
}

table Word   | text: Str {
  nine       | "9"
  lettered   | "17a"
  comma      | ","
  and_word   | "and"
  ampersand  | "&"
  itself     | "Itself"
  rose       | "Rose"
  apostrophe | "Jones'"
}

test "any flat or house reads back as it's written, whatever it's called" (words: List<Word>) {
  name = house.parse_name(words.map(it => it.text).join(" ")) catch _ { return }
  term = Term { number: each(0, 9), name }
  expect parse(term.label()) == term
  expect parse_list(typed_list([term, said("3"), term])) == [term, said("3"), term]
}

expect ["Itself", "And 11"].map(name => Term { number: 9, name }.label())
  == ["9 'Itself'", "9 'And 11'"]

test "a tap's term says “itself” only where there are flats" {
  street = homes("9, 9 Flat 1, 17, Rose Cottage after 17")
  expect street.map(it => just(it.house, street).label())
    == ["9 itself", "9 Flat 1", "17", "Rose Cottage"]
}

test "a name is found however it's typed" {
  typed = ["9 FLAT-1", "rose  cottage", "9 itself", "Ivy Cottage"].map(said)
  expect typed_list(respelled(typed, homes("9, 9 Flat 1, Rose Cottage")))
    == "9 Flat 1, Rose Cottage, 9 itself, Ivy Cottage"
}
