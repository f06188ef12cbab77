import ./house
import ./house { one }

// A street's subscribers, such as "9, 9 Flat 1, Rose Cottage after 17", as if they were added in
// that order. Plain numbers need no commas.
pub fn homes(text: Str) -> List<Home> {
  if house.parse_list(text) is some(numbers) { return numbers.map(house => Home { house }) }
  var added = List<Home>()
  for door in text.split(',') {
    (name, place) = door.cut_text(" after ")
    added.push(Home { house: one(name), place: house.parse(place else ""), serial: added.size + 1 })
  }

  added.sorted_by(home => home.position())
}

expect house.list(
  homes(
    "Zion, Yew after 17, 17A, 17 Top, Elm after 17A, 9999Z, Ash, Box after 17, 17 Base, 17, Oak after 5"
  ).map(it => it.house)
) == "Oak, 17, 17 Top, 17 Base, Yew, Box, 17A, Elm, 9999Z, Zion and Ash"
