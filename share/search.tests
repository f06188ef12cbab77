import time
import ./house { House, one }
import ./round { Issue }

fn door_at(label: Str, note: Str = "") -> Door {
  Door {
    house: one(label),
    place: none,
    serial: 0,
    status: :missed,
    people: [],
    note,
    is_new: false,
  }
}

fn street_of(name: Str, doors: List<Door>) -> Street {
  Street { id: name, name, numbering: :odd_and_even, doors, stretches: [], last_serial: 0 }
}

fn board_of(streets: List<Street>) -> Board {
  issue = Issue { title: "Spring", due: time.Date.parse("2027-03-08") else panic("not a date") }
  Board { round_id: "spring", issue, closed_at: none, streets }
}

fn addresses_found(typed: Str) -> Text {
  board = board_of([
    street_of("2nd Avenue", [door_at("17"), door_at("Tŷ Gwyn", note: "Ring twice (back door)")]),
    street_of("St. Mary’s Close", [
      door_at("9 Flat 2"),
      door_at("17", note: "Side-gate,\nby the 24ft oak"),
      Door { ..door_at("Rose Cottage"), place: House { number: 17 } },
      door_at("17A"),
      door_at("170", note: "Box ١٢"),
    ]),
  ])

  var names = Names()
  names[Address { street_id: "2nd Avenue", house: one("17") }.key()] = "Mr O'Brien"
  find(index(board, names), words_of(typed)).shown.map(it => copy it.address).join("; ")
}

test "each typed word has to start a word of the address, the note or the name, in any order" {
  (typed, found) = each(
    ("cot ros", "Rose Cottage, St. Mary’s Close"),
    ("rose rose r", "Rose Cottage, St. Mary’s Close"),
    ("oak clo 17", "17 St. Mary’s Close"),
    ("ave mr", "17 2nd Avenue"),
    ("ottage", ""),
    ("roses", ""),
    ("rose oak", ""),
    ("mr close", ""),  // He lives at the other 17.
  )
  expect addresses_found(typed) == found
}

test "a word that begins with a digit has to be whole, and a house's place isn't a word" {
  (typed, found) = each(
    ("17", "17 2nd Avenue; 17 St. Mary’s Close"),
    ("17a", "17A St. Mary’s Close"),
    ("2", "Flat 2, 9 St. Mary’s Close"),
    ("2ND gwyn", "Tŷ Gwyn, 2nd Avenue"),
    ("١٢", "170 St. Mary’s Close"),
  )
  expect addresses_found(typed) == found
  expect addresses_found(each("1", "0", "2n", "24", "١", "rose 17")) == ""
}

test "case, spacing and apostrophes are ignored, and accents count" {
  (typed, found) = each(
    ("OBRIEN", "17 2nd Avenue"),
    ("Mr.o’bri", "17 2nd Avenue"),
    ("st marys\u{a0}FLAT-2", "Flat 2, 9 St. Mary’s Close"),
    ("gate by", "17 St. Mary’s Close"),
    ("TY\u{302}", "Tŷ Gwyn, 2nd Avenue"),
    ("(back", "Tŷ Gwyn, 2nd Avenue"),
    ("back", "Tŷ Gwyn, 2nd Avenue"),
    ("#\u{fe0f}\u{20e3}door/twice", "Tŷ Gwyn, 2nd Avenue"),
  )
  expect addresses_found(typed) == found
  expect addresses_found(each("brien", "sidegate", "ty")) == ""
  expect words_of(each("", " \t ", "...", "- ' ,", "(/)", "\u{200b}")).is_empty()
}

// The last two are Greek accents, which Unicode counts as the same as ` and ´.
const apostrophes = "'‘’‛ʼʹ′`´＇\u{1fef}\u{1ffd}"

test "every punctuation mark and symbol separates words as a space does, but for apostrophes" {
  ranges = unicode.category_ranges(each("P", "S")) else panic("that's a category")
  for range in ranges.chunks(2) {
    for code in range[0]..=range[1] {
      mark = Char.of(u32(code)) else panic("that's a character")
      words = words_of("{mark}Ash{mark}Birch{mark}").join(" ")
      expect words == if apostrophes.contains("{mark}") { "ashbirch" } else { "ash birch" }
    }
  }
}

test "the first 50 are shown, across streets, and the rest are counted" {
  (count, shown, more) = each((19, 49, 0), (20, 50, 0), (21, 50, 1), (70, 50, 50))
  board = board_of([
    street_of("Long Lane", List.filled_by(30, i => door_at("{i + 1}"))),
    street_of("Long Road", List.filled_by(count, i => door_at("{i + 1}"))),
    street_of("Mill Lane", [door_at("1")]),
  ])

  found = find(index(board, Names()), ["long"])
  expect (found.shown.size, found.more) == (shown, more)
  expect found.shown[0].address == "1 Long Lane"
  expect found.shown.last()?.address == "{shown - 30} Long Road"
}

test "a door is found by whatever its street or its note says" (street: Text, note: Text) {
  entries = index(board_of([street_of(street, [door_at("9 Flat 2", note)])]), Names())
  for typed in [street, note, entries[0].address] {
    expect find(entries, words_of(typed)).shown.size == 1
  }
}
