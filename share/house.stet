// The doors of a street, such as 17, 17A, 9 Flat 2 and Rose Cottage, and how people write them.
// README.md's "The code" tells a House from a Home, a Household, a Listing and a Door.
import unicode
import ./spelling

pub type Number = Int where 0 <= it <= 9999       // 0 for a named house
pub type Letter = Int where 0 <= it <= 26         // 0 for no letter, 1 for A, and so on
pub type Name = Text where it.char_count() <= 40  // a flat's label or a house's name, if any

// Plain numbers compare in the order that they're passed: 17, 17A, 17B, 18. Where there are
// flats or named houses, home.stet has the street's order.
pub data House { number: Number, letter: Letter = 0, name: Name = "" }
  where number > 0 or (letter == 0 and name != "")

pub House is Ordered

pub type HouseNumber = House where it.name == ""

pub fn House.is_named(self) -> Bool { @number == 0 }
pub fn House.is_flat(self) -> Bool { @number > 0 and @name != "" }

// Such as "17A". A flat's label isn't part of it.
pub fn House.number_label(self) -> Text {
  if @letter == 0 { "{@number}" } else { "{@number}{Char(u8('A') + u8(@letter - 1))}" }
}

pub fn House.label(self) -> Text {
  if @is_named() { return @name }
  if @is_flat() { "{@number_label()} {@name}" } else { @number_label() }
}

// Such as "Number 17", to begin a sentence.
pub fn House.title(self) -> Text {
  if @is_named() { @name } else { "Number {@label()}" }
}

// As it's written on an envelope.
pub fn House.on(self, street: Str) -> Text {
  if @is_named() { return "{@name}, {street}" }
  if @is_flat() { "{@name}, {@number_label()} {street}" } else { "{@number_label()} {street}" }
}

// It's the same for every way of typing one door. `name_key` is "" for a plain number.
pub data Spelling { number: Int, letter: Int, name_key: Text }

pub Spelling is Ordered

pub fn House.spelling(self) -> Spelling {
  name_key = if @name == "" { "" } else { spelling.key(@name) }
  Spelling { number: @number, letter: @letter, name_key }
}

pub fn parse(text: Str) -> HouseNumber? {
  typed = text.trim().upper_ascii()
  last = try typed.bytes.last()
  letter = if last is 'A'..='Z' { Int(last - 'A') + 1 } else { 0 }
  digits = if letter == 0 { typed[..] } else { typed.first_bytes(typed.size - 1) }
  number = try Number.of(try digits.parse_digits(10))
  if number == 0 { none } else { House { number, letter } }
}

// `rule` finishes a sentence that begins "A house name or a flat's label".
pub data BadName { rule: Text }

pub fn parse_name(text: Str) -> Name fails BadName {
  claim if succeeds { result != "" }

  name = unicode.words(text).join(" ")

  // A few letters are invisible or look like apostrophes, and a name's key leaves those out.
  if name == "" or not starts_with_a_letter(name) or not starts_with_a_letter(spelling.key(name)) {
    fail BadName { rule: "has to start with a letter" }
  }

  if name.has(',') { fail BadName { rule: "can't have a comma" } }
  Name.of(name) else fail BadName { rule: "can have up to 40 characters" }
}

// Reads a door from its number and its name, of which a flat has both and any other door one. It's
// none if the number isn't one.
pub fn parse_door(number: Str, name: Str) -> House? fails BadName {
  claim if succeeds and result is some(door) { (door.name == "") == (name == "") }

  if number == "" and name != "" { return House { number: 0, name: parse_name(name) } }
  numbered = try parse(number)
  if name == "" { numbered } else { House { ..numbered, name: parse_name(name) } }
}

pub fn starts_with_a_letter(text: Str) -> Bool {
  not unicode.split_prefix_where(text, unicode.is_letter).0.is_empty()
}

// Reads a list such as "17, 23a and 25". It's none if any of it isn't a house number.
pub fn parse_list(text: Str) -> List<House>? {
  var houses = List<House>()
  for word in text.lower_ascii().replace(",", " ").words() {
    if word == "and" or word == "&" { continue }
    found = try parse(word)
    if not houses.has(found) { houses.push(found) }
  }

  houses.sorted()
}

// Writes a list such as "17, 23A and 25".
pub fn list(houses: [House]) -> Text { join_with_and(houses.map(it => it.label())) }

pub fn join_with_and(labels: [Text]) -> Text {
  if labels.size < 2 { return labels.join("") }
  "{labels[..labels.size - 1].join(", ")} and {labels[labels.size - 1]}"
}
