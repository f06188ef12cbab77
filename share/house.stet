// House numbers, such as 17 and 17A, and how people write them.

pub type Number = Int where 1 <= it <= 9999
pub type Letter = Int where 0 <= it <= 26  // 0 for no letter, 1 for A, and so on

// Houses compare in the order that they're passed: 17, 17A, 17B, 18.
pub data House { number: Number, letter: Letter = 0 }

pub House is Ordered

pub fn House.is_odd(self) -> Bool { @number % 2 == 1 }

pub fn House.label(self) -> Text {
  if @letter == 0 { "{@number}" } else { "{@number}{Char(u8('A') + u8(@letter - 1))}" }
}

pub fn parse(text: Str) -> House? {
  typed = text.trim().upper_ascii()
  last = try typed.bytes.last()
  letter = if last is 'A'..='Z' { Int(last - 'A') + 1 } else { 0 }
  digits = if letter == 0 { typed[..] } else { typed.first_bytes(typed.size - 1) }
  House { number: try Number.of(try digits.parse_digits(10)), letter }
}

// Reads a list such as "17, 23a and 25". It's none if any of it isn't a house number.
pub fn parse_list(text: Str) -> List<House>? {
  var houses = List<House>()
  for word in text.lower_ascii().replace(",", " ").words() {
    if word == "and" or word == "&" { continue }
    found = try parse(word)
    if not houses.has(found) { houses.push(found) }
  }

  houses.sorted()
}

// Writes a list such as "17, 23A and 25".
pub fn list(houses: [House]) -> Text {
  labels = houses.map(it => it.label())
  if labels.size < 2 { return labels.join("") }
  "{labels[..labels.size - 1].join(", ")} and {labels[labels.size - 1]}"
}
