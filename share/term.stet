// What a volunteer says for an end of a walk, or for an exception: "9", "9 itself", "9 Flat 2" or
// "Rose Cottage".
import unicode
import ./home { Home }
import ./house
import ./house { House, Letter, Name, Number }

// It's saved as a House is, so the walks of an earlier release read as plain numbers.
pub data Term { number: Number, letter: Letter = 0, name: Name = "", is_itself: Bool = false }
  where (number > 0 or (letter == 0 and name != "")) and (name == "" or not is_itself)

pub Term is Ordered

pub fn Term.new(door: House) -> Term {
  Term { number: door.number, letter: door.letter, name: door.name }
}

pub fn Term.house(self) -> House { House { number: @number, letter: @letter, name: @name } }

pub fn Term.takes_flats(self) -> Bool { @name == "" and not @is_itself }

pub fn Term.stands_for(self, door: House) -> Bool {
  spec is_its_flat = door.is_flat() and door.number == @number and door.letter == @letter
  claim result == (door == @house() or (@name == "" and not @is_itself and is_its_flat))

  door.number == @number and door.letter == @letter and (@takes_flats() or door.name == @name)
}

// The plainest way to name this door and no other.
pub fn just(door: House, subscribers: [Home]) -> Term {
  claim result.house() == door
  claim every other in subscribers { result.stands_for(other.house) == (other.house == door) }

  plain = Term(door)
  is_itself = door.name == ""
    and subscribers.any(other => other.house.is_flat() and plain.stands_for(other.house))
  Term { ..plain, is_itself }
}

// Where it is on the street. A number needn't subscribe, but a flat or a named house has to.
pub fn Term.home_among(self, subscribers: [Home]) -> Home? {
  door = @house()
  if @name == "" { Home { house: door } } else { subscribers.first_where(it => it.house == door) }
}

// As it's typed. A flat may be called Itself, or a house And, and quotes then tell them apart.
pub fn Term.label(self) -> Text {
  door = @house()
  if @is_itself { return "{door.label()} itself" }
  if @name == "" or parse_list(door.label()) == [self] { return door.label() }
  if door.is_named() { "'{@name}'" } else { "{door.number_label()} '{@name}'" }
}

// Writes what `parse_list` reads.
pub fn typed_list(terms: [Term]) -> Text { terms.map(it => it.label()).join(", ") }

pub fn parse(text: Str) -> Term? {
  words = unicode.words(text)
  number = house.parse(try words.first())
    else return Term(House { number: 0, name: try name_in(words.join(" ")) })
  rest = words[1..].join(" ")
  if rest == "" { return Term(number) }
  if rest.lower_ascii() == "itself" { return Term { ..Term(number), is_itself: true } }
  Term(House { ..number, name: try name_in(rest) })
}

fn name_in(text: Str) -> Name? {
  claim result != ""

  unquoted = unicode.trim_where(text, c => c is '\'' | '‘' | '’')
  house.parse_name(if text.starts_with(unquoted) { text } else { unquoted }) catch _ { return none }
}

// A name may have "and" in it, so only plain numbers can do without commas between them.
pub fn parse_list(text: Str) -> List<Term>? {
  var terms = List<Term>()
  for piece in text.split(',') {
    if house.parse_list(piece) is some(numbers) {
      terms.append(numbers.map(it => Term(it)))
    } else {
      terms.push(try parse(piece))
    }
  }

  terms
}

// Gives each label and name the spelling that it has on the street, if it's there.
pub fn respelled(terms: [Term], subscribers: [Home]) -> List<Term> {
  if terms.all(term => term.name == "") { return terms.list() }
  known = Map.of(subscribers, it => (it.house.spelling(), copy it.house))
  terms.map(term => {
    if term.name != "" and known.get(term.house().spelling()) is some(door) {
      Term(door)
    } else {
      term
    }
  })
}
