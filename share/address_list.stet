// Reads a list of households that's been typed, or pasted from a spreadsheet.
import calls
import csv
import unicode
import ./address { Note, StreetName, SubscriberName }
import ./house
import ./house { House, HouseNumber, Spelling }
import ./spelling

pub data Line {
  house: House,
  street: StreetName,
  name: SubscriberName,
  note: Note,
  place: HouseNumber? = none,
}

// Each line is an address, a name and, if the list `has_notes`, perhaps a note. The house number
// may have a cell to itself. If the list `has_names`, an address may begin with a flat's label or a
// house's name.
pub fn parse(text: Str, has_notes: Bool, has_names: Bool = false) -> List<Line>
    fails calls.CallError {
  claim if succeeds and not has_notes {
    every line in result { line.note == "" }
  }

  claim if succeeds and not has_names {
    every line in result { line.house.name == "" }
  }

  var lines = List<Line>()
  for index, line in text.lines() {
    if line.replace(",", "").is_blank() { continue }
    lines.push(parse_line(line, has_notes, has_names) catch problem {
      fail calls.invalid("Line {index + 1}: {problem.message}")
    })
  }

  lines
}

pub data NewStreet { name: Text, houses: Set<Spelling> = Set() }

// The streets that these lines will add to the `listed` ones, each as it's first spelled.
pub fn new_streets(lines: [Line], listed: [Text]) -> List<NewStreet> fails calls.CallError {
  known = Set.of(listed.map(name => spelling.key(name)))
  var found = Map<Text, NewStreet>()
  for line in lines {
    key = spelling.key(line.street)
    if known.has(key) { continue }
    if not found.has(key) { check_new_street(line.street) }
    edit street = found.get_or_insert(key, NewStreet { name: line.street })
    _ = street.houses.add(line.house.spelling())
  }

  found.values()
}

pub fn check_new_street(name: Str) fails calls.CallError {
  if starts_like_a_number(name) {
    fail calls.invalid(
      "“{name}” looks as if it starts with part of a house number. Give each household one number with no space in it, such as 17A. If that's really the street's name, add the street first."
    )
  }
}

// Whether this may be the rest of a house number, as in "17 A Mill Lane" or "17 and 19 Mill Lane".
fn starts_like_a_number(name: Str) -> Bool {
  word = unicode.lower(unicode.words(name).first() else return false)
  word == "and" or word == "to" or word.chars.list().count(c => unicode.is_letter(c)) < 2
}

const no_number = "start with a house number, such as 17 or 17A."

fn parse_line(line: Str, has_notes: Bool, has_names: Bool) -> Line fails calls.CallError {
  is_row = line.has('\t')
  var cells = if is_row { pasted_cells(line) } else { typed_cells(line) }
  while cells.last() == "" { _ = cells.pop() }
  named = take_name(edit cells, is_row, has_names)
  give_number_a_cell(edit cells, is_optional: named is not none)
  parsed = house.parse_door(cells.first() else "", named?.name else "") catch bad {
    fail calls.invalid("a house name or a flat's label {bad.rule}.")
  }

  if cells.size > 4 {
    fail calls.invalid(
      "there's more here than an address, a name and a note. Put quotes around anything that has a comma."
    )
  }

  door = parsed else fail calls.invalid(no_number)
  if door.is_flat() and named?.place is not none {
    fail calls.invalid("a flat is at its number, so it can't be placed after another.")
  }

  cells.grow_by(4 - cells.size, "")
  Line {
    house: door,
    place: named?.place,
    street: StreetName.of(cells[1])
      else fail calls.invalid("give the street, in up to 60 characters."),
    name: SubscriberName.of(cells[2])
      else fail calls.invalid("give the subscriber's name, in up to 100 characters."),
    note: note_in(cells[3], has_notes),
  }
}

// The cell may as well be half of a name, or an email address, and only the secretary can tell.
fn note_in(cell: Str, has_notes: Bool) -> Note fails calls.CallError {
  if cell != "" and not has_notes {
    fail calls.invalid(
      "there's something after the name. If it's a note for every volunteer, tick the box. If not, take it out, or put quotes around a name that has a comma."
    )
  }

  Note.of(cell) else fail calls.invalid("keep the note to 200 characters.")
}

// A flat's label, or a house's name and perhaps its place. The name is as it was typed.
data Named { name: Text, place: HouseNumber? }

// Takes that off the front of a line. The cell may as well be a subscriber's name, and only the
// secretary can tell.
fn take_name(edit cells: List<Text>, is_row: Bool, has_names: Bool) -> Named?
    fails calls.CallError {
  claim if succeeds and not has_names { result is none }

  if not house.starts_with_a_letter(try cells.first()) { return none }
  if not has_names {
    fail calls.invalid(
      "{no_number} If the list has house names or flats that every volunteer will see, tick the box for those."
    )
  }

  first = cells.remove(0)

  // A spreadsheet may have the whole address in one cell.
  if is_row and first.cut(',') is (name, some(rest)) {
    cells.insert(0, unicode.trim(rest))
    return read_named(unicode.trim(name))
  }

  read_named(first)
}

// Such as "Flat 2" or "Rose Cottage (after 17)".
fn read_named(text: Str) -> Named fails calls.CallError {
  (before, bracketed) = text.cut_last('(')
  inside = (bracketed else "").lower_ascii()
  if inside.trim().strip_prefix("after") is some(rest) and not house.starts_with_a_letter(rest) {
    place = house.parse(unicode.trim(rest.strip_suffix(")") else rest))
      else fail calls.invalid("give a house's place as a number, such as (after 17).")
    return Named { name: before, place }
  }

  Named { name: text, place: none }
}

// Splits "17 Mill Lane" in two. Where a number is optional and isn't there, its cell is left blank.
fn give_number_a_cell(edit cells: List<Text>, is_optional: Bool) {
  first = copy (cells.first() else return)
  (number, rest) = first.cut(' ')
  if is_optional and house.parse(number) is none { return cells.insert(0, "") }
  if rest is some(street) {
    cells[0] = street.trim()
    cells.insert(0, number)
  }
}

// A spreadsheet puts tabs between its cells, and leaves the quotation marks inside them as they
// are.
fn pasted_cells(line: Str) -> List<Text> fails calls.CallError {
  split(line, '\t', :allow_stray).map(cell => Text(unicode.trim(cell)))
}

// Here a stray quotation mark may mean that a name has been cut at its comma, and has spilled into
// the note that volunteers see. So plain ones go around a whole cell, and curly ones have to close.
fn typed_cells(line: Str) -> List<Text> fails calls.CallError {
  var cells = List<Text>(), pieces = List<Text>(), is_in_curly_quotes = false
  for piece in split(line, ',', :strict) {
    for c in piece.chars {
      if c is '“' | '”' { is_in_curly_quotes = c == '“' }
    }

    pieces.push(piece)
    if is_in_curly_quotes { continue }
    cell = Text(unicode.trim(pieces.join(",")))
    cells.push(if pieces.size > 1 { without_curly_quotes(cell) } else { cell })
    pieces.clear()
  }

  if is_in_curly_quotes { fail calls.invalid(unclear_quotes) }
  cells
}

fn without_curly_quotes(cell: Str) -> Text {
  inside = cell.strip_prefix("“")?.strip_suffix("”") else return cell
  if inside.contains("”") { cell } else { unicode.trim(inside) }
}

const unclear_quotes = "its quotation marks have to go around a whole name or note, on one line."

fn split(line: Str, separator: csv.Separator, quotes: csv.QuoteMode) -> List<Text>
    fails calls.CallError {
  repaired = csv.repair(line, separator, csv.Leniency { quotes, trim_around_quotes: true })
  rows = csv.rows(repaired, separator) catch _ { fail calls.invalid(unclear_quotes) }
  rows.flat_map(row => row)
}
