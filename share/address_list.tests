import ./house { one }

test "a line can be typed, or pasted from a spreadsheet" {
  text = each(
    `17a Mill Lane, Mrs Ash, "Side gate, on the left"`,
    `17A,Mill Lane,Mrs Ash,"Side gate, on the left",,`,
    "\n17a\tMill Lane \tMrs Ash\tSide gate, on the left\r\n\t\t\r\n",
  )
  expect parse(text, has_notes: true) == [
    Line {
      house: one("17A"),
      street: "Mill Lane",
      name: "Mrs Ash",
      note: "Side gate, on the left",
    },
  ]
}

test "a mistake is reported with its line" {
  expect parse("1 Mill Lane, Ash\n\nRose Cottage, Birch", has_notes: true) fails e
    and e.message.starts_with("Line 3: start with a house number")
  expect parse("1 Mill Lane", has_notes: true) fails e
    and e.message.starts_with("Line 1: give the subscriber's name")
  expect parse("1 Mill Lane, Ash, Side gate, 555 0100", has_notes: true) fails e
    and e.message.starts_with("Line 1: there's more")
}

test "any text is read or refused" (text: Text, has_notes: Bool, has_names: Bool) {
  _ = parse(text, has_notes, has_names) catch _ { return }
}

test "a name with a comma stays whole in the quotes that a phone types" {
  expect parse("17 Mill Lane, “Ash, Jane”", has_notes: true).map(it => "{it.name}|{it.note}")
    == ["Ash, Jane|"]
}

test "quotation marks inside a spreadsheet's cells are kept" {
  expect parse("17 Mill Lane\tMrs \"Bunty\" Ash\tThe sign says, \"The Forge\"", has_notes: true)
      .map(it => "{it.name}|{it.note}")
    == [`Mrs "Bunty" Ash|The sign says, "The Forge"`]
}

type Words = List<Word> where 1 <= it.size <= 4

table Word   | text: Str {
  plain      | "Ash"
  comma      | "Jane,"
  quoted     | `"Bunty"`
  curly      | "“Rose”"
  apostrophe | "O’Neil's"
  inches     | `2"`
}

fn text_of(words: Words) -> Text { words.map(word => word.text).join(" ") }

// The name mustn't spill into the note, which volunteers see.
fn expect_read_as(line: Str, name: Str, note: Str) {
  expect parse(line, has_notes: true).map(it => "{it.street}|{it.name}|{it.note}")
    == ["Mill Lane|{name}|{note}"]
}

test "a spreadsheet's cells are read as they're written" (name: Words, note: Words) {
  // A cell that's all in quotes loses them, so each has a word outside.
  (name_cell, note_cell) = ("Mrs {text_of(name)}", "{text_of(note)} gate")
  expect_read_as("17 Mill Lane\t{name_cell}\t{note_cell}", name_cell, note_cell)
}

test "what's typed in quotes is one cell, whichever quotes and spaces are around it" (
  name: Words,
  note: Words,
) {
  gap = each("", " ", "  ")
  cells = [text_of(name), text_of(note)]
  quoted = cells.map(cell => "{gap}\"{cell.replace(`"`, `""`)}\"{gap}")
  expect_read_as("17 Mill Lane,{quoted.join(",")}", cells[0], cells[1])
  expect_read_as("17 Mill Lane,{gap}“Ash, Jane”{gap},{quoted[1]}", "Ash, Jane", cells[1])
  expect_read_as("17 Mill Lane,{gap}Mrs “Ash, Jane”,{quoted[1]}", "Mrs “Ash, Jane”", cells[1])
}

test "a line is refused if its quotes leave it unclear where a cell ends" {
  line = each(
    `17 Mill Lane, Mrs "Ash, Jane"`,
    "17 Mill Lane, “Ash, Jane",
    "17 Mill Lane\tMrs Ash\t\"Side gate\n2 dogs, both friendly\"",
  )
  expect parse(line, has_notes: true) fails e
    and e.message.starts_with("Line 1: its quotation marks")
}

test "a list without notes is refused at the first line that has one, and otherwise reads the same" (
  notes: List<Words?>,
) {
  gap = each(", ", "\t")
  cells =
    notes.map(note => if note is some(words) { text_of(words).replace(`"`, `""`) } else { "" })
  text = cells.map(cell => "17 Mill Lane{gap}Mrs Ash{gap}\"{cell}\"").join("\n")
  if notes.find_where(note => note is not none) is some(at) {
    expect parse(text, has_notes: false) fails e
      and e.message.starts_with("Line {at + 1}: there's something after the name")
  } else {
    expect parse(text, has_notes: false) == parse(text, has_notes: true)
  }
}

test "an ordinary name isn't taken for the rest of a house number" {
  expect not starts_like_a_number(
    each("St Mary's Close", "1st Avenue", "Tŷ Gwyn", "桜通り", "Toll Bar")
  )
}

// ## Flats and named houses

fn read_with_names(line: Str) -> Text {
  read = parse(line, has_notes: true, has_names: true)[0]
  "{read.house.label()}|{read.place?.label() else ""}|{read.street}|{read.name}|{read.note}"
}

test "a flat's or a house's address can be typed, or be one cell of a row or two" {
  (first, second, expected) = each(
    ("Flat 2", "9a Mill Lane", "9A Flat 2||Mill Lane"),
    ("Rose Cottage", "9 Mill Lane", "9 Rose Cottage||Mill Lane"),
    ("Rose Cottage", "Mill Lane", "Rose Cottage||Mill Lane"),
    ("Rose Cottage (after 17)", "Mill Lane", "Rose Cottage|17|Mill Lane"),
    ("Barn (rear)( After 17a )", "1st Avenue", "Barn (rear)|17A|1st Avenue"),
    ("Tŷ Te (afternoons)", "Lôn Las", "Tŷ Te (afternoons)||Lôn Las"),
  )
  (within, between) = each((", ", ", "), (", ", "\t"), ("\t", "\t"))
  line = "{first}{within}{second}{between}Mrs Ash{between}Porch"
  expect read_with_names(line) == "{expected}|Mrs Ash|Porch"
  expect parse(line, has_notes: true) fails e and e.message.ends_with("tick the box for those.")
}

expect read_with_names("Flat 2\t9\tMill Lane\tMr Oak") == "9 Flat 2||Mill Lane|Mr Oak|"

test "a mistake in a name, a label or a place is explained" {
  (line, message) = each(
    (`"Rose, The", Mill Lane, Mrs Ash`, "a house name or a flat's label can't have a comma."),
    (
      "{"a".repeat(41)} (after 3), Mill Lane, Mrs Ash",
      "a house name or a flat's label can have up to 40 characters.",
    ),
    (
      "Rose Cottage (after the pub), Mill Lane, Mrs Ash",
      "give a house's place as a number, such as (after 17).",
    ),
    (
      "Flat 2 (after 3), 9 Mill Lane, Mrs Ash",
      "a flat is at its number, so it can't be placed after another.",
    ),
    ("2nd House, Mill Lane, Mrs Ash", "start with a house number, such as 17 or 17A."),
    ("Rose Cottage", "give the street, in up to 60 characters."),
    ("Rose Cottage, Mrs Ash", "give the subscriber's name, in up to 100 characters."),
  )
  expect read_with_names(line) fails e and e.message == "Line 1: {message}"
}

test "of two mistakes in a line, a bad name comes before extra cells, and those before its number" {
  (door, start) = each(("a".repeat(41), "a house name"), ("17-21", "there's more here"))
  expect read_with_names("{door}, Mill Lane, Mrs Ash, Porch, 555 0100") fails e
    and e.message.starts_with("Line 1: {start}")
}

test "a door that's in a list twice counts once, however it's spelled" {
  lines = parse("Top flat, 1 Back Lane, A\nTOP-FLAT, 1 Back Lane, B\n1 Back Lane, C", false, true)
  expect new_streets(lines, []).map(it => it.houses.size) == [2]
}
