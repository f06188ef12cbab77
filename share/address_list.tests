import ./house { one }

test "a line can be typed, or pasted from a spreadsheet" {
  text = each(
    `17a Mill Lane, Mrs Ash, "Side gate, on the left"`,
    `17A,Mill Lane,Mrs Ash,"Side gate, on the left",,`,
    "\n17a\tMill Lane \tMrs Ash\tSide gate, on the left\r\n\t\t\r\n",
  )
  expect parse(text) == [
    Line {
      house: one("17A"),
      street: "Mill Lane",
      name: "Mrs Ash",
      note: "Side gate, on the left",
    },
  ]
}

test "a mistake is reported with its line" {
  expect parse("1 Mill Lane, Ash\n\nRose Cottage, Birch") fails e
    and e.message.starts_with("Line 3: start with a house number")
  expect parse("1 Mill Lane") fails e
    and e.message.starts_with("Line 1: give the subscriber's name")
  expect parse("1 Mill Lane, Ash, Side gate, 555 0100") fails e
    and e.message.starts_with("Line 1: there's more")
}

test "any text is read or refused" (text: Text) {
  _ = parse(text) catch _ { return }
}

test "a name with a comma stays whole in the quotes that a phone types" {
  expect parse("17 Mill Lane, “Ash, Jane”").map(it => "{it.name}|{it.note}") == ["Ash, Jane|"]
}

test "quotation marks inside a spreadsheet's cells are kept" {
  expect parse("17 Mill Lane\tMrs \"Bunty\" Ash\tThe sign says, \"The Forge\"")
      .map(it => "{it.name}|{it.note}")
    == [`Mrs "Bunty" Ash|The sign says, "The Forge"`]
}
