test "a name has one key, whatever its case, its spacing and what can't be seen in it" {
  typed = each(
    "Zoë Ash",
    " zOË  ASH\t",
    "ZoëAsh",
    "Zoë\u{a0}A\u{200a}sh",
    "\u{feff}Zoë\u{200b}A\u{ad}sh\u{3164}",
    "Zoe\u{200d}\u{308} Ash",
    "Zoë\u{2800}Ash\u{1}\u{fff9}",
  )
  expect key(typed) == "zoëash"
}

test "names that only look alike have different keys" {
  (one, other) = each(
    ("Ann", "Ann B"),
    ("Ann", "Ann."),
    ("Ann", "\u{410}nn"),
    ("Zoë", "Zoe"),
    ("O'Neil", "O’Neil"),
    ("The secretary", "The secretary 2"),
  )
  expect key(one) != key(other)
}

test "a space or an invisible character never makes a new name, wherever it is" (a: Text, b: Text) {
  expect key("{a}{each(" ", "\u{2009}", "\u{200b}", "\u{fe0f}", "\n")}{b}") == key("{a}{b}")
}
