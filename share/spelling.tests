test "a name has one key, however it's typed" {
  typed = each(
    "St Mary's Close",
    " st mary's CLOSE\t",
    "St  Mary's   Close",
    "St Mary’s Close",
    "St Mary‘s Close",
    "St Marys Close",
    "St. Mary's Close.",
    "St.Mary's-Close",
    "St\u{a0}Mary's\u{2009}Close",
    "\u{feff}St Ma\u{ad}ry's \u{200b} Close",
  )
  expect key(typed) == "st marys close"
}

expect key("Café Row") == key("CAFE\u{301} ROW")

test "streets that differ have different keys" {
  (one, other) = each(
    ("Mill Lane", "Mill Lane End"),
    ("Green Way", "Greenway"),
    ("Old Bakery (rear)", "Old Bakery rear"),  // A search doesn't tell these apart.
    ("1st Avenue", "2nd Avenue"),
    ("Heol Tŷ", "Heol Ty"),
    ("桜通り", "梅通り"),
  )
  expect key(one) != key(other)
}

test "more space between words, or another apostrophe, never makes a new street" (
  a: Text,
  b: Text,
) {
  expect key("{a} {b}") == key(" {a} \u{a0} {b} ")
  expect key("{a}'{b}") == key("{a}’{b}")
}

// The store's unique index is by `name_key`, so a name that's free here has to be free there.
test "names that the store takes for the same have the same key" (name: Text) {
  expect key(unicode.name_key(name)) == key(name)
}
