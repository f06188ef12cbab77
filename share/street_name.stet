// Makes sense of a street's name as it's typed.
import unicode

// Phones and word processors put these in place of the plain apostrophe.
const apostrophes = "'‘’‛ʼʹ′`´＇"
const word_breaks = ".,-‐‑‒–—"

// Two names have the same key if they differ only in case, spacing, apostrophes, full stops,
// commas, hyphens or characters that can't be seen. "Green Way" and "Greenway" may be two streets.
pub fn key(name: Str) -> Text {
  var plain = ""
  for c in unicode.name_key(name).chars {
    if apostrophes.contains("{c}") or unicode.is_default_ignorable(c) { continue }
    plain.push_char(if word_breaks.contains("{c}") { ' ' } else { c })
  }

  unicode.name_key(unicode.words(plain).join(" "))
}

// Whether this may be the rest of a house number, as in "17 A Mill Lane" or "17 and 19 Mill Lane".
pub fn starts_like_a_number(name: Str) -> Bool {
  word = unicode.lower(unicode.words(name).first() else return false)
  word == "and" or word == "to" or word.chars.list().count(c => unicode.is_letter(c)) < 2
}
