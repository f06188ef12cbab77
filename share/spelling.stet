// Decides which ways of typing a name are the same. This goes for streets, flats' labels and
// houses' names, and a search starts from it too. Volunteers' own names go by src/user_name.stet.
import unicode

// Phones and word processors put these in place of the plain apostrophe.
const apostrophes = "'‘’‛ʼʹ′`´＇"
const word_breaks = ".,-‐‑‒–—"

// Two names have the same key if they differ only in case, spacing, apostrophes, full stops,
// commas, hyphens or characters that can't be seen. "Green Way" and "Greenway" may be two streets.
pub fn key(name: Str) -> Text {
  var plain = ""
  for c in unicode.name_key(name).chars {
    if apostrophes.contains("{c}") or unicode.is_default_ignorable(c) { continue }
    plain.push_char(if word_breaks.contains("{c}") { ' ' } else { c })
  }

  unicode.name_key(unicode.words(plain).join(" "))
}
