// Tells people's names apart.
import unicode

// Two names have the same key if they differ only in case, spacing or characters that can't be
// seen. A space may be too thin to see, so none counts, and Jo Ann is Joann.
pub fn key(name: Str) -> Text {
  var visible = ""
  for c in unicode.words(name).join("").chars {
    if not is_invisible(c) { visible.push_char(c) }
  }

  unicode.name_key(visible)
}

const braille_blank = '\u{2800}'

fn is_invisible(c: Char) -> Bool {
  unicode.is_default_ignorable(c) or unicode.category(c) is :control | :format or c == braille_blank
}
