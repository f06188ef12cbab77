// Finds doors on a round's board, from a few typed words.
import unicode
import ./address { Address, AddressKey }
import ./spelling
import ./standing { Board, Door, Street }

const most_shown = 50

// Subscribers' names, by door. A volunteer has none.
pub type Names = Map<AddressKey, Text>

// A door of the board, and the words that it can be found by.
pub data IndexEntry { street_id: Text, address: Text, door: Door, words: List<Text> }

// `more` is how many others match.
pub data Found { shown: List<IndexEntry>, more: Int }

// Case, apostrophes and accents count as they do in street names. Any other punctuation mark or
// symbol separates words, and takes with it any mark that's drawn on it, such as an emoji's keycap.
pub fn words_of(text: Str) -> List<Text> {
  key = spelling.key(text)
  unicode
    .split_where(key, c => c == ' ' or unicode.is_punctuation_or_symbol(c))
    .map(
      part => Text(unicode.split_prefix_where(part, c => unicode.mark_category(c) is not none).1)
    )
    .filter(word => word != "")
}

// Every door, in the board's order. This is the slow part, so it isn't redone for each letter.
pub fn index(board: Board, names: Names) -> List<IndexEntry> {
  claim result.map(entry => entry.door) == board.streets.flat_map(street => street.doors)
  claim every entry in result { is_drawn(board, entry) }

  board.streets.flat_map(street => street.doors.map(door => entry_for(street, door, names)))
}

fn entry_for(street: Street, door: Door, names: Names) -> IndexEntry {
  address = door.house.on(street.name)
  name = names.get(Address { street_id: street.id, house: door.house }.key()) else ""
  IndexEntry {
    street_id: street.id,
    address,
    door,
    words: words_of("{address} {door.note} {name}"),
  }
}

pub fn find(entries: [IndexEntry], typed: [Text]) -> Found {
  spec wanted = entries.filter(entry => matches(entry, typed))
  claim result.shown == wanted[..min(wanted.size, 50)]
  claim result.shown.size + result.more == wanted.size

  matching = entries.filter(entry => typed.all(word => is_among(word, entry.words)))
  count = min(matching.size, most_shown)
  Found { shown: matching[..count].list(), more: matching.size - count }
}

// A number has to be a whole word, or 17 would find 170 and 17A.
fn is_among(typed: Str, words: [Text]) -> Bool {
  if starts_with_a_digit(typed) { return words.any(word => word == typed) }
  words.any(word => word.starts_with(typed))
}

fn starts_with_a_digit(word: Str) -> Bool {
  not unicode.split_prefix_where(word, unicode.is_digit).0.is_empty()
}

spec fn matches(entry: IndexEntry, typed: [Text]) -> Bool {
  every start in typed {
    any word in entry.words {
      word.starts_with(start) and (word == start or not starts_with_a_digit(start))
    }
  }
}

// Its street's drawing has this very door, with the same status, people and note.
spec fn is_drawn(board: Board, entry: IndexEntry) -> Bool {
  any street in board.streets {
    street.id == entry.street_id
      and street.doors.has(entry.door)
      and entry.address == entry.door.house.on(street.name)
  }
}

// Whatever is typed, nobody is told of a door something that the drawings don't show.
pub proof fn found_doors_are_as_drawn(board: Board, names: Names, typed: [Text]) {
  claim every entry in find(index(board, names), typed).shown { is_drawn(board, entry) }
}
