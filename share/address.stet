// The parts of an address.
import ./house { House, Spelling }

// A form shows the message that follows a `where`.
pub type StreetName = Text
  where not it.is_blank() and it.char_count() <= 60, "Enter a street name of up to 60 characters."

// Most streets have odd numbers on one side and even on the other. A green or a close often runs
// 1, 2, 3 along the same pavement.
pub type Numbering = odd_and_even | in_sequence

pub type SubscriberName = Text
  where not it.is_blank() and it.char_count() <= 100,
    "Enter the subscriber's name, in up to 100 characters."

pub type Note = Text where it.char_count() <= 200, "Keep the note to 200 characters."

pub data Address { street_id: Text, house: House }

// A door's row is saved under this. A street's doors are then next to each other in a table, and so
// are a number's flats. It's a tuple because the store finds those by a tuple's first parts.
pub type AddressKey = (Text, Int, Int, Text)

pub fn Address.key(self) -> AddressKey { (@street_id, @house.number, @house.letter, @house.name) }

// It's the same for every way of typing one address.
pub data AddressSpelling { street_id: Text, house: Spelling }

pub AddressSpelling is Ordered

pub fn Address.spelling(self) -> AddressSpelling {
  AddressSpelling { street_id: @street_id, house: @house.spelling() }
}

// No two doors share a key, so 17 and 17A can't take each other's household or claim.
pub proof fn keys_tell_doors_apart(a: Address, b: Address) {
  claim (a.key() == b.key()) == (a == b)
}
