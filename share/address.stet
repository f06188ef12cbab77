// A form shows the message that follows a `where`.
pub type StreetName = Text
  where not it.is_blank() and it.char_count() <= 60, "Enter a street name of up to 60 characters."

// Most streets have odd numbers on one side and even on the other. A green or a close often runs
// 1, 2, 3 along the same pavement.
pub type Numbering = odd_and_even | in_sequence
