// The names and numbers that callers send, with the limits on each.

// A name that a caller chooses, such as an order's number or an item's code. It's safe in a path.
pub type Id = Text
  where is_id(it),
    "must be 1 to 64 letters, digits, dots, dashes or underscores, and not begin with a dot"

const id_characters = ascii_set_where(c => c.is_letter() or c.is_digit() or c is '.' | '-' | '_')

fn is_id(text: Str) -> Bool {
  1 <= text.size <= 64 and not text.starts_with(".") and text.bytes.all(c => id_characters.has(c))
}

// A few words for people to read, such as an item's name.
pub type Words = Text where it.size <= 200 and not it.is_blank(), "must be 1 to 200 bytes of text"

pub type Quantity = Int where 1 <= it <= 9_999
pub type Cents = Int where 0 <= it <= 1_000_000_000_000

expect is_id("1Z-99_a.b") and is_id("a".repeat(64))
expect not ["", "..", "a/b", "a:b", "a b", "é", "a".repeat(65)].any(text => is_id(text))
