// The code that a teacher reads out so that students can join, such as K7QM-2X9D.

// These leave out the characters that are easily mistaken for each other, such as O and 0.
const alphabet = "23456789ABCDEFGHJKMNPQRSTUVWXYZ"
const half = 4

pub fn generate() -> Text {
  var code = ""
  for position in 0..2 * half {
    if position == half { code.push('-') }
    code.push_char(Char(alphabet[Random.below(alphabet.size)]))
  }

  code
}

// Codes are compared by this, since people type them in lower case, or with a space for the hyphen.
pub fn key(code: Str) -> Text { code.replace("-", "").replace(" ", "").trim().upper_ascii() }

expect key(" k7qm 2x9d ") == key("K7QM-2X9D")
expect key("K7QM-2X9D") != key("K7QM-2X9E")
