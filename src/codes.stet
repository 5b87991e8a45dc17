// The secret codes that residents sign in with, and which spellings are the same code.
import codec
import sha256
import unicode
import ./typed { is_invisible, narrowed }

// Only a code's hash is saved. A code is 16 random bytes, so a fast hash is enough.
pub type CodeHash = [u8; 32]

const code_bytes = 16

// It's in groups of four, since people copy it from paper.
pub fn new_code() -> Text {
  Random.bytes(code_bytes).chunks(2).map(pair => codec.hex(pair)).join("-")
}

pub fn hash_of(code: Str) -> CodeHash { sha256.sha256(read_as_code(code)) }

// Whether some part of the text could be a whole code, anybody's or nobody's.
pub fn holds_code(text: Str) -> Bool {
  runs = unicode.split_where(read_as_code(text), c => c is not '0'..='9' | 'a'..='f')
  runs.any(digits => digits.size >= 2 * code_bytes)
}

// Case, width, dashes, spaces and invisible characters don't matter.
fn read_as_code(text: Str) -> Text {
  var visible = ""
  for c in text.chars {
    if not is_invisible(c) { visible.push_char(c) }
  }

  unicode.trim(narrowed(visible)).lower_ascii().replace("-", "").replace(" ", "")
}

expect hash_of("ab12-cd34") == hash_of(each("AB12CD34", "ab12 cd34"))
expect hash_of("ab12-cd34") != hash_of("ab12-cd35")

// A code takes 32 hexadecimal digits in a row, and they may be part of a longer run.
expect holds_code("LOGN {"a".repeat(32)}{each("", "0", "g", "\u{301}")}")
expect not holds_code("LOGN {"a".repeat(31)}{each("", "g", "g0", "é")}")
