// The residents who may vote, and the secret codes that they sign in with.
import codec
import sha256
import unicode
import server/store
import ./project { is_blank, is_safe_to_print }

pub const max_residents = 50_000

pub type Name = Text where it.size <= 200 and not it.is_empty() and is_safe_to_print(it)

// The same for every spelling of a name, so that a slip can't give one resident two ballots.
pub type NameKey = Text

// What a resident and her ballot are saved under. It's made from her NameKey as it was when she
// enrolled. Earlier versions made those differently, so find a name by its index and never by this.
pub type ResidentKey = Text

// Only a code's hash is saved. A code is 16 random bytes, so a fast hash is enough.
pub type CodeHash = [u8; 32]

pub data Resident { name: Name, code: CodeHash }

pub data ResidentIndexes { code: store.Index<CodeHash>, name: store.Index<NameKey> }

pub ResidentIndexes is store.Indexes<ResidentKey, Resident> {
  fn add_keys(edit self, _key: ResidentKey, resident: Resident) {
    @code.add_unique(resident.code)
    @name.add(key_of(resident.name))  // An earlier version may have enrolled a name twice.
  }
}

// Case, width, spaces, dots and invisible characters don't matter.
pub fn key_of(name: Name) -> NameKey { unicode.name_key(name.chars.map(parts_that_count).join("")) }

// A character is taken apart, since it may have a space or a dot as a part, as ゛ and ŀ do.
fn parts_that_count(c: Char) -> Text {
  if is_ignored(c) { return "" }  // In parts, ˙ would be the same as the accent of Ż.
  parts = unicode.nfkd("{c}")
  if parts.contains("..") { return parts }  // An ellipsis isn't one of the dots.
  unicode.split_where(parts, is_ignored).join("")
}

fn is_ignored(c: Char) -> Bool {
  // . · ˙ • ‧ ・
  is_blank(c) or c is '.' | '\u{b7}' | '\u{2d9}' | '\u{2022}' | '\u{2027}' | '\u{30fb}'
}

const code_bytes = 16

// It's in groups of four, since people copy it from paper.
pub fn new_code() -> Text {
  Random.bytes(code_bytes).chunks(2).map(pair => codec.hex(pair)).join("-")
}

pub fn hash_of(code: Str) -> CodeHash { sha256.sha256(read_as_code(code)) }

// Whether some part of the text could be a whole code, anybody's or nobody's.
pub fn holds_code(text: Str) -> Bool {
  runs = unicode.split_where(read_as_code(text), c => c is not '0'..='9' | 'a'..='f')
  runs.any(digits => digits.size >= 2 * code_bytes)
}

// Case, width, dashes, spaces and invisible characters don't matter. Each character is narrowed by
// itself, so that an accent after a code can't join its last digit.
fn read_as_code(text: Str) -> Text {
  var narrowed = ""
  for c in text.chars {
    if not unicode.is_default_ignorable(c) { narrowed.add(unicode.nfkc("{c}")) }
  }

  unicode.trim(narrowed).lower_ascii().replace("-", "").replace(" ", "")
}

expect key_of("Ann  Lin") == key_of("ａｎｎ　ＬＩＮ")
expect key_of("王小明 12") != key_of("王小明 14")
expect hash_of("ab12-cd34") == hash_of(each("AB12CD34", "ab12 cd34"))
expect hash_of("ab12-cd34") != hash_of("ab12-cd35")
