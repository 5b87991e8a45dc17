// The residents who may vote, and the secret codes that they sign in with.
import codec
import sha256
import unicode
import server/store
import ./project { is_safe_to_print }

pub type Name = Text where it.size <= 200 and not it.is_empty() and is_safe_to_print(it)

// The same for every spelling of a name, so that a slip can't give one resident two ballots.
pub type NameKey = Text

// What a resident and her ballot are saved under. It's her NameKey as it was when she enrolled.
// An earlier version kept spaces in those, so find a name by its index and never by this.
pub type ResidentKey = Text

// Only a code's hash is saved. A code is 16 random bytes, so a fast hash is enough.
pub type CodeHash = [u8; 32]

pub data Resident { name: Name, code: CodeHash }

pub data ResidentIndexes { code: store.Index<CodeHash>, name: store.Index<NameKey> }

pub ResidentIndexes is store.Indexes<ResidentKey, Resident> {
  fn add_keys(edit self, _key: ResidentKey, resident: Resident) {
    @code.add_unique(resident.code)
    @name.add(key_of(resident.name))  // An earlier version may have enrolled a name twice.
  }
}

// Case, width and spaces don't matter. The spaces are dropped while the characters are in parts,
// since some have a space as a part, and a space would keep a letter from joining its accent.
pub fn key_of(name: Name) -> NameKey {
  unicode.name_key(unicode.split_where(unicode.nfkd(name), counts_as_space).join(""))
}

// The zero-width space and the byte order mark come along with pasted text.
pub fn counts_as_space(c: Char) -> Bool { c.is_space() or c is '\u{200b}' | '\u{feff}' }

// It's in groups of four, since people copy it from paper.
pub fn new_code() -> Text {
  Random.bytes(16).chunks(2).map(pair => codec.hex(pair)).join("-")
}

// Case, dashes and spaces don't matter.
pub fn hash_of(code: Str) -> CodeHash {
  sha256.sha256(code.lower_ascii().replace("-", "").replace(" ", ""))
}

expect key_of("Ann  Lin") == key_of("ａｎｎ　ＬＩＮ")
expect key_of("王小明 12") != key_of("王小明 14")
expect hash_of("ab12-cd34") == hash_of(each("AB12CD34", "ab12 cd34"))
expect hash_of("ab12-cd34") != hash_of("ab12-cd35")
