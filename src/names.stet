// A resident's name, and which spellings are the same name.
import unicode
import ./typed { is_safe_to_print, is_space_or_invisible }

pub type Name = Text where it.size <= 200 and not it.is_empty() and is_safe_to_print(it)

// The same for every spelling of a name, so that a slip can't give one resident two ballots.
pub type NameKey = Text

// Case, width, spaces, dots and invisible characters don't matter.
pub fn key_of(name: Name) -> NameKey { unicode.name_key(name.chars.map(parts_that_count).join("")) }

// A character is taken apart, since it may have a space or a dot as a part, as ゛ and ŀ do.
fn parts_that_count(c: Char) -> Text {
  if is_ignored_in_name(c) { return "" }  // In parts, ˙ would be the same as the accent of Ż.
  parts = unicode.nfkd("{c}")
  if parts.contains("..") { return parts }  // An ellipsis isn't one of the dots.
  unicode.split_where(parts, is_ignored_in_name).join("")
}

fn is_ignored_in_name(c: Char) -> Bool {
  // . · ˙ • ‧ ・
  is_space_or_invisible(c) or c is '.' | '\u{b7}' | '\u{2d9}' | '\u{2022}' | '\u{2027}' | '\u{30fb}'
}

expect key_of("Ann  Lin") == key_of("ａｎｎ　ＬＩＮ")
expect key_of("王小明 12") != key_of("王小明 14")
