// The rules that all typed text shares. names.stet and codes.stet add those for names and codes.
import unicode

// Text goes to other people's terminals, so it mustn't hold line endings or escape sequences.
pub fn is_safe_to_print(text: Str) -> Bool { not text.chars.any(c => c.is_unsafe_to_print()) }

pub fn is_invisible(c: Char) -> Bool { unicode.is_default_ignorable(c) }

pub fn is_space_or_invisible(c: Char) -> Bool { c.is_space() or is_invisible(c) }

const full_width_offset = 0xfee0

// A Chinese input method often types full-width letters and digits, such as "１２". Each character
// is narrowed by itself, so that an accent after a code can't join its last digit.
pub fn narrowed(text: Str) -> Text {
  var narrow = ""
  for c in text.chars {
    // The first two arms only save time.
    match c {
      ' '..='~' => narrow.push_char(c)
      '！'..='～' => narrow.push(u8(Int(c) - full_width_offset))
      else => narrow.add(unicode.nfkc("{c}"))
    }
  }

  narrow
}
