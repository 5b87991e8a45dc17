// Parses a line into a command. README.md lists the commands.
import unicode
import ./refusal { Refusal }

pub type Command = projects | quit

// Returns none for a blank line.
pub fn parse(line: [u8]) -> Command? {
  text = line.utf8() else fail Refusal.unknown
  (word, rest) = first_word(text)
  if word.is_empty() { return none }

  match (narrowed(word).upper_ascii()[..], rest) {
    ("PROJECTS", "") => :projects
    ("QUIT", "") => :quit
    else => fail Refusal.unknown
  }
}

// Returns the first word and the rest, without the spaces around them.
fn first_word(text: Str) -> (Str, Str) {
  (word, rest) = unicode.split_prefix_where(unicode.trim(text), c => not c.is_space())
  (word, unicode.trim(rest))
}

// A Chinese input method often types full-width letters and digits, such as "１２".
fn narrowed(text: Str) -> Text { unicode.nfkc(text) }
