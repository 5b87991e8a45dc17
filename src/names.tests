import unicode
import ./helpers { dots, most_chars }

test "every character tells names apart, unless it's a space, a dot or invisible" {
  (first, last) = each(("王", "明"), ("Z", "ofia"))
  plain = key_of("{first}{last}")
  for c in most_chars() {
    name = Name.of("{first}{c}{last}") else continue
    expect (key_of(name) == plain)
      == (c.is_space() or dots.contains("{c}") or unicode.is_default_ignorable(c))
  }
}

// A dot is also ignored where it's typed as one character with its letter or its number.
expect key_of("Gaŀla") == key_of("Gal·la")
expect key_of("王明 ⒓") == key_of("王明 12.")
