// Signing in with a code that's mistyped or pasted.
import unicode
import server/scenarios { write_bytes }
import ../protocol
import ./client { refusal, run, send, token, with_server }
import ./replies { benches, confirmed_heading, no_ballot }
import ./votes { ballot_of, open_for, two_projects, vote }

with scenarios

// ## A shared terminal

const unknown_and_closed =
  "ERR unknown That isn't a command. HELP lists them.\r\n  Connect again to go on.\r\n\r\n"

test "a mistyped sign-in closes the connection, and doesn't cast the last resident's ballot" {
  line = each("LOGN <code>", "LOGIN<code>", "<code>", "<CODE>", "登入 {"0123abcd".repeat(4)}")
  terminal = each("Ann", "organizer")
  with_server(() => {
    codes = open_for(["Ann", "Bo"], two_projects)
    vote("Ann", "1")
    in_capitals = codes[1].upper_ascii().replace("-", " ")
    typed = line.replace("<code>", codes[1]).replace("<CODE>", in_capitals)
    reply = write_bytes(terminal, "{typed}\r\nAPPROVE 2\r\nCONFIRM\r\n", 1s)
    expect reply.bytes().utf8_lossy() == unknown_and_closed
    expect reply.is_closed()
    expect ballot_of("Ann", codes[0]) == "#1 Benches, NT$60"
    expect ballot_of("Bo", codes[1]) == no_ballot
  })
}

test "a mistyped sign-in closes the connection, though its line isn't UTF-8" {
  with_server(() => {
    codes = open_for(["Ann", "Bo"], two_projects)
    login_in_big5: [u8; 4] = [0xb5, 0x6e, 0xa4, 0x4a]
    reply = write_bytes("Ann", concat([login_in_big5, " {codes[1]}\r\nCONFIRM\r\n"]), 1s)
    expect reply.bytes().utf8_lossy() == unknown_and_closed
    expect reply.is_closed()
  })
}

test "any other typo keeps the sign-in and the draft" {
  with_server(() => {
    codes = open_for(["Ann", "Bo"], two_projects)
    run("Ann", "APPROVE 1")
    expect refusal("Ann", "APROVE 2") == "unknown"
    expect refusal("Ann", "LOGIN") == "usage"
    expect refusal("Ann", "LOGN {codes[1][1..]}") == "unknown"
    expect refusal("Ann", "LOGN {codes[1].replace("-", "_")}") == "unknown"
    expect refusal("Ann", "BALLOT {codes[1]}") == "usage"
    expect send("Ann", "CONFIRM") == confirmed_heading + benches
    expect send("Ann", "LOGIN {codes[1]}") == "OK Hello, Bo."
  })
}

test "a mistyped APPROVE closes the connection once its numbers could be a code" {
  with_server(() => {
    _ = open_for(["Ann"], two_projects)
    line = "APROVE {List.filled_by(19, at => "{at + 1}").join(" ")}"
    expect refusal("Ann", line) == "unknown"
    expect send("Ann", "BALLOT") == no_ballot

    reply = write_bytes("Ann", "{line} 20\r\n", 1s)  // With the E, that's 32 hexadecimal digits.
    expect reply.bytes().utf8_lossy() == unknown_and_closed
    expect reply.is_closed()
  })
}

table Gap        | text: Str {
  nothing        | ""
  dash           | "-"
  space          | " "
  wide_dash      | "－"
  wide_space     | "\u{3000}"
  no_break_space | "\u{a0}"
  zero_width     | "\u{200b}"
  direction_mark | "\u{200f}"
}

// How one of a code's digits is typed, and what follows it.
data Keystroke { is_capital: Bool, is_wide: Bool, gap: Gap }

fn spelled(code: Str, keystrokes: [Keystroke; 32]) -> Text {
  var typed = ""
  for at, key in keystrokes {
    digit = code.replace("-", "")[at]
    ascii = u32(if key.is_capital { digit.upper_ascii() } else { digit })
    c = Char.of(if key.is_wide { ascii + 0xfee0 } else { ascii }) else panic("it's a digit")
    typed.add("{c}{key.gap.text}")
  }

  typed
}

fn is_another_command(line: Str) -> Bool {
  word = unicode.words(line).first() else return false
  protocol.Verb.from_name(unicode.nfkc(word).lower_ascii()) is some(verb) and verb is not :login
}

type StrayBytes = List<u8> where it.size <= 8
type Place = Int where 0 <= it <= 6

// Any bytes may take the place of any part of "LOGIN ", and follow the code.
test "after a try at signing in with a whole code, the last resident's ballot is out of reach" (
  keystrokes: [Keystroke; 32],
  slip: (Place, StrayBytes, Place),
  ending: StrayBytes,
) {
  with_server(() => {
    codes = open_for(["Ann", "Bo"], two_projects)
    vote("Ann", "1")
    code = spelled(codes[1], keystrokes)
    expect send("laptop", "LOGIN {code}") == "OK Hello, Bo."

    // Another command isn't a try at signing in, even with a code after it.
    line = concat(["LOGIN "[..slip.0], slip.1, "LOGIN "[slip.2..], code])
    if line.utf8_lossy().lines().any(is_another_command) { return }

    reply = write_bytes("Ann", concat([line, ending, "\r\nBALLOT\r\nAPPROVE 2\r\nCONFIRM\r\n"]), 1s)
    expect reply.is_closed() or reply.bytes().contains("OK Hello, Bo.")
    expect not reply.bytes().contains("Benches")
    expect ballot_of("Ann", codes[0]) == "#1 Benches, NT$60"
  })
}

// ## A pasted code

test "a code signs in though invisible characters came with it" {
  (ahead, inside, behind) = each(
    ("", "", "\u{200b}"),
    ("\u{feff}", "", ""),
    ("\u{200e}", "", ""),
    ("", "\u{ad}", ""),
    ("\u{2068}", "", "\u{2069}"),
  )
  with_server(() => {
    code = open_for(["Ann", "Bo"], two_projects)[0]
    expect send("phone", "LOGIN {ahead}{code[..7]}{inside}{code[7..]}{behind}") == "OK Hello, Ann."
  })
}

test "an invisible character doesn't stand for a digit, and isn't ignored in the organizer's token" {
  with_server(() => {
    code = open_for(["Ann", "Bo"], two_projects)[0]
    expect refusal("phone", "LOGIN {code[..7]}\u{200b}{code[8..]}") == "denied"
    expect refusal("desk", "ORGANIZER {token}\u{200b}") == "denied"
  })
}
