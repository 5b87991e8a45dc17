// What the server sends: a line that begins with OK or ERR, any indented details, and an empty
// line.
import ./refusal { Refusal }

pub type Reply { status: Text, details: List<Text> = [], pub readonly is_last: Bool = false }

pub fn ok(summary: Str, take details: List<Text> = []) -> Reply {
  Reply { status: "OK {summary}", details }
}

pub fn refused(reason: Refusal, take details: List<Text> = []) -> Reply {
  Reply { status: "ERR {reason.name} {reason.explanation}", details }
}

pub fn final_refusal(reason: Refusal) -> Reply {
  refused(reason, ["Connect again to go on."]).and_hang_up()
}

pub fn Reply.and_hang_up(take self) -> Reply { Reply { ..self, is_last: true } }

pub fn Reply.text(self) -> Text {
  var text = "{@status}\r\n"
  for line in @details { text.add("  {line}\r\n") }
  text + "\r\n"
}

expect ok("Two things.", ["a", "b"]).text() == "OK Two things.\r\n  a\r\n  b\r\n\r\n"
