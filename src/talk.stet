// Handles one connection: it reads each line, runs it and sends the reply.
import net
import server/config
import server/listener
import ./booth { Booth }
import ./organizer
import ./protocol
import ./queries
import ./refusal { Refusal }
import ./reply { ok, refused, Reply }
import ./roll
import ./state { change, database }

const max_line_size = 4_096

pub const options: listener.Options = listener.Options {
  idle_timeout: 30m,  // People take their time over a ballot.
  shutdown_timeout: 4s,
  memory_per_connection: 256 << 10,  // A reply can list every project twice.
}

type Visitor = guest | resident(Booth) | organizer

// When the server is full, anyone else who has gone quiet makes way for a newcomer.
fn Visitor.keeps_place(self) -> Bool {
  match self {
    :guest => false
    :resident(her_booth) => not her_booth.has_finished
    :organizer => true
  }
}

pub fn handle_connection(edit connection: listener.Connection, organizer_token: config.Tokens) {
  // The organizer's commands run only on a connection that has given the organizer's token.
  claim before organizer.run(_) { organizer.check_token(expected: organizer_token) returned _ }

  // A resident who signs in after the organizer doesn't inherit her powers.
  claim before organizer.run(_) {
    after booth.enter(_, _) returned _ {
      organizer.check_token(expected: organizer_token) returned _
    }
  }

  // A warning is owed from any refused line, other than an OPEN, until it has been given.
  claim before organizer.run(_, is_owed) { is_owed or has_warned_of_every_refusal() }

  // No reply is held back while a later command is saved, where a crash could lose a new code.
  claim before change(_) {
    after listener.Connection.send(_, _) returned _ { listener.Connection.flush returned _ }
  }

  var visitor: Visitor = :guest
  var owes_warning = false  // A line was refused, and no OPEN has warned of it yet.
  connection.send(ok("Welcome to the neighborhood budget ballot. Type HELP to begin.").text())
  loop {
    invariant owes_warning or has_warned_of_every_refusal()

    connection.flush()      // `send` holds a reply back if more lines have already arrived.
    connection.mark_idle()  // A shutdown doesn't wait for a connection that is between requests.
    connection.evict_when_full = if visitor.keeps_place() { :unused } else { :any_idle }
    line = connection.read_line(max_line_size)
    reply = respond(
      edit visitor,
      line,
      owes_warning,
      connection.socket,
      organizer_token,
    ) catch reason {
      if not protocol.is_open(line) { owes_warning = true }
      if reason is :check_setup { owes_warning = false }
      if is_final(reason, visitor, line) {
        refused(reason, ["Connect again to go on."]).and_hang_up()
      } else {
        refused(reason)
      }
    }

    answer = reply else continue
    connection.send(answer.text())
    if answer.is_last { return }
  }
}

spec fn has_warned_of_every_refusal() -> Bool {
  after respond(line: earlier) failed reason {
    reason is :check_setup or protocol.is_open(earlier) or respond failed :check_setup
  }
}

// Whether the connection closes once this line is refused.
fn is_final(reason: Refusal, visitor: Visitor, line: [u8]) -> Bool {
  match reason {
    :denied => true
    // A guest may be speaking some other protocol, whose later lines mustn't run as commands. And
    // a code means that someone is trying to sign in, who mustn't go on as the last person here.
    :unknown => visitor is :guest or roll.holds_code(line.utf8_lossy())
    else => false
  }
}

// Returns none for a blank line.
fn respond(
  edit visitor: Visitor,
  line: [u8],
  owes_warning: Bool,
  socket: net.Conn,
  organizer_token: config.Tokens,
) -> Reply? {
  // Anyone can always leave.
  claim if protocol.parse returned some(:quit) { succeeds }

  match try protocol.parse(line) {
    :query(query) => queries.run(database.state(), query)
    :vote(command) => {
      if edit visitor is :resident(her_booth) { return her_booth.run(command) }
      fail Refusal.resident_only
    }
    :organize(command) => {
      if visitor is not :organizer { fail Refusal.organizer_only }
      organizer.run(command, owes_warning)
    }
    :sign_in(code) => {
      (her_booth, greeting) = booth.enter(database.state(), code)
      visitor = :resident(her_booth)
      greeting
    }
    :sign_in_organizer(token) => {
      organizer.check_token(socket, token, organizer_token)
      visitor = :organizer
      ok("You're signed in as the organizer.")
    }
    :quit => {
      if visitor is :resident(her_booth) {
        return her_booth.goodbye(database.state()).and_hang_up()
      }

      ok("Goodbye.").and_hang_up()
    }
  }
}

// The listener calls this whenever a connection ends, unless handle_connection returned normally.
pub fn send_goodbye(socket: net.Conn, reason: listener.EndReason) {
  refusal: Refusal = match reason {
    :full => :busy
    :idle => :idle
    :too_long => :too_long
    :draining => :stopping
    :stopped(_) | :closed | :aborted => return
  }

  _ = Net.write(socket, refused(refusal).text())
}
