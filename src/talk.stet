// Handles one connection: it reads each line, runs it and sends the reply.
import net
import server/config
import server/listener
import ./booth { Booth }
import ./codes
import ./organizer
import ./protocol { Command }
import ./queries
import ./refusal { Refusal }
import ./reply { final_refusal, ok, refused, Reply }
import ./state { change, database }
import ./warning { Warning }

const max_line_size = 4_096

pub const options: listener.Options = listener.Options {
  idle_timeout: 30m,  // People take their time over a ballot.
  shutdown_timeout: 4s,
  memory_per_connection: 256 << 10,  // A reply can list every project twice.
}

// What a connection remembers from one line to the next.
type Session { visitor: Visitor = :guest, warning: Warning = :not_owed }

type Visitor = guest | resident(Booth) | organizer

// When the server is full, anyone else who has gone quiet makes way for a newcomer.
fn Visitor.keeps_place(self) -> Bool {
  match self {
    :guest => false
    :resident(her_booth) => not her_booth.has_finished
    :organizer => true
  }
}

pub fn handle_connection(edit connection: listener.Connection, organizer_token: config.Tokens) {
  // The organizer's commands run only on a connection that has given the organizer's token.
  claim before organizer.run(_) { organizer.check_token(expected: organizer_token) returned _ }

  // A resident who signs in after the organizer doesn't inherit her powers.
  claim before organizer.run(_) { gave_token_since_any_login(organizer_token) }

  // An OPEN is never carried out past a refused line, until the warning has been given.
  claim before organizer.run(command) { command is not :open or no_warning_is_owed() }

  // No reply is held back while a later command is saved, where a crash could lose a new code.
  claim before change(_) {
    after listener.Connection.send(_, _) returned _ { listener.Connection.flush returned _ }
  }

  var session = Session {}
  connection.send(ok("Welcome to the neighborhood budget ballot. Type HELP to begin.").text())
  loop {
    // The session's record agrees with what has happened on the connection.
    invariant session.visitor is not :organizer or gave_token_since_any_login(organizer_token)
    invariant session.warning is :owed or no_warning_is_owed()

    connection.flush()      // `send` holds a reply back if more lines have already arrived.
    connection.mark_idle()  // A shutdown doesn't wait for a connection that is between requests.
    connection.evict_when_full = if session.visitor.keeps_place() { :unused } else { :any_idle }
    line = connection.read_line(max_line_size)
    reply = session.respond(line, connection.socket, organizer_token) else continue
    connection.send(reply.text())
    if reply.is_last { return }
  }
}

spec fn gave_token_since_any_login(organizer_token: config.Tokens) -> Bool {
  after booth.enter(_, _) returned _ { organizer.check_token(expected: organizer_token) returned _ }
}

// Whether the warning has followed each line that was refused on this connection, other than an
// OPEN. It goes by the calls that were made, and not by the Session's own record.
spec fn no_warning_is_owed() -> Bool {
  // A line is refused either as it's parsed or as it's run. Each block sees only the later calls.
  warned_of_parsing = after protocol.parse failed _ { Session.run failed :check_setup }
  warned_of_running = after Session.run(_, command) failed _ {
    command is :organize(:open) or Session.run failed :check_setup
  }

  warned_of_parsing and warned_of_running
}

// Returns none for a blank line.
fn Session.respond(
  edit self,
  line: [u8],
  socket: net.Conn,
  organizer_token: config.Tokens,
) -> Reply? {
  parsed = protocol.parse(line) catch reason { return @refuse(line, none, reason) }
  command = try parsed
  @run(command, socket, organizer_token) catch reason { @refuse(line, command, reason) }
}

fn Session.run(
  edit self,
  command: Command,
  socket: net.Conn,
  organizer_token: config.Tokens,
) -> Reply {
  // Anyone can always leave.
  claim if command is :quit { succeeds }

  match command {
    :query(query) => queries.run(database.state(), query)
    :vote(request) => {
      if edit @visitor is :resident(her_booth) { return her_booth.run(request) }
      fail Refusal.resident_only
    }
    :organize(request) => {
      if @visitor is not :organizer { fail Refusal.organizer_only }
      organizer.run(@warning.applied_to(request))
    }
    :sign_in(code) => {
      (her_booth, greeting) = booth.enter(database.state(), code)
      @visitor = :resident(her_booth)
      greeting
    }
    :sign_in_organizer(token) => {
      organizer.check_token(socket, token, organizer_token)
      @visitor = :organizer
      ok("You're signed in as the organizer.")
    }
    :quit => {
      if @visitor is :resident(her_booth) {
        return her_booth.goodbye(database.state()).and_hang_up()
      }

      ok("Goodbye.").and_hang_up()
    }
  }
}

// `command` is none if the line couldn't be parsed.
fn Session.refuse(edit self, line: [u8], command: Command?, reason: Refusal) -> Reply {
  @warning = @warning.after_refusal(command, reason)
  if is_final(reason, @visitor, line) { final_refusal(reason) } else { refused(reason) }
}

// Whether the connection closes once this line is refused.
fn is_final(reason: Refusal, visitor: Visitor, line: [u8]) -> Bool {
  match reason {
    :denied => true
    // A guest may be speaking some other protocol, whose later lines mustn't run as commands. And
    // a code means that someone is trying to sign in, who mustn't go on as the last person here.
    :unknown => visitor is :guest or codes.holds_code(line.utf8_lossy())
    else => false
  }
}

// The listener calls this whenever a connection ends, unless handle_connection returned normally.
pub fn send_goodbye(socket: net.Conn, reason: listener.EndReason) {
  refusal: Refusal = match reason {
    :full => :busy
    :idle => :idle
    :too_long => :too_long
    :draining => :stopping
    :stopped(_) | :closed | :aborted => return
  }

  _ = Net.write(socket, refused(refusal).text())
}
