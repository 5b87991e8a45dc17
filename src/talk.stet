// Handles one connection: it reads each line, runs it and sends the reply.
import net
import server/listener
import ./pages
import ./protocol
import ./refusal { Refusal }
import ./reply { ok, refused }
import ./state { database }

const max_line_size = 4_096

pub const options: listener.Options = listener.Options {
  idle_timeout: 30m,  // People take their time over a ballot.
  shutdown_timeout: 4s,
}

pub fn handle_connection(edit connection: listener.Connection) {
  connection.send(ok("Welcome to the neighborhood budget ballot.").text())
  loop {
    connection.mark_idle()  // A shutdown doesn't wait for a connection that is between requests.
    line = connection.read_line(max_line_size)

    // A bad line closes the connection, since the client may be speaking some other protocol.
    command = protocol.parse(line) catch reason { return connection.send(refused(reason).text()) }
    match command else continue {
      :projects => connection.send(pages.project_list(database.state().all_projects()).text())
      :quit => return connection.send(ok("Goodbye.").text())
    }
  }
}

// The listener calls this whenever a connection ends, unless handle_connection returned normally.
pub fn send_goodbye(socket: net.Conn, reason: listener.EndReason) {
  refusal: Refusal = match reason {
    :full => :busy
    :idle => :idle
    :too_long => :too_long
    :draining => :stopping
    :stopped(_) | :closed | :aborted => return
  }

  _ = Net.write(socket, refused(refusal).text())
}
