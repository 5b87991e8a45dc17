// Runs the real main on a simulated network, disk and clock, and talks to it as a client would.
import server/scenarios { becomes_true, close, start, write_bytes, write_file }
import ../main

pub const greeting = "OK Welcome to the neighborhood budget ballot. Type HELP to begin.\r\n\r\n"
pub const token = "a-token-that-only-the-organizer-has"
const token_setting: Text = "ORGANIZER_TOKEN={token}"
pub const server_settings: [Str; 3] = ["--listen", "127.0.0.1:8090", token_setting]

pub fn with_server(scenario: fn()) { with_server_on([], scenario) }

// The server starts with these files in its data folder.
pub fn with_server_on(folder: [(Str, [u8])], scenario: fn()) {
  scenarios.run(main.main, autostart: false, settings: server_settings, () => {
    for (name, contents) in folder { write_file("data/{name}", contents) }
    start([])
    scenario()
  })
}

// Sends a line on the named connection, which stays open. Returns the reply, without the greeting
// or the empty line at its end, or "" if there was none.
pub fn send(connection: Str, line: Str) -> Text {
  received = write_bytes(connection, "{line}\r\n", 10s).bytes().utf8_lossy()
  received.trim_prefix(greeting).trim_end().replace("\r\n", "\n")
}

// Sends a line that has to be accepted.
pub fn run(connection: Str, line: Str) { expect send(connection, line).starts_with("OK ") }

// Sends a line, and returns the word after ERR, or the whole reply if it wasn't refused.
pub fn refusal(connection: Str, line: Str) -> Text {
  reply = send(connection, line)
  (reply.strip_prefix("ERR ") else return reply).cut(' ').0
}

pub fn last_word(reply: Str) -> Text { reply.words().last() else panic("there was no reply") }

// A simulated restart can be a little late, and so end after `simulate` has returned.
pub fn wait_for_server() { wait_for_status("OK ", 10s) }

pub fn wait_for_count() { wait_for_status("OK The ballots have been counted.", 1m) }

// Asks on a new connection, in case the server has restarted.
fn wait_for_status(beginning: Str, time_limit: Duration) {
  expect becomes_true(time_limit, () => {
    status = send("watcher", "STATUS")
    close("watcher")
    status.starts_with(beginning)
  })
}
