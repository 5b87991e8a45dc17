// These tests run the real main on a simulated network, disk and clock.
import server/scenarios { checkpoint, send_sigterm, wait, write_bytes }

with scenarios

const greeting = "OK Welcome to the neighborhood budget ballot.\r\n\r\n"

fn with_server(scenario: fn()) {
  scenarios.run(main, settings: ["--listen", "127.0.0.1:8090"], scenario)
}

// Sends a line on the named connection, which stays open. Returns the reply, without the greeting
// or the empty line at its end, or "" if there was none.
fn send(connection: Str, line: Str) -> Text {
  received = write_bytes(connection, "{line}\r\n", 10s).bytes().utf8_lossy()
  received.trim_prefix(greeting).trim_end().replace("\r\n", "\n")
}

test "a visitor is greeted, lists the projects and leaves" {
  with_server(() => {
    reply = write_bytes("visitor", "\nPROJECTS\nQUIT\n", 1s)
    expect reply.bytes() == "{greeting}OK 0 projects.\r\n\r\nOK Goodbye.\r\n\r\n"
    expect reply.is_closed()
  })
}

test "a stranger's line that isn't a command closes the connection" {
  with_server(() => {
    reply = write_bytes("stranger", "EHLO there\nPROJECTS\n", 1s)
    expect reply.bytes().utf8_lossy().trim_prefix(greeting).starts_with("ERR unknown ")
    expect not reply.bytes().contains("projects")
    expect reply.is_closed()
  })
}

test "a client is told why the server hangs up" {
  with_server(() => {
    expect send("talker", "x".repeat(5_000)).starts_with("ERR too_long ")

    expect send("sleeper", "PROJECTS").starts_with("OK ")
    wait(31m, jumps: 4)
    expect write_bytes("sleeper", "", 1s).bytes().starts_with("ERR idle ")
  })
}

test "a shutdown doesn't wait for an idle client" {
  with_server(() => {
    expect send("visitor", "PROJECTS").starts_with("OK ")
    since = checkpoint()
    send_sigterm()
    expect since.exit_codes() == [0]
    expect checkpoint().at - since.at < 1000
  })
}
