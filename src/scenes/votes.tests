// The steps of a vote, for every scene. The organizer is on the connection named "organizer".
import server/scenarios { set_disk_fault, write_bytes }
import ./client { last_word, run, send, token, wait_for_count }
import ./replies { ballot_heading }

pub fn sign_in_organizer(connection: Str = "organizer") { run(connection, "ORGANIZER {token}") }

// Returns her code.
pub fn enroll(name: Str) -> Text { last_word(send("organizer", "ENROLL {name}")) }

// Returns her new code.
pub fn reissue(name: Str) -> Text { last_word(send("organizer", "REISSUE {name}")) }

// Enrolls a resident, signs her in on a connection with her name, and returns her code.
pub fn sign_up(name: Str) -> Text {
  code = enroll(name)
  expect send(name, "LOGIN {code}").starts_with("OK Hello, {name}.")
  code
}

pub fn vote(name: Str, numbers: Str) {
  run(name, "APPROVE {numbers}")
  run(name, "CONFIRM")
}

// Signs in with the code, expects to be greeted by that name, and returns the confirmed ballot.
pub fn ballot_of(name: Str, code: Str) -> Text {
  expect send("phone", "LOGIN {code}") == "OK Hello, {name}."
  send("phone", "BALLOT").trim_prefix("{ballot_heading}\n  ")
}

pub fn close_and_count() {
  run("organizer", "CLOSE")
  wait_for_count()
}

// The disk fills while the closing is being synced, so the vote is closed but its count can't be
// saved. Returns the reply to CLOSE.
pub fn close_without_saving_count() -> Text {
  set_disk_fault(:slow(2s))
  _ = write_bytes("organizer", "CLOSE\r\n", 1s)
  set_disk_fault(:full)
  reply = send("organizer", "")
  expect reply.starts_with("OK ")
  reply
}
