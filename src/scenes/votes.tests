// The steps of a vote, for every scene. The organizer is on the connection named "organizer".
import server/scenarios { set_disk_fault, write_bytes }
import ./client { last_word, run, send, token, wait_for_count, with_server }
import ./replies { ballot_heading }

// ## Setting up

pub data Setup {
  budget: Int,
  projects: List<Text> = [],  // each as it's typed after PROPOSE
  minimum: Int? = none,       // With none, top-ups are off.
}

pub const four_projects = Setup {
  budget: 300,
  projects: ["1 60 長椅 | Benches under the banyan", "2 80 Lights", "3 140 Garden", "7 90 Mural"],
}

pub const two_projects = Setup { budget: 300, projects: ["1 60 Benches", "2 110 Lights"] }

// The projects are numbered from 1, and are all called Tree.
pub fn trees(budget: Int, costs: [Int], minimum: Int? = none) -> Setup {
  Setup { budget, projects: List.filled_by(costs.size, at => "{at + 1} {costs[at]} Tree"), minimum }
}

pub fn sign_in_organizer(connection: Str = "organizer") { run(connection, "ORGANIZER {token}") }

pub fn prepare(setup: Setup = four_projects) {
  sign_in_organizer()
  run("organizer", "BUDGET {setup.budget}")
  for project in setup.projects { run("organizer", "PROPOSE {project}") }
  if setup.minimum is some(minimum) { run("organizer", "TOPUP {minimum}") }
}

// Prepares the vote, with these residents signed in. Returns their codes.
pub fn prepare_for(names: [Str], setup: Setup = four_projects) -> List<Text> {
  prepare(setup)
  names.map(sign_up)
}

// Does the same, and then opens voting.
pub fn open_for(names: [Str], setup: Setup = four_projects) -> List<Text> {
  codes = prepare_for(names, setup)
  run("organizer", "OPEN")
  codes
}

// Voting is open, and the only resident has signed in on "laptop" and "phone".
pub fn with_two_connections(scenario: fn()) {
  with_server(() => {
    prepare(two_projects)
    code = enroll("ann")
    run("organizer", "OPEN")
    for connection in ["laptop", "phone"] { run(connection, "LOGIN {code}") }
    scenario()
  })
}

// ## Residents

// Returns her code.
pub fn enroll(name: Str) -> Text { last_word(send("organizer", "ENROLL {name}")) }

// Returns her new code.
pub fn reissue(name: Str) -> Text { last_word(send("organizer", "REISSUE {name}")) }

// Enrolls a resident, signs her in on a connection with her name, and returns her code.
pub fn sign_up(name: Str) -> Text {
  code = enroll(name)
  expect send(name, "LOGIN {code}").starts_with("OK Hello, {name}.")
  code
}

pub fn vote(name: Str, numbers: Str) {
  run(name, "APPROVE {numbers}")
  run(name, "CONFIRM")
}

// Signs in with the code, expects to be greeted by that name, and returns the confirmed ballot.
pub fn ballot_of(name: Str, code: Str) -> Text {
  expect send("phone", "LOGIN {code}") == "OK Hello, {name}."
  send("phone", "BALLOT").trim_prefix("{ballot_heading}\n  ")
}

// ## Counting

pub const voter_names: [Str; 4] = ["ann", "bo", "cy", "di"]

// Voting opens. Ann, Bo, Cy and Di confirm those ballots in turn, and then the vote is counted.
pub fn count_ballots(ballots: [Str]) {
  run("organizer", "OPEN")
  for at, numbers in ballots {
    _ = sign_up(voter_names[at])
    if not numbers.is_empty() { run(voter_names[at], "APPROVE {numbers}") }
    run(voter_names[at], "CONFIRM")
  }

  close_and_count()
}

pub fn close_and_count() {
  run("organizer", "CLOSE")
  wait_for_count()
}

// The disk fills while the closing is being synced, so the vote is closed but its count can't be
// saved. Returns the reply to CLOSE.
pub fn close_without_saving_count() -> Text {
  set_disk_fault(:slow(2s))
  _ = write_bytes("organizer", "CLOSE\r\n", 1s)
  set_disk_fault(:full)
  reply = send("organizer", "")
  expect reply.starts_with("OK ")
  reply
}
