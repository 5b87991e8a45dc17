// What the organizer does before voting opens.
import server/scenarios { close, power_loss, start, write_bytes }
import ./client { refusal, run, send, token, with_server }
import ./replies { benches, lights, setup_warning }
import ./votes { open_for, prepare, prepare_for, Setup, sign_in_organizer, two_projects, vote }

with scenarios

// ## Preparing

test "anyone can browse what the organizer has prepared" {
  with_server(() => {
    expect send("guest", "STATUS")
      == "OK The vote is being prepared.\n  Budget: not set\n  Projects: 0\n  Residents: 0\n  Confirmed ballots: 0\n  Top-ups: off"
    prepare()
    expect refusal("organizer", "PROPOSE 2 5 Other lights") == "number_taken"
    expect send("organizer", "WITHDRAW 3") == "OK Withdrew #3."
    expect refusal("organizer", "WITHDRAW 3") == "no_project"

    expect send("guest", "STATUS").contains("Budget: NT$300\n  Projects: 3")
    expect send("guest", "PROJECTS") == """
      OK 3 projects.
        #1 長椅, NT$60
        #2 Lights, NT$80
        #7 Mural, NT$90
      """
    expect send("guest", "PROJECT 1") == "OK #1 長椅, NT$60\n  Benches under the banyan"
    expect send("guest", "PROJECT 2") == "OK #2 Lights, NT$80"
    expect refusal("guest", "PROJECT 3") == "no_project"
    expect send("guest", "HELP").contains("PROJECT number")
  })
}

test "a project's title has to be visible" {
  with_server(() => {
    prepare(two_projects)
    for title in ["\u{200b}", "\u{3164}"] {
      expect refusal("organizer", "PROPOSE 3 50 {title}") == "bad_text"
    }

    expect send("guest", "PROJECTS") == "OK 2 projects.{benches}{lights}"
    expect send("organizer", "PROPOSE 3 50 Mural\u{200b}") == "OK Added #3 Mural\u{200b}, NT$50."
  })
}

test "a description may take 3,000 bytes, and a name 200 as it's typed" {
  with_server(() => {
    _ = prepare_for(["Ann"], two_projects)
    expect refusal("organizer", "PROPOSE 3 5 Sign | {"x".repeat(3_001)}") == "bad_text"
    expect send("organizer", "PROPOSE 3 5 Sign | {"x".repeat(3_000)}") == "OK Added #3 Sign, NT$5."

    expect refusal("organizer", "ENROLL {"名".repeat(67)}") == "bad_text"
    run("organizer", "ENROLL {"名".repeat(66)}ab")
    expect refusal("organizer", "REISSUE {"名".repeat(66)}a b") == "bad_text"
  })
}

test "the organizer's choice of top-ups is saved, and is fixed once voting opens" {
  with_server(() => {
    prepare()
    expect send("guest", "HELP").contains("\n  TOPUP minimum | OFF ")
    expect send("organizer", "TOPUP 1")
      == "OK Top-ups are on, for projects with at least 1 supporter."
    expect send("organizer", "TOPUP OFF") == "OK Top-ups are off."
    expect send("guest", "STATUS").ends_with("\n  Top-ups: off")
    run("organizer", "TOPUP 2")
    for word in ["0", "50001", "yes"] {
      expect refusal("organizer", "TOPUP {word}") == "bad_minimum"
    }

    power_loss()
    start([])
    chosen = "\n  Top-ups: on, for projects with at least 2 supporters"
    expect send("desk", "STATUS").ends_with(chosen)
    for line in ["ORGANIZER {token}", "OPEN"] { run("desk", line) }
    for line in ["TOPUP OFF", "TOPUP 1"] { expect refusal("desk", line) == "already_open" }
    expect send("desk", "STATUS").ends_with(chosen)
  })
}

const organizer_lines: List<Text> = [
  "BUDGET 1", "PROPOSE 9 1 Statue", "WITHDRAW 1", "ENROLL Eve", "REISSUE ann", "OPEN", "CLOSE",
  "TOPUP 2",
]

test "only the organizer may organize, and a wrong token closes the connection" {
  with_server(() => {
    _ = prepare_for(["ann"])
    for line in organizer_lines {
      for visitor in ["guest", "ann"] { expect refusal(visitor, line) == "organizer_only" }
    }

    reply = write_bytes("guest", "ORGANIZER {token}x\nBUDGET 1\n", 1s)
    expect reply.bytes() == "ERR denied That code isn't valid.\r\n  Connect again to go on.\r\n\r\n"
    expect reply.is_closed()
  })
}

test "a resident who signs in at the organizer's terminal may vote, and may not organize" {
  with_server(() => {
    codes = open_for(["ann"])
    run("organizer", "LOGIN {codes[0]}")
    for line in organizer_lines { expect refusal("organizer", line) == "organizer_only" }
    vote("organizer", "1")
  })
}

test "a typo doesn't close the connection of someone who has signed in" {
  with_server(() => {
    prepare()
    expect refusal("organizer", "BUGDET 5") == "unknown"
    run("organizer", "BUDGET 5")
  })
}

// ## Opening after a refused line

test "a pasted setup doesn't open the vote if one of its lines was refused" {
  with_server(() => {
    sign_in_organizer()
    paste = "BUDGET 300000\nPROPOSE 1 60000 Benches\nPROPOSE 2 80,000 Lights\nTOPUP ON\nOPEN"
    expect send("organizer", paste).ends_with("\n\n{setup_warning}")
    expect send("guest", "STATUS").starts_with("OK The vote is being prepared.")

    for line in ["PROPOSE 2 80000 Lights", "TOPUP 2"] { run("organizer", line) }
    expect send("organizer", "OPEN") == "OK Voting is open."
    expect send("guest", "PROJECTS")
      == "OK 2 projects.\n  #1 Benches, NT$60,000\n  #2 Lights, NT$80,000"
    expect send("guest", "STATUS").ends_with("Top-ups: on, for projects with at least 2 supporters")

    expect refusal("organizer", "TOPUP ON") == "bad_minimum"
    expect refusal("organizer", "OPEN") == "already_open"
  })
}

test "the warning waits for an OPEN that would work, and comes again after another refused line" {
  with_server(() => {
    sign_in_organizer()
    expect refusal("organizer", "BUDGET 3,000") == "bad_dollars"
    run("organizer", "PROPOSE 1 60 Benches")
    expect refusal("organizer", "OPEN") == "not_ready"
    run("organizer", "BUDGET 3000")
    expect send("organizer", "OPEN") == setup_warning
    expect refusal("organizer", "PROPSE 2 110 Lights") == "unknown"
    expect send("organizer", "OPEN") == setup_warning
    run("organizer", "OPEN")
  })
}

test "an early OPEN, or a line that's refused on another connection, brings no warning" {
  with_server(() => {
    sign_in_organizer()
    expect refusal("organizer", "OPEN") == "not_ready"
    expect refusal("guest", "PROJECT 9") == "no_project"
    for line in ["BUDGET 3000", "PROPOSE 1 60 Benches", "OPEN"] { run("organizer", line) }
  })
}

test "a warning doesn't follow the organizer to her next connection" {
  with_server(() => {
    _ = prepare_for(["Ann"], two_projects)
    expect refusal("organizer", "TOPUP ON") == "bad_minimum"
    expect send("organizer", "QUIT") == "OK Goodbye."
    sign_in_organizer("desk")
    expect send("desk", "OPEN") == "OK Voting is open."
  })
}

table SetupLine  | text: Str {
  open           | "OPEN"
  wide_open      | " ｏｐｅｎ "
  organize       | "ORGANIZER <token>"
  sign_in        | "LOGIN <code>"
  blank          | ""
  status         | "STATUS"
  budget         | "BUDGET 300"
  propose        | "PROPOSE 1 60 Benches"
  withdraw       | "WITHDRAW 1"
  typo           | "PROPSE 2 110 Lights"
  run_on         | "OPEN TOPUP 2"
  bad_number     | "PROJECT 0"
  bad_dollars    | "BUDGET 3,000"
  bad_minimum    | "TOPUP ON"
  bad_text       | "ENROLL ·"
  enroll_again   | "ENROLL ann"
  reissue_nobody | "REISSUE bo"
  approve        | "APPROVE 1"
  results        | "RESULTS"
}

// Two connections send these lines, and then the first sends what it takes to open the vote.
fn expect_warned_before_opening(lines: [(Bool, SetupLine)]) {
  with_server(() => {
    code = prepare_for(["ann"], Setup { budget: 300 })[0]
    sign_in_organizer("desk 0")
    var is_organizer = [true, false], is_owed_warning = [false, false]
    var has_project = false, is_open = false
    ending: List<SetupLine> = [:organize, :propose, :open, :open, :open]
    for (is_second, line) in lines + ending.map(last => (false, last)) {
      desk = if is_second { 1 } else { 0 }
      reply = send("desk {desk}", line.text.replace("<token>", token).replace("<code>", code))
      if line is not :open | :wide_open {
        if reply.starts_with("ERR ") { is_owed_warning[desk] = true }
        if line is :organize | :sign_in { is_organizer[desk] = line is :organize }
        if line is :propose | :withdraw and reply.starts_with("OK ") {
          has_project = line is :propose
        }
      } else if not is_organizer[desk] {
        expect reply.starts_with("ERR organizer_only ")
      } else if is_open {
        expect reply.starts_with("ERR already_open ")
      } else if not has_project {
        expect reply.starts_with("ERR not_ready ")
      } else {
        expect reply == if is_owed_warning[desk] { setup_warning } else { "OK Voting is open." }
        is_open = not is_owed_warning[desk]
        is_owed_warning[desk] = false
      }

      expect send("guest", "STATUS").starts_with("OK Voting is open.") == is_open

      // A guest's typo ends her connection.
      if reply.ends_with("Connect again to go on.") {
        close("desk {desk}")
        is_owed_warning[desk] = false
      }
    }
  })
}

type SetupLines = List<(Bool, SetupLine)> where it.size <= 12

test "voting never opens past a refused line without one warning on that connection" (
  lines: SetupLines,
) {
  expect_warned_before_opening(lines)
}

test "any refused line but OPEN brings the warning, though it came before the organizer signed in" {
  expect_warned_before_opening([
    (true, each(SetupLine.all)),
    (false, :propose),
    (true, :organize),
    (true, :open),
  ])
}
