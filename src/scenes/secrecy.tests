// What other people can learn about a ballot.
import server/scenarios { close }
import ../protocol
import ./client { refusal, run, send, token, with_server }
import ./replies { expect_mural_results, mural_round }
import ./votes { close_and_count, close_without_saving_count, enroll, open_for, Setup, vote }

with scenarios

// ## Before the count

// Every command that doesn't begin or end a sign-in, or end the voting.
const prying_lines: List<Text> = [
  "HELP", "STATUS", "PROJECTS", "PROJECT 1", "PROJECT 2", "PROJECT 9", "RESULTS", "ROUND 1",
  "BALLOT", "APPROVE 1 2", "APPROVE 9", "UNAPPROVE 2", "CONFIRM", "BALLOT", "SHARE", "BUDGET 1",
  "PROPOSE 2 1 Statue", "WITHDRAW 2", "ENROLL mei", "ENROLL cy", "REISSUE mei", "REISSUE dee",
  "TOPUP 1", "OPEN",
]

// Sends the lines together, and returns the lines of the replies, leaving out any random code.
fn replies_to(connection: Str, lines: [Text]) -> List<Text> {
  received = send(connection, lines.join("\r\n")).lines().map(line => "{line}")
  expect received.count(line => line.starts_with("OK ") or line.starts_with("ERR ")) == lines.size
  received.filter(line => not (line.trim().size == 39 and line.count("-") == 7))
}

fn pry(bos_code: Str) -> List<Text> {
  var seen = replies_to("phone", ["ORGANIZER {token}", "LOGIN {bos_code}", "QUIT"])
  close("phone")
  for visitor in ["guest", "bo", "organizer"] { seen.append(replies_to(visitor, prying_lines)) }
  seen
}

// Returns what the others are told until the count is saved, once Mei has confirmed this draft.
// server/two_worlds can't do this, since it doesn't compare raw connections.
fn seen_by_others(draft_line: Str) -> List<Text> {
  var seen = List<Text>()
  with_server(() => {
    codes = open_for(["mei", "bo"])
    for line in [draft_line, "CONFIRM"] { run("mei", line) }
    seen.append(pry(codes[1]))
    seen.push(close_without_saving_count())
    seen.append(pry(codes[1]))
    expect refusal("guest", "RESULTS") == "counting"
  })

  seen
}

test "until the count, nobody else's replies depend on what a ballot approves" {
  // The first is also the ballot that Bo confirms.
  draft_line = each("APPROVE 1", "APPROVE 1 2 3 7")
  expect seen_by_others(draft_line) == seen_by_others("UNAPPROVE 1")
}

test "no command is left out of the test of secrecy" {
  for verb in protocol.Verb.all {
    expect verb is :login | :organizer | :quit | :close
      or prying_lines.any(line => line.cut(' ').0 == verb.name.upper_ascii())
  }
}

// ## One or two supporters

// Half of 400 voters approve the park. Ann also approves the mural, two more of them the stage, and
// three more the pond. Returns Ann's code, once the vote is counted.
fn hold_mural_vote(minimum: Int? = none) -> Text {
  projects: List<Text> = ["1 100000 Park", "2 50000 Mural", "3 50000 Stage", "4 50000 Pond"]
  anns_code = open_for(["Ann"], Setup { budget: 400_000, projects, minimum })[0]
  vote("Ann", "1 2")
  for voter in 2..=400 {
    code = enroll("{voter}")
    draft_line = match voter {
      2..=3 => "APPROVE 1 3"
      4..=6 => "APPROVE 1 4"
      7..=200 => "APPROVE 1"
      else => ""
    }

    run("kiosk", "LOGIN {code}\r\n{draft_line}\r\nCONFIRM")
  }

  close_and_count()
  anns_code
}

test "nobody is told what one or two supporters had left" {
  with_server(() => expect_mural_results(hold_mural_vote()))
}

test "with top-ups on, a round doesn't tell what one or two supporters had left" {
  with_server(() => {
    _ = hold_mural_vote(minimum: 4)
    expect send("guest", "ROUND 1") == mural_round
    expect send("guest", "RESULTS")
      .contains("Not funded: #2 Mural, NT$50,000. It had 1 supporter, and top-ups need 4.\n")
  })
}
