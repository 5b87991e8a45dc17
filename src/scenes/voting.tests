// Drafting and confirming ballots, from the opening to the closing.
import server/scenarios { set_disk_fault, write_bytes }
import ./client { refusal, run, send, token, with_server }
import ./replies {
  ballot_heading, benches, confirmed_heading, draft_heading, goodbye_with_draft, lights, no_ballot,
  redrafted_heading,
}
import ./votes {
  ballot_of, close_and_count, open_for, prepare, prepare_for, reissue, sign_up, two_projects, vote,
  with_two_connections,
}

with scenarios

// ## Voting

test "voting opens once it has a budget and a project, which then can't change" {
  with_server(() => {
    for line in ["ORGANIZER {token}", "PROPOSE 1 5 Sign"] {
      run("organizer", line)
      expect refusal("organizer", "OPEN") == "not_ready"
    }

    for line in ["WITHDRAW 1", "BUDGET 9"] { run("organizer", line) }
    expect refusal("organizer", "OPEN") == "not_ready"
    run("organizer", "PROPOSE 1 5 Sign")
    _ = sign_up("ann")
    for line in ["APPROVE 1", "CONFIRM"] { expect refusal("ann", line) == "not_open" }
    expect refusal("organizer", "CLOSE") == "not_open"
    expect refusal("organizer", "OPEN") == "check_setup"

    run("organizer", "OPEN")
    for line in ["BUDGET 1", "PROPOSE 9 1 Statue", "WITHDRAW 1", "OPEN"] {
      expect refusal("organizer", line) == "already_open"
    }

    _ = sign_up("latecomer")
    vote("latecomer", "1")
  })
}

test "a resident drafts a ballot, confirms it and changes her mind" {
  with_server(() => {
    codes = open_for(["ann"])
    expect send("ann", "BALLOT") == no_ballot
    run("ann", "APPROVE 7 1 2 1")
    expect refusal("ann", "APPROVE 3 4") == "no_project"
    expect send("ann", "UNAPPROVE 2") == "{redrafted_heading}\n  #1 長椅, NT$60\n  #7 Mural, NT$90"
    expect send("guest", "STATUS").ends_with("Confirmed ballots: 0\n  Top-ups: off")

    expect send("ann", "CONFIRM") == "{confirmed_heading}\n  #1 長椅, NT$60\n  #7 Mural, NT$90"
    run("ann", "UNAPPROVE 1 7")
    expect send("ann", "BALLOT")
      == "{ballot_heading}\n  #1 長椅, NT$60\n  #7 Mural, NT$90{draft_heading}\n  (no projects)"

    // Another connection starts from what she confirmed, and not from that draft.
    run("phone", "LOGIN {codes[0]}")
    run("phone", "UNAPPROVE 7")
    run("phone", "CONFIRM")
    expect send("ann", "BALLOT").starts_with("{ballot_heading}\n  #1 長椅, NT$60{draft_heading}")
    expect send("guest", "STATUS").ends_with("Confirmed ballots: 1\n  Top-ups: off")
  })
}

test "a line is refused for its arguments, then its sender, then the stage, then its project" {
  with_server(() => {
    _ = prepare_for(["Ann"], two_projects)
    expect refusal("guest", "BUDGET 0") == "bad_dollars"
    expect refusal("guest", "BUDGET 5") == "organizer_only"
    expect refusal("guest", "APPROVE 0") == "bad_number"
    expect refusal("guest", "APPROVE 9") == "resident_only"

    expect refusal("Ann", "APPROVE 9") == "not_open"
    run("organizer", "OPEN")
    expect refusal("Ann", "APPROVE 9") == "no_project"
    run("organizer", "CLOSE")
    expect refusal("Ann", "APPROVE 9") == "closed"
  })
}

test "circled or raised digits aren't run together into another number" {
  with_server(() => {
    prepare()
    expect refusal("organizer", "BUDGET 10⁶") == "bad_dollars"
    expect refusal("organizer", "PROPOSE 4 500¹ Sign") == "bad_dollars"
    expect refusal("organizer", "OPEN") == "check_setup"
    for line in ["PROPOSE 13 50 Statue", "OPEN"] { run("organizer", line) }
    _ = sign_up("ann")
    expect refusal("ann", "APPROVE ①③") == "bad_number"
  })
}

test "a resident who leaves without confirming is told so" {
  with_server(() => {
    _ = open_for(["ann", "bo"])
    run("ann", "APPROVE 1")
    vote("bo", "1")
    expect send("ann", "QUIT") == goodbye_with_draft
    expect send("bo", "QUIT") == "OK Goodbye."
  })
}

test "nobody else can cast or see a resident's ballot" {
  with_server(() => {
    codes = open_for(["ann", "bo"])
    vote("ann", "1")
    for line in ["APPROVE 1", "UNAPPROVE 1", "BALLOT", "CONFIRM", "SHARE"] {
      for visitor in ["guest", "organizer"] { expect refusal(visitor, line) == "resident_only" }
    }

    // The next person at the same terminal doesn't inherit a draft.
    run("ann", "LOGIN {codes[1]}")
    expect send("ann", "BALLOT") == no_ballot
  })
}

test "a new code shuts out a connection that used the old one, and keeps the ballot" {
  with_server(() => {
    _ = open_for(["ann"])
    vote("ann", "2")
    code = reissue("ann")
    expect refusal("ann", each("CONFIRM", "BALLOT", "SHARE")) == "denied"

    run("phone", "LOGIN {code}")
    expect send("phone", "BALLOT") == "{ballot_heading}\n  #2 Lights, NT$80"
  })
}

test "a connection whose code was replaced can still quit, and is warned of any draft of its own" {
  with_server(() => {
    codes = open_for(["Ann", "Bo"], two_projects)
    vote("Ann", "1")
    for connection in ["A", "B", "C"] { run(connection, "LOGIN {codes[0]}") }
    run("B", "APPROVE 1")
    new_code = reissue("Ann")

    for (connection, goodbye) in [("A", "OK Goodbye."), ("B", goodbye_with_draft)] {
      reply = write_bytes(connection, "QUIT\r\n", 1s)
      expect reply.bytes().utf8_lossy() == "{goodbye}\r\n\r\n"
      expect reply.is_closed()
    }

    expect refusal("C", "BALLOT") == "denied"
    expect ballot_of("Ann", new_code) == "#1 Benches, NT$60"
  })
}

// ## One resident on two connections

test "confirming again on another connection keeps a resident's ballot" {
  with_two_connections(() => {
    vote("phone", "1")
    expect send("laptop", "BALLOT") == ballot_heading + benches
    expect send("laptop", "CONFIRM") == confirmed_heading + benches
    close_and_count()
    expect send("guest", "RESULTS").contains("Round 1: #1 Benches")
  })
}

test "an edit starts from what she last confirmed on any connection" {
  with_two_connections(() => {
    vote("phone", "1")
    expect send("laptop", "APPROVE 2") == redrafted_heading + benches + lights
    run("laptop", "CONFIRM")
    expect send("phone", "CONFIRM") == confirmed_heading + benches + lights
  })
}

test "a draft that she's editing stays as it is, whatever she confirms elsewhere" {
  with_two_connections(() => {
    run("laptop", "APPROVE 2")
    vote("phone", "1")
    expect send("laptop", "BALLOT") == ballot_heading + benches + draft_heading + lights
    expect send("laptop", "CONFIRM") == confirmed_heading + lights
    expect send("phone", "QUIT") == "OK Goodbye."
  })
}

test "a refused edit doesn't start a draft" {
  with_two_connections(() => {
    expect refusal("laptop", "APPROVE 2 9") == "no_project"
    vote("phone", "1")
    expect send("laptop", "CONFIRM") == confirmed_heading + benches
  })
}

test "confirming again keeps a ballot that's still being saved" {
  with_two_connections(() => {
    run("phone", "APPROVE 1")
    set_disk_fault(:slow(2s))
    expect write_bytes("phone", "CONFIRM\r\n", 500ms).bytes().is_empty()
    expect send("laptop", "CONFIRM") == confirmed_heading + benches
    expect send("laptop", "BALLOT") == ballot_heading + benches
  })
}

// ## Closing

test "closing starts the count, and nothing changes after it" {
  with_server(() => {
    _ = open_for(["ann"])
    vote("ann", "2")
    run("ann", "APPROVE 1")
    close_and_count()

    for line in ["CONFIRM", "APPROVE 3"] { expect refusal("ann", line) == "closed" }
    for line in ["CLOSE", "ENROLL bo", "REISSUE ann"] {
      expect refusal("organizer", line) == "closed"
    }

    for line in ["OPEN", "BUDGET 1"] { expect refusal("organizer", line) == "already_open" }
    expect send("ann", "BALLOT") == "{ballot_heading}\n  #2 Lights, NT$80"
  })
}

test "after the count, BALLOT leaves out a draft, and QUIT still warns of it" {
  with_server(() => {
    _ = open_for(["Ann"], two_projects)
    vote("Ann", "1")
    run("Ann", "APPROVE 2")
    close_and_count()
    expect send("Ann", "BALLOT") == ballot_heading + benches
    expect send("Ann", "QUIT") == goodbye_with_draft
  })
}
