// Commands that overlap. A test that calls `simulate(only: [], …)` runs many times, each with the
// server's tasks in a different order.
import tasks
import server/scenarios { close, set_disk_fault, wait, write_bytes }
import ./client { last_word, refusal, run, send, wait_for_count, with_server }
import ./replies { ballot_heading, benches, lights, setup_warning }
import ./votes {
  ballot_of, close_and_count, open_for, prepare, Setup, sign_in_organizer, vote,
  with_two_connections,
}

with scenarios

test "a ballot that races the closing is counted exactly when it was confirmed" {
  with_server(() => {
    _ = open_for(["ann", "bo"])
    run("ann", "APPROVE 1")
    run("bo", "APPROVE 2")
    requests = [("ann", "CONFIRM"), ("organizer", "CLOSE"), ("bo", "CONFIRM")]
    replies = simulate(only: [], () => tasks.map(requests, ((name, line)) => send(name, line)))

    wait_for_count()
    results = send("guest", "RESULTS")
    for (reply, unapproved) in [(replies[0], "NT$60. Nobody"), (replies[2], "NT$80. Nobody")] {
      expect reply.starts_with(
        if results.contains(unapproved) { "ERR closed " } else { "OK Confirmed." }
      )
    }
  })
}

test "a choice of top-ups that races the opening holds exactly when it was accepted" {
  with_server(() => {
    prepare()
    sign_in_organizer("desk")
    requests = [("desk", "TOPUP 2"), ("organizer", "OPEN")]
    replies = simulate(only: [], () => tasks.map(requests, ((name, line)) => send(name, line)))

    is_off = send("guest", "STATUS").ends_with("Top-ups: off")
    expect replies[0].starts_with(if is_off { "ERR already_open " } else { "OK Top-ups are on" })
  })
}

test "an OPEN that races the last project never gets past its warning" {
  with_server(() => {
    prepare(Setup { budget: 300 })
    sign_in_organizer("desk")
    expect refusal("organizer", "TOPUP ON") == "bad_minimum"
    requests = [("desk", "PROPOSE 1 60 Benches"), ("organizer", "OPEN")]
    replies = simulate(only: [], () => tasks.map(requests, ((name, line)) => send(name, line)))

    if replies[1] != setup_warning {
      expect replies[1].starts_with("ERR not_ready ")
      expect send("organizer", "OPEN") == setup_warning
    }

    expect send("organizer", "OPEN") == "OK Voting is open."
  })
}

test "a resident who confirms on two connections at once has one whole ballot" {
  with_server(() => {
    codes = open_for(["ann"])
    run("phone", "LOGIN {codes[0]}")
    run("ann", "APPROVE 1")
    run("phone", "APPROVE 2")
    simulate(only: [], () => {
      _ = tasks.map(["ann", "phone"], name => run(name, "CONFIRM"))
    })

    close_and_count()
    expect send("guest", "RESULTS").starts_with("OK The vote funded 1 of 4 projects")
    expect send("guest", "STATUS").ends_with("Confirmed ballots: 1\n  Top-ups: off")
  })
}

test "a CONFIRM with no edits never undoes one that it races" {
  with_two_connections(() => {
    vote("laptop", "1")
    run("phone", "APPROVE 2")
    simulate(only: [], () => {
      _ = tasks.map(["phone", "laptop"], name => run(name, "CONFIRM"))
    })

    expect send("laptop", "BALLOT") == ballot_heading + benches + lights
  })
}

test "two organizers can't enroll the same resident at once" {
  with_server(() => {
    for name in ["desk 1", "desk 2"] { sign_in_organizer(name) }
    requests = [("desk 1", "ann"), ("desk 2", each("ann", "a nn"))]
    replies = simulate(
      only: [],
      () => tasks.map(requests, ((desk, name)) => refusal(desk, "ENROLL {name}")),
    )
    expect replies.count(reply => reply == "name_taken") == 1
    for at, reply in replies {
      expect reply == "name_taken" or reply.starts_with("OK Enrolled {requests[at].1}.")
    }
  })
}

test "two organizers who replace a resident's code at once leave her just one, and her ballot" {
  with_server(() => {
    _ = open_for(["ann"])
    vote("ann", "2")
    requests = [("desk 1", "REISSUE ann"), ("desk 2", "REISSUE a nn")]
    for (desk, _) in requests { sign_in_organizer(desk) }
    replies = simulate(only: [], () => tasks.map(requests, ((desk, line)) => send(desk, line)))
    expect replies.all(reply => reply.starts_with("OK "))

    working = replies.map(last_word).filter(code => refusal(code, "LOGIN {code}") != "denied")
    expect working.map(code => ballot_of("ann", code)) == ["#2 Lights, NT$80"]
  })
}

test "a resident who signs in while her ballot is being saved has it as her draft once it is" {
  with_server(() => {
    codes = open_for(["ann"])
    vote("ann", "1")
    for line in ["UNAPPROVE 1", "APPROVE 2"] { run("ann", line) }
    set_disk_fault(:slow(2s))
    _ = write_bytes("ann", "CONFIRM\r\n", 500ms)
    close("ann")
    run("phone", "LOGIN {codes[0]}")
    wait(10s)
    expect send("phone", "BALLOT") == "{ballot_heading}\n  #2 Lights, NT$80"
  })
}
