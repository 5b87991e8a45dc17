// Crashes, power losses and disk faults. A test that calls `simulate` runs many times, each with a
// different one.
import tasks
import server/scenarios { power_loss, set_disk_fault, start, wait, write_bytes }
import ./client { last_word, refusal, run, send, wait_for_count, wait_for_server, with_server }
import ./replies { draft_heading, no_ballot }
import ./votes { ballot_of, open_for, sign_in_organizer, vote }

with scenarios

test "whatever fails, a confirmed ballot is kept, and any other is saved whole or not at all" {
  with_server(() => {
    codes = open_for(["ann"])
    vote("ann", "1")
    run("ann", "APPROVE 2 7")
    reply = simulate(() => send("ann", "CONFIRM"))
    wait_for_server()

    ballot = ballot_of("ann", codes[0])
    whole = "#1 長椅, NT$60\n  #2 Lights, NT$80\n  #7 Mural, NT$90"
    expect ballot == whole or (ballot == "#1 長椅, NT$60" and not reply.starts_with("OK"))
  })
}

test "whatever fails, a ballot that another connection listed as confirmed is kept" {
  with_server(() => {
    codes = open_for(["ann"])
    run("laptop", "LOGIN {codes[0]}")
    run("ann", "APPROVE 2")
    replies = simulate(() => tasks.map(["ann", "laptop"], name => send(name, "CONFIRM")))
    wait_for_server()

    if replies.any(reply => reply.contains("#2 Lights")) {
      expect ballot_of("ann", codes[0]) == "#2 Lights, NT$80"
    }
  })
}

test "whatever fails, a code that was shown works, and a code that it replaced doesn't" {
  verb = each("ENROLL", "REISSUE")
  with_server(() => {
    codes = open_for(["ann"])
    vote("ann", "2")
    name = if verb == "ENROLL" { "bo" } else { "ann" }
    var reply = simulate(() => send("organizer", "{verb} {name}"))
    wait_for_server()

    // It may or may not have been saved, so the organizer tries again.
    if not reply.starts_with("OK") {
      sign_in_organizer("again")
      reply = send("again", "{verb} {name}")
      if reply.starts_with("ERR name_taken ") { reply = send("again", "REISSUE {name}") }
    }

    code = reply.lines()[1].trim()  // A server that's stopping says so after the reply.
    if verb == "ENROLL" {
      expect ballot_of("bo", code) == no_ballot
      expect ballot_of("ann", codes[0]) == "#2 Lights, NT$80"
    } else {
      expect ballot_of("ann", code) == "#2 Lights, NT$80"
      expect refusal("laptop", "LOGIN {codes[0]}") == "denied"
    }
  })
}

test "a crash during a pasted roster doesn't lose the codes of those who were enrolled" {
  with_server(() => {
    sign_in_organizer()
    set_disk_fault(:slow(200ms))
    roster = List.filled_by(40, i => "ENROLL resident {i}\r\n").join("")
    var shown = write_bytes("organizer", roster, 10ms).bytes().utf8_lossy()
    wait(3s)
    power_loss()
    shown.add(write_bytes("organizer", "", 1s).bytes().utf8_lossy())

    set_disk_fault(:ok)
    start([])
    enrolled = last_word(send("guest", "STATUS").lines()[3]).to_int() else panic("it's a count")
    expect 5 < enrolled < 40
    expect shown.count("OK Enrolled") >= enrolled - 1  // The last may have been cut off.
  })
}

test "whatever fails, a vote that has closed gets counted" {
  with_server(() => {
    _ = open_for(["ann"])
    vote("ann", "1")
    reply = simulate(() => {
      first = send("organizer", "CLOSE")
      wait(1s)  // The count is saved in this time.
      first
    })

    wait_for_server()
    if not reply.starts_with("OK") {
      sign_in_organizer("again")
      retry = refusal("again", "CLOSE")
      expect retry == "closed" or retry.starts_with("OK Voting has closed")
    }

    wait_for_count()
    expect send("guest", "RESULTS").starts_with("OK The vote funded 1 of 4 projects, with NT$60")
  })
}

test "a ballot that can't be saved isn't reported as confirmed, and its draft is kept" {
  with_server(() => {
    _ = open_for(["ann"])
    run("ann", "APPROVE 1")
    set_disk_fault(:full)
    expect refusal("ann", "CONFIRM") == "unsaved"
    expect send("ann", "BALLOT").starts_with(no_ballot + draft_heading)

    set_disk_fault(:ok)
    expect send("ann", "CONFIRM").ends_with("#1 長椅, NT$60")
  })
}

test "results wait until the count is saved, and then survive a power failure" {
  with_server(() => {
    codes = open_for(["ann"])
    vote("ann", "1 2")
    set_disk_fault(:slow(2s))
    run("organizer", "CLOSE")
    expect refusal("guest", "RESULTS") == "counting"
    wait_for_count()
    set_disk_fault(:ok)
    lines = ["RESULTS", "ROUND 2", "SHARE"]
    before = lines.map(line => send("ann", line))
    expect before.all(reply => reply.starts_with("OK "))

    power_loss()
    start([])
    run("phone", "LOGIN {codes[0]}")
    expect lines.map(line => send("phone", line)) == before
  })
}
