// These tests run the real main on a simulated network, disk and clock.
import tasks
import server/scenarios {
  checkpoint, close, power_loss, send_sigterm, set_disk_fault, start, wait, write_bytes,
}
import ./scenes/client {
  greeting, last_word, refusal, run, send, server_settings, token, wait_for_count, wait_for_server,
  with_server,
}
import ./scenes/replies {
  ballot_heading, benches, confirmed_heading, draft_heading, goodbye_with_draft, lights, no_ballot,
  no_share, redrafted_heading, setup_warning,
}
import ./scenes/votes {
  ballot_of, close_and_count, enroll, open_for, prepare, reissue, Setup, sign_in_organizer, trees,
  vote, with_two_connections,
}

with scenarios

test "a visitor is greeted, lists the projects and leaves" {
  with_server(() => {
    reply = write_bytes("visitor", "\nPROJECTS\nQUIT\n", 1s)
    expect reply.bytes() == "{greeting}OK 0 projects.\r\n\r\nOK Goodbye.\r\n\r\n"
    expect reply.is_closed()
  })
}

test "a stranger's line that isn't a command closes the connection" {
  with_server(() => {
    reply = write_bytes("stranger", "EHLO there\nPROJECTS\n", 1s)
    expect reply.bytes().utf8_lossy().trim_prefix(greeting).starts_with("ERR unknown ")
    expect not reply.bytes().contains("projects")
    expect reply.is_closed()
  })
}

test "a client is told why the server hangs up" {
  with_server(() => {
    expect send("talker", "x".repeat(5_000)).starts_with("ERR too_long ")

    expect send("sleeper", "PROJECTS").starts_with("OK ")
    wait(31m, jumps: 4)
    expect write_bytes("sleeper", "", 1s).bytes().starts_with("ERR idle ")
  })
}

test "a shutdown doesn't wait for an idle client" {
  with_server(() => {
    expect send("visitor", "PROJECTS").starts_with("OK ")
    since = checkpoint()
    send_sigterm()
    expect since.exit_codes() == [0]
    expect checkpoint().at - since.at < 1000
  })
}

// ## A full server

fn with_room_for(connections: Int, scenario: fn()) {
  scenarios.run(() => {
    run_server(listener.Options { ..talk.options, max_connections: connections }) catch _ {
      return 1
    }

    0
  }, settings: server_settings, scenario)
}

test "guests who have gone quiet don't keep a resident from voting" {
  with_room_for(3, () => {
    prepare()
    code = enroll("ann")
    run("organizer", "OPEN")
    for guest in ["guest 1", "guest 2"] { run(guest, "PROJECTS") }
    wait(10s)

    expect send("ann", "LOGIN {code}") == "OK Hello, ann."
    vote("ann", "1")
  })
}

table Action | line: Str {
  blank      | ""
  browse     | "PROJECTS"
  sign_in    | "LOGIN <code>"
  organize   | "ORGANIZER <token>"
  approve    | "APPROVE 1"
  unapprove  | "UNAPPROVE 1"
  review     | "BALLOT"
  confirm    | "CONFIRM"
  share      | "SHARE"
}

type Actions = List<Action> where it.size <= 6

// A visitor takes the server's only place, does these things and goes quiet. Then another arrives.
fn expect_right_one_stays(actions: [Action], is_closed: Bool) {
  with_room_for(1, () => {
    prepare()
    code = enroll("ann")
    run("organizer", "OPEN")
    if is_closed { run("organizer", "CLOSE") }
    close("organizer")
    wait(1s)

    run("first", "STATUS")
    var is_resident = false, is_at_work = false
    for action in actions {
      _ = send("first", action.line.replace("<code>", code).replace("<token>", token))
      match action {
        :sign_in | :organize => {
          is_resident = action is :sign_in
          is_at_work = true
        }
        :approve | :unapprove if is_resident and not is_closed => is_at_work = true
        :confirm if is_resident and not is_closed => is_at_work = false
        :share if is_resident and is_closed => is_at_work = false
        else => {}
      }
    }

    wait(10s)
    served = "OK #2 Lights, NT$80"
    expect refusal("next", "PROJECT 2") == if is_at_work { "busy" } else { served }
    expect refusal("first", "PROJECT 2") == if is_at_work { served } else { "idle" }
  })
}

test "on a full server, only the organizer and a resident who hasn't finished keep a quiet place" (
  actions: Actions,
  is_closed: Bool,
) {
  expect_right_one_stays(actions, is_closed)
}

test "a resident keeps her place until she confirms or sees her share, and again if she redrafts" {
  actions: List<Action> = [:sign_in, :confirm, :review, :unapprove, :share, :sign_in]
  expect_right_one_stays(actions[..each(1..=actions.size)], each(false, true))
}

// ## The dialogue beside a plain model
//
// Two residents share three terminals. Each project costs NT$10, so any that's approved is funded.

type Person = ann | bo
type Terminal = library | temple | school
type Pick = Int where 1 <= it <= 3

type Step =
  | sign_in(Terminal, Person)
  | mark(Terminal, Pick, is_approved: Bool)
  | mark_missing(Terminal, Pick)
  | confirm(Terminal)
  | quit(Terminal)
  | reissue(Person)
  | lose_power

type Steps = List<Step> where it.size <= 24

data Session { person: Person, code: Text, own_draft: List<Pick>? = none }

data Model {
  codes: List<Text>,
  confirmed: List<List<Pick>?> = [none, none],
  sessions: List<Session?> = [none, none, none],
}

fn listing(picks: [Pick]) -> Text {
  if picks.is_empty() { return "\n  (no projects)" }
  picks.map(pick => "\n  #{pick} Tree, NT$10").join("")
}

fn Model.sign_in(edit self, terminal: Terminal, person: Person) {
  code = @codes[Int(person)]
  expect send(terminal.name, "LOGIN {code}") == "OK Hello, {person.name}."
  @sessions[Int(terminal)] = Session { person, code }
}

fn Model.connect(edit self) {
  sign_in_organizer()
  @sign_in(:library, :ann)
  @sign_in(:temple, :bo)
  @sign_in(:school, :ann)
}

// Returns the terminal's session. If its code has been replaced, this expects `line` to be refused,
// and signs in with the new one.
fn Model.session_for(edit self, terminal: Terminal, line: Str) -> Session {
  session = @sessions[Int(terminal)] else panic("every terminal is signed in")
  if session.code == @codes[Int(session.person)] { return session }
  expect refusal(terminal.name, line) == "denied"
  close(terminal.name)
  @sign_in(terminal, session.person)
  @session_for(terminal, line)
}

fn Model.draft_of(self, session: Session) -> List<Pick> {
  session.own_draft else @confirmed[Int(session.person)] else []
}

fn Model.is_unconfirmed(self, session: Session) -> Bool {
  @draft_of(session) != (@confirmed[Int(session.person)] else [])
}

fn Model.take_step(edit self, step: Step) {
  match step {
    :sign_in(terminal, person) => @sign_in(terminal, person)
    :mark(terminal, pick, is_approved) => {
      line = "{if is_approved { "APPROVE" } else { "UNAPPROVE" }} {pick}"
      session = @session_for(terminal, line)
      var draft = @draft_of(session).filter(other => other != pick)
      if is_approved { draft.push(pick) }
      draft.sort()
      is_confirmed = @confirmed[Int(session.person)] == draft
      status = if is_confirmed { ballot_heading } else { redrafted_heading }
      expect send(terminal.name, line) == status + listing(draft)
      @sessions[Int(terminal)] = Session { ..session, own_draft: draft }
    }
    :mark_missing(terminal, pick) => {
      line = "APPROVE {pick} 9"
      _ = @session_for(terminal, line)
      expect refusal(terminal.name, line) == "no_project"
    }
    :confirm(terminal) => {
      session = @session_for(terminal, "CONFIRM")
      draft = @draft_of(session)
      expect send(terminal.name, "CONFIRM") == confirmed_heading + listing(draft)
      @confirmed[Int(session.person)] = draft
      @sessions[Int(terminal)] = Session { ..session, own_draft: none }
    }
    :quit(terminal) => {
      session = @sessions[Int(terminal)] else panic("every terminal is signed in")
      is_current = session.code == @codes[Int(session.person)]
      is_warned = if is_current { @is_unconfirmed(session) } else { session.own_draft is not none }
      expect send(terminal.name, "QUIT")
        == if is_warned { goodbye_with_draft } else { "OK Goodbye." }

      close(terminal.name)
      @sign_in(terminal, session.person)
    }
    :reissue(person) => @codes[Int(person)] = reissue(person.name)
    :lose_power => {
      power_loss()
      for name in ["organizer", "library", "temple", "school"] { close(name) }
      start([])
      @connect()
    }
  }
}

// This skips a terminal whose code was replaced, so that any command can be the first it's refused.
fn Model.expect_reviewed(self, terminal: Terminal) {
  session = @sessions[Int(terminal)] else panic("every terminal is signed in")
  if session.code != @codes[Int(session.person)] { return }
  var expected: Text = no_ballot
  if @confirmed[Int(session.person)] is some(picks) { expected = ballot_heading + listing(picks) }
  if @is_unconfirmed(session) { expected += draft_heading + listing(@draft_of(session)) }
  expect send(terminal.name, "BALLOT") == expected
}

fn Model.expect_counted(self, person: Person) {
  run("phone", "LOGIN {@codes[Int(person)]}")
  picks = @confirmed[Int(person)] else {
    expect send("phone", "SHARE") == no_share
    return
  }

  expect send("phone", "BALLOT") == ballot_heading + listing(picks)
  ballots = @confirmed.filter_map(ballot => ballot)
  share = 300 / ballots.size
  paid = picks.sum(pick => 10 / ballots.count(ballot => ballot.has(pick)))
  statement = send("phone", "SHARE")
  expect statement.starts_with("OK Your share was NT${share}.")
  expect statement.ends_with("Unspent: NT${share - paid}.")
  for pick in 1..=3 {
    expect statement.contains("#{pick} Tree, NT$10. You paid NT$") == picks.has(pick)
    approvals = ballots.count(ballot => ballot.has(pick))
    expect send("phone", "PROJECT {pick}").contains("Approved by {approvals} of {ballots.size} ")
  }
}

test "only the last confirmed ballots count, through sign-ins, new codes and restarts" (
  steps: Steps,
) {
  with_server(() => {
    codes = open_for(Person.all.map(person => person.name), trees(300, [10, 10, 10]))
    var model = Model { codes }
    model.connect()
    for step in steps {
      model.take_step(step)
      for terminal in Terminal.all { model.expect_reviewed(terminal) }
    }

    close_and_count()
    for person in Person.all { model.expect_counted(person) }
  })
}

// ## Races and failures
//
// A test that calls `simulate` runs many times. With `only: []`, just the order of the server's
// tasks changes. Otherwise each run has a different crash, power loss or disk fault.

test "a ballot that races the closing is counted exactly when it was confirmed" {
  with_server(() => {
    _ = open_for(["ann", "bo"])
    run("ann", "APPROVE 1")
    run("bo", "APPROVE 2")
    requests = [("ann", "CONFIRM"), ("organizer", "CLOSE"), ("bo", "CONFIRM")]
    replies = simulate(only: [], () => tasks.map(requests, ((name, line)) => send(name, line)))

    wait_for_count()
    results = send("guest", "RESULTS")
    for (reply, unapproved) in [(replies[0], "NT$60. Nobody"), (replies[2], "NT$80. Nobody")] {
      expect reply.starts_with(
        if results.contains(unapproved) { "ERR closed " } else { "OK Confirmed." }
      )
    }
  })
}

test "a choice of top-ups that races the opening holds exactly when it was accepted" {
  with_server(() => {
    prepare()
    sign_in_organizer("desk")
    requests = [("desk", "TOPUP 2"), ("organizer", "OPEN")]
    replies = simulate(only: [], () => tasks.map(requests, ((name, line)) => send(name, line)))

    is_off = send("guest", "STATUS").ends_with("Top-ups: off")
    expect replies[0].starts_with(if is_off { "ERR already_open " } else { "OK Top-ups are on" })
  })
}

test "an OPEN that races the last project never gets past its warning" {
  with_server(() => {
    prepare(Setup { budget: 300 })
    sign_in_organizer("desk")
    expect refusal("organizer", "TOPUP ON") == "bad_minimum"
    requests = [("desk", "PROPOSE 1 60 Benches"), ("organizer", "OPEN")]
    replies = simulate(only: [], () => tasks.map(requests, ((name, line)) => send(name, line)))

    if replies[1] != setup_warning {
      expect replies[1].starts_with("ERR not_ready ")
      expect send("organizer", "OPEN") == setup_warning
    }

    expect send("organizer", "OPEN") == "OK Voting is open."
  })
}

test "a resident who confirms on two connections at once has one whole ballot" {
  with_server(() => {
    codes = open_for(["ann"])
    run("phone", "LOGIN {codes[0]}")
    run("ann", "APPROVE 1")
    run("phone", "APPROVE 2")
    simulate(only: [], () => {
      _ = tasks.map(["ann", "phone"], name => run(name, "CONFIRM"))
    })

    close_and_count()
    expect send("guest", "RESULTS").starts_with("OK The vote funded 1 of 4 projects")
    expect send("guest", "STATUS").ends_with("Confirmed ballots: 1\n  Top-ups: off")
  })
}

test "a CONFIRM with no edits never undoes one that it races" {
  with_two_connections(() => {
    vote("laptop", "1")
    run("phone", "APPROVE 2")
    simulate(only: [], () => {
      _ = tasks.map(["phone", "laptop"], name => run(name, "CONFIRM"))
    })

    expect send("laptop", "BALLOT") == ballot_heading + benches + lights
  })
}

test "two organizers can't enroll the same resident at once" {
  with_server(() => {
    for name in ["desk 1", "desk 2"] { sign_in_organizer(name) }
    requests = [("desk 1", "ann"), ("desk 2", each("ann", "a nn"))]
    replies = simulate(
      only: [],
      () => tasks.map(requests, ((desk, name)) => refusal(desk, "ENROLL {name}")),
    )
    expect replies.count(reply => reply == "name_taken") == 1
    for at, reply in replies {
      expect reply == "name_taken" or reply.starts_with("OK Enrolled {requests[at].1}.")
    }
  })
}

test "two organizers who replace a resident's code at once leave her just one, and her ballot" {
  with_server(() => {
    _ = open_for(["ann"])
    vote("ann", "2")
    requests = [("desk 1", "REISSUE ann"), ("desk 2", "REISSUE a nn")]
    for (desk, _) in requests { sign_in_organizer(desk) }
    replies = simulate(only: [], () => tasks.map(requests, ((desk, line)) => send(desk, line)))
    expect replies.all(reply => reply.starts_with("OK "))

    working = replies.map(last_word).filter(code => refusal(code, "LOGIN {code}") != "denied")
    expect working.map(code => ballot_of("ann", code)) == ["#2 Lights, NT$80"]
  })
}

test "a resident who signs in while her ballot is being saved has it as her draft once it is" {
  with_server(() => {
    codes = open_for(["ann"])
    vote("ann", "1")
    for line in ["UNAPPROVE 1", "APPROVE 2"] { run("ann", line) }
    set_disk_fault(:slow(2s))
    _ = write_bytes("ann", "CONFIRM\r\n", 500ms)
    close("ann")
    run("phone", "LOGIN {codes[0]}")
    wait(10s)
    expect send("phone", "BALLOT") == "{ballot_heading}\n  #2 Lights, NT$80"
  })
}

test "whatever fails, a confirmed ballot is kept, and any other is saved whole or not at all" {
  with_server(() => {
    codes = open_for(["ann"])
    vote("ann", "1")
    run("ann", "APPROVE 2 7")
    reply = simulate(() => send("ann", "CONFIRM"))
    wait_for_server()

    ballot = ballot_of("ann", codes[0])
    whole = "#1 長椅, NT$60\n  #2 Lights, NT$80\n  #7 Mural, NT$90"
    expect ballot == whole or (ballot == "#1 長椅, NT$60" and not reply.starts_with("OK"))
  })
}

test "whatever fails, a ballot that another connection listed as confirmed is kept" {
  with_server(() => {
    codes = open_for(["ann"])
    run("laptop", "LOGIN {codes[0]}")
    run("ann", "APPROVE 2")
    replies = simulate(() => tasks.map(["ann", "laptop"], name => send(name, "CONFIRM")))
    wait_for_server()

    if replies.any(reply => reply.contains("#2 Lights")) {
      expect ballot_of("ann", codes[0]) == "#2 Lights, NT$80"
    }
  })
}

test "whatever fails, a code that was shown works, and a code that it replaced doesn't" {
  verb = each("ENROLL", "REISSUE")
  with_server(() => {
    codes = open_for(["ann"])
    vote("ann", "2")
    name = if verb == "ENROLL" { "bo" } else { "ann" }
    var reply = simulate(() => send("organizer", "{verb} {name}"))
    wait_for_server()

    // It may or may not have been saved, so the organizer tries again.
    if not reply.starts_with("OK") {
      sign_in_organizer("again")
      reply = send("again", "{verb} {name}")
      if reply.starts_with("ERR name_taken ") { reply = send("again", "REISSUE {name}") }
    }

    code = reply.lines()[1].trim()  // A server that's stopping says so after the reply.
    if verb == "ENROLL" {
      expect ballot_of("bo", code) == no_ballot
      expect ballot_of("ann", codes[0]) == "#2 Lights, NT$80"
    } else {
      expect ballot_of("ann", code) == "#2 Lights, NT$80"
      expect refusal("laptop", "LOGIN {codes[0]}") == "denied"
    }
  })
}

test "a crash during a pasted roster doesn't lose the codes of those who were enrolled" {
  with_server(() => {
    sign_in_organizer()
    set_disk_fault(:slow(200ms))
    roster = List.filled_by(40, i => "ENROLL resident {i}\r\n").join("")
    var shown = write_bytes("organizer", roster, 10ms).bytes().utf8_lossy()
    wait(3s)
    power_loss()
    shown.add(write_bytes("organizer", "", 1s).bytes().utf8_lossy())

    set_disk_fault(:ok)
    start([])
    enrolled = last_word(send("guest", "STATUS").lines()[3]).to_int() else panic("it's a count")
    expect 5 < enrolled < 40
    expect shown.count("OK Enrolled") >= enrolled - 1  // The last may have been cut off.
  })
}

test "whatever fails, a vote that has closed gets counted" {
  with_server(() => {
    _ = open_for(["ann"])
    vote("ann", "1")
    reply = simulate(() => {
      first = send("organizer", "CLOSE")
      wait(1s)  // The count is saved in this time.
      first
    })

    wait_for_server()
    if not reply.starts_with("OK") {
      sign_in_organizer("again")
      retry = refusal("again", "CLOSE")
      expect retry == "closed" or retry.starts_with("OK Voting has closed")
    }

    wait_for_count()
    expect send("guest", "RESULTS").starts_with("OK The vote funded 1 of 4 projects, with NT$60")
  })
}

test "a ballot that can't be saved isn't reported as confirmed, and its draft is kept" {
  with_server(() => {
    _ = open_for(["ann"])
    run("ann", "APPROVE 1")
    set_disk_fault(:full)
    expect refusal("ann", "CONFIRM") == "unsaved"
    expect send("ann", "BALLOT").starts_with(no_ballot + draft_heading)

    set_disk_fault(:ok)
    expect send("ann", "CONFIRM").ends_with("#1 長椅, NT$60")
  })
}

test "results wait until the count is saved, and then survive a power failure" {
  with_server(() => {
    codes = open_for(["ann"])
    vote("ann", "1 2")
    set_disk_fault(:slow(2s))
    run("organizer", "CLOSE")
    expect refusal("guest", "RESULTS") == "counting"
    wait_for_count()
    set_disk_fault(:ok)
    lines = ["RESULTS", "ROUND 2", "SHARE"]
    before = lines.map(line => send("ann", line))
    expect before.all(reply => reply.starts_with("OK "))

    power_loss()
    start([])
    run("phone", "LOGIN {codes[0]}")
    expect lines.map(line => send("phone", line)) == before
  })
}
