// The dialogue beside a plain model.
//
// Two residents share three terminals. Each project costs NT$10, so any that's approved is funded.
import server/scenarios { close, power_loss, start }
import ./client { refusal, run, send, with_server }
import ./replies {
  ballot_heading, confirmed_heading, draft_heading, goodbye_with_draft, no_ballot, no_share,
  redrafted_heading,
}
import ./votes { close_and_count, open_for, reissue, sign_in_organizer, trees }

with scenarios

type Person = ann | bo
type Terminal = library | temple | school
type Pick = Int where 1 <= it <= 3

type Step =
  | sign_in(Terminal, Person)
  | mark(Terminal, Pick, is_approved: Bool)
  | mark_missing(Terminal, Pick)
  | confirm(Terminal)
  | quit(Terminal)
  | reissue(Person)
  | lose_power

type Steps = List<Step> where it.size <= 24

data Session { person: Person, code: Text, own_draft: List<Pick>? = none }

data Model {
  codes: List<Text>,
  confirmed: List<List<Pick>?> = [none, none],
  sessions: List<Session?> = [none, none, none],
}

fn listing(picks: [Pick]) -> Text {
  if picks.is_empty() { return "\n  (no projects)" }
  picks.map(pick => "\n  #{pick} Tree, NT$10").join("")
}

fn Model.sign_in(edit self, terminal: Terminal, person: Person) {
  code = @codes[Int(person)]
  expect send(terminal.name, "LOGIN {code}") == "OK Hello, {person.name}."
  @sessions[Int(terminal)] = Session { person, code }
}

fn Model.connect(edit self) {
  sign_in_organizer()
  @sign_in(:library, :ann)
  @sign_in(:temple, :bo)
  @sign_in(:school, :ann)
}

// Returns the terminal's session. If its code has been replaced, this expects `line` to be refused,
// and signs in with the new one.
fn Model.session_for(edit self, terminal: Terminal, line: Str) -> Session {
  session = @sessions[Int(terminal)] else panic("every terminal is signed in")
  if session.code == @codes[Int(session.person)] { return session }
  expect refusal(terminal.name, line) == "denied"
  close(terminal.name)
  @sign_in(terminal, session.person)
  @session_for(terminal, line)
}

fn Model.draft_of(self, session: Session) -> List<Pick> {
  session.own_draft else @confirmed[Int(session.person)] else []
}

fn Model.is_unconfirmed(self, session: Session) -> Bool {
  @draft_of(session) != (@confirmed[Int(session.person)] else [])
}

fn Model.take_step(edit self, step: Step) {
  match step {
    :sign_in(terminal, person) => @sign_in(terminal, person)
    :mark(terminal, pick, is_approved) => {
      line = "{if is_approved { "APPROVE" } else { "UNAPPROVE" }} {pick}"
      session = @session_for(terminal, line)
      var draft = @draft_of(session).filter(other => other != pick)
      if is_approved { draft.push(pick) }
      draft.sort()
      is_confirmed = @confirmed[Int(session.person)] == draft
      status = if is_confirmed { ballot_heading } else { redrafted_heading }
      expect send(terminal.name, line) == status + listing(draft)
      @sessions[Int(terminal)] = Session { ..session, own_draft: draft }
    }
    :mark_missing(terminal, pick) => {
      line = "APPROVE {pick} 9"
      _ = @session_for(terminal, line)
      expect refusal(terminal.name, line) == "no_project"
    }
    :confirm(terminal) => {
      session = @session_for(terminal, "CONFIRM")
      draft = @draft_of(session)
      expect send(terminal.name, "CONFIRM") == confirmed_heading + listing(draft)
      @confirmed[Int(session.person)] = draft
      @sessions[Int(terminal)] = Session { ..session, own_draft: none }
    }
    :quit(terminal) => {
      session = @sessions[Int(terminal)] else panic("every terminal is signed in")
      is_current = session.code == @codes[Int(session.person)]
      is_warned = if is_current { @is_unconfirmed(session) } else { session.own_draft is not none }
      expect send(terminal.name, "QUIT")
        == if is_warned { goodbye_with_draft } else { "OK Goodbye." }

      close(terminal.name)
      @sign_in(terminal, session.person)
    }
    :reissue(person) => @codes[Int(person)] = reissue(person.name)
    :lose_power => {
      power_loss()
      for name in ["organizer", "library", "temple", "school"] { close(name) }
      start([])
      @connect()
    }
  }
}

// This skips a terminal whose code was replaced, so that any command can be the first it's refused.
fn Model.expect_reviewed(self, terminal: Terminal) {
  session = @sessions[Int(terminal)] else panic("every terminal is signed in")
  if session.code != @codes[Int(session.person)] { return }
  var expected: Text = no_ballot
  if @confirmed[Int(session.person)] is some(picks) { expected = ballot_heading + listing(picks) }
  if @is_unconfirmed(session) { expected += draft_heading + listing(@draft_of(session)) }
  expect send(terminal.name, "BALLOT") == expected
}

fn Model.expect_counted(self, person: Person) {
  run("phone", "LOGIN {@codes[Int(person)]}")
  picks = @confirmed[Int(person)] else {
    expect send("phone", "SHARE") == no_share
    return
  }

  expect send("phone", "BALLOT") == ballot_heading + listing(picks)
  ballots = @confirmed.filter_map(ballot => ballot)
  share = 300 / ballots.size
  paid = picks.sum(pick => 10 / ballots.count(ballot => ballot.has(pick)))
  statement = send("phone", "SHARE")
  expect statement.starts_with("OK Your share was NT${share}.")
  expect statement.ends_with("Unspent: NT${share - paid}.")
  for pick in 1..=3 {
    expect statement.contains("#{pick} Tree, NT$10. You paid NT$") == picks.has(pick)
    approvals = ballots.count(ballot => ballot.has(pick))
    expect send("phone", "PROJECT {pick}").contains("Approved by {approvals} of {ballots.size} ")
  }
}

test "only the last confirmed ballots count, through sign-ins, new codes and restarts" (
  steps: Steps,
) {
  with_server(() => {
    codes = open_for(Person.all.map(person => person.name), trees(300, [10, 10, 10]))
    var model = Model { codes }
    model.connect()
    for step in steps {
      model.take_step(step)
      for terminal in Terminal.all { model.expect_reviewed(terminal) }
    }

    close_and_count()
    for person in Person.all { model.expect_counted(person) }
  })
}
