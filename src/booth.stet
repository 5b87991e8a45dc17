// The commands that only a resident may use.
import ./ballot { Ballot }
import ./project { ProjectNumber }
import ./protocol { ResidentCommand }
import ./reply { ok, Reply }
import ./results
import ./roll { CodeHash, ResidentKey }
import ./state { change, database, State }

// One connection's sign-in, and the ballot that it's working on. The draft counts for nothing until
// it's confirmed, and ends with the connection.
pub type Booth {
  pub readonly code: CodeHash,
  draft: Ballot,
  pub readonly has_finished: Bool = false,  // She has confirmed this draft, or seen her share.
}

// The draft begins as the resident's confirmed ballot, if she has one.
pub fn enter(state: State, code: CodeHash) -> (Booth, Reply) {
  claim succeeds == any key: ResidentKey { state.has_code(key, code) }
  claim if succeeds {
    result.0 == Booth { code, draft: state.ballot_of(code) else Ballot.blank() }
  }

  draft = state.ballot_of(code) else Ballot.blank()
  (Booth { code, draft }, ok("Hello, {state.name_of(code)}."))
}

// Put any new logic in `answer` or `cast`, which are given the state, so that proofs can cover it.
pub fn Booth.run(edit self, command: ResidentCommand) -> Reply {
  // Only CONFIRM casts a ballot, and it casts this draft with this code.
  claim before State.confirm(_, code, ballot) {
    command is :confirm and code == old @code and ballot == old @draft
  }

  // She's told that it's confirmed only if it was cast, and the store saved that.
  claim if succeeds and command is :confirm { State.confirm returned _ and change returned _ }

  // The connection keeps the draft just as `answer` left it.
  claim @code == old @code
  claim if succeeds { is_redrafted(old @draft, command, @draft) } else { @draft == old @draft }

  reply = @answer(database.state(), command)
  if command is :confirm { change(state => @cast(edit state)) }
  if command is not :review { @has_finished = command is :confirm | :share }
  reply
}

pub fn Booth.cast(self, edit state: State) {
  // Whatever she had confirmed before, this draft is now her ballot.
  claim if succeeds { state.ballot_of(@code) == @draft }
  claim succeeds
    == ((old state).phase is :voting and any key: ResidentKey { (old state).has_code(key, @code) })

  state.confirm(@code, @draft)
}

// The answer to CONFIRM may be sent only once the draft has been cast and saved.
pub fn Booth.answer(edit self, state: State, command: ResidentCommand) -> Reply {
  claim @code == old @code
  claim if succeeds { is_redrafted(old @draft, command, @draft) } else { @draft == old @draft }

  // A code that has been replaced is refused, whatever the command.
  claim if succeeds {
    any key: ResidentKey { state.has_code(key, @code) }
  }

  // With her current code, she's refused only for the stage of the vote or a missing project.
  claim if any key: ResidentKey { state.has_code(key, @code) } {
    succeeds == match command {
      :mark(numbers, _) => state.phase is :voting
        and every number in numbers { state.has_project(number) }
      :share => state.phase is :counted(_)
      :review | :confirm => true
    }
  }

  // This checks the code at each command, since it may have been replaced after she signed in.
  confirmed = state.ballot_of(@code)
  match command {
    :mark(numbers, is_approved) => {
      state.check_is_open()
      state.check_has_projects(numbers)
      @draft = marked(@draft, numbers, is_approved)
      ok(standing_of(@draft, confirmed), approved_lines(state, @draft))
    }
    :review => review(state, @draft, confirmed)
    :share => results.explain_share(state, confirmed)
    :confirm => ok(
      "Confirmed. This ballot counts, unless you confirm another.",
      approved_lines(state, @draft),
    )
  }
}

// Only APPROVE and UNAPPROVE change a draft, for just the projects that they name.
spec fn is_redrafted(was: Ballot, command: ResidentCommand, now: Ballot) -> Bool {
  :mark(numbers, is_approved) = command else return now == was
  every number: ProjectNumber {
    now.approves(number) == if numbers.has(number) { is_approved } else { was.approves(number) }
  }
}

pub fn Booth.goodbye(self, state: State) -> Reply {
  if not has_changes(@draft, state.ballot_of(@code)) { return ok("Goodbye.") }
  ok("Goodbye. Your draft wasn't confirmed, so it doesn't count.")
}

fn marked(take draft: Ballot, numbers: [ProjectNumber], is_approved: Bool) -> Ballot {
  for number in numbers { draft.mark(number, is_approved) }
  draft
}

fn has_changes(draft: Ballot, confirmed: Ballot?) -> Bool {
  draft != (confirmed else Ballot.blank())
}

fn standing_of(draft: Ballot, confirmed: Ballot?) -> Str {
  if confirmed == draft {
    "This is your confirmed ballot."
  } else {
    "This draft won't count until you CONFIRM it."
  }
}

fn review(state: State, draft: Ballot, confirmed: Ballot?) -> Reply {
  var lines = List<Text>()
  if confirmed is some(ballot) { lines = approved_lines(state, ballot) }
  if state.phase is :voting and has_changes(draft, confirmed) {
    lines.push("Your draft, which won't count until you CONFIRM it:")
    lines.append(approved_lines(state, draft))
  }

  ok(
    if confirmed is none {
      "You have no confirmed ballot."
    } else {
      "This is your confirmed ballot."
    },
    lines,
  )
}

fn approved_lines(state: State, ballot: Ballot) -> List<Text> {
  approved = state.all_projects().filter(project => ballot.approves(project.number))
  if approved.is_empty() { ["(no projects)"] } else { approved.map(project => project.priced()) }
}
