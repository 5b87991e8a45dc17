// The commands that only a resident may use.
import ./ballot { Ballot }
import ./codes { CodeHash }
import ./project { ProjectNumber }
import ./protocol { ResidentCommand }
import ./reply { ok, Reply }
import ./results
import ./roll { ResidentKey }
import ./state { change, database, State }

// One connection's sign-in, and the draft that it's editing, if any. That counts for nothing until
// it's confirmed, and ends with the connection.
pub type Booth {
  pub readonly code: CodeHash,
  own_draft: Ballot? = none,
  pub readonly has_finished: Bool = false,  // She has confirmed her draft, or seen her share.
}

// With no edits here, the draft follows her confirmed ballot, which another connection may replace.
fn Booth.draft(self, confirmed: Ballot?) -> Ballot { @own_draft else confirmed else Ballot.blank() }

pub fn enter(state: State, code: CodeHash) -> (Booth, Reply) {
  claim succeeds == any key: ResidentKey { state.has_code(key, code) }
  claim if succeeds { result.0 == Booth { code, own_draft: none } }

  (Booth { code }, ok("Hello, {state.name_of(code)}."))
}

// Put any new logic in `answer` or `cast`, which are given the state, so that proofs can cover it.
pub fn Booth.run(edit self, command: ResidentCommand) -> Reply {
  // Only CONFIRM casts a ballot. It casts this draft with this code, and if there are no edits,
  // that's the ballot which she has in the very state that's being changed.
  claim before State.confirm(state, code, ballot) {
    command is :confirm and code == old @code and ballot == (old self).draft(state.ballot_of(code))
  }

  // She's told that it's confirmed only if it was cast, and the store saved that.
  claim if succeeds and command is :confirm { State.confirm returned _ and change returned _ }

  // Edits begin only with an accepted APPROVE or UNAPPROVE, and last until a CONFIRM gets OK.
  claim @code == old @code
  claim if fails or command is :review | :share { @own_draft == old @own_draft }
  claim if succeeds and command is :confirm { @own_draft is none }
  claim if succeeds and command is :mark(_, _) {
    any Booth.answer(_, state, _) returned _ {
      is_redrafted(old self, state.ballot_of(@code), command, self)
    }
  }

  reply = @answer(database.state(), command) else change(state => @cast(edit state))
  if command is :confirm { @own_draft = none }
  if command is not :review { @has_finished = command is :confirm | :share }
  reply
}

// This reads her ballot inside the change, since `database.state()` lacks one that another
// connection is still saving.
pub fn Booth.cast(self, edit state: State) -> Reply {
  // Whatever she had confirmed before, the draft that she edited is now her ballot.
  claim if succeeds and @own_draft is some(edited) { state.ballot_of(@code) == edited }

  // With no edits, her ballot stays as it was, or is blank if she had none.
  claim if succeeds and @own_draft is none {
    state.ballot_of(@code) == ((old state).ballot_of(@code) else Ballot.blank())
  }

  claim succeeds
    == ((old state).phase is :voting and any key: ResidentKey { (old state).has_code(key, @code) })

  draft = @draft(state.ballot_of(@code))
  state.confirm(@code, draft)
  ok("Confirmed. This ballot counts, unless you confirm another.", approved_lines(state, draft))
}

// Returns none for CONFIRM, which `cast` answers.
pub fn Booth.answer(edit self, state: State, command: ResidentCommand) -> Reply? {
  claim @code == old @code
  claim if succeeds { (result is none) == (command is :confirm) }
  claim if succeeds {
    is_redrafted(old self, state.ballot_of(@code), command, self)
  }

  claim if fails { @own_draft == old @own_draft }

  // A code that has been replaced is refused, whatever the command.
  claim if succeeds {
    any key: ResidentKey { state.has_code(key, @code) }
  }

  // With her current code, she's refused only for the stage of the vote or a missing project.
  claim if any key: ResidentKey { state.has_code(key, @code) } {
    succeeds == match command {
      :mark(numbers, _) => state.phase is :voting
        and every number in numbers { state.has_project(number) }
      :share => state.phase is :counted(_)
      :review | :confirm => true
    }
  }

  // This checks the code at each command, since it may have been replaced after she signed in.
  confirmed = state.ballot_of(@code)
  match command {
    :mark(numbers, is_approved) => {
      state.check_is_open()
      state.check_has_projects(numbers)
      draft = marked(@draft(confirmed), numbers, is_approved)
      @own_draft = draft
      ok(draft_heading(draft, confirmed), approved_lines(state, draft))
    }
    :review => review(state, @draft(confirmed), confirmed)
    :share => results.explain_share(state, confirmed)
    :confirm => none
  }
}

// Only APPROVE and UNAPPROVE edit a draft, for just the projects that they name. A first edit
// starts from her confirmed ballot, or from a blank one.
spec fn is_redrafted(was: Booth, confirmed: Ballot?, command: ResidentCommand, now: Booth) -> Bool {
  :mark(numbers, is_approved) = command else return now.own_draft == was.own_draft
  start = was.own_draft else confirmed else Ballot.blank()
  draft = now.own_draft else return false
  every number: ProjectNumber {
    draft.approves(number) == if numbers.has(number) { is_approved } else { start.approves(number) }
  }
}

pub fn Booth.goodbye(self, state: State) -> Reply {
  if not @has_unconfirmed_draft(state) { return ok("Goodbye.") }
  ok("Goodbye. Your draft wasn't confirmed, so it doesn't count.")
}

fn Booth.has_unconfirmed_draft(self, state: State) -> Bool {
  draft = @own_draft else return false

  // A code that has been replaced mustn't learn whether the draft matches her ballot.
  confirmed = state.ballot_of(@code) catch _ { return true }
  has_changes(draft, confirmed)
}

fn marked(take draft: Ballot, numbers: [ProjectNumber], is_approved: Bool) -> Ballot {
  for number in numbers { draft.mark(number, is_approved) }
  draft
}

fn has_changes(draft: Ballot, confirmed: Ballot?) -> Bool {
  draft != (confirmed else Ballot.blank())
}

const ballot_heading = "This is your confirmed ballot."

fn draft_heading(draft: Ballot, confirmed: Ballot?) -> Str {
  if confirmed == draft { ballot_heading } else { "This draft won't count until you CONFIRM it." }
}

fn review(state: State, draft: Ballot, confirmed: Ballot?) -> Reply {
  var lines = List<Text>()
  if confirmed is some(ballot) { lines = approved_lines(state, ballot) }
  if state.phase is :voting and has_changes(draft, confirmed) {
    lines.push("Your draft, which won't count until you CONFIRM it:")
    lines.append(approved_lines(state, draft))
  }

  ok(if confirmed is none { "You have no confirmed ballot." } else { ballot_heading }, lines)
}

fn approved_lines(state: State, ballot: Ballot) -> List<Text> {
  approved = state.all_projects().filter(project => ballot.approves(project.number))
  if approved.is_empty() { ["(no projects)"] } else { approved.map(project => project.priced()) }
}
