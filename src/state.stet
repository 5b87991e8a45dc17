// The saved vote, and the changes that can be made to it.
part state_rules

import error
import server/rules
import server/saved_state
import server/store
import ./ballot { Ballot }
import ./codes { CodeHash }
import ./count { Outcome }
import ./method
import ./names { Name }
import ./project { Dollars, Project, ProjectNumber }
import ./refusal { Refusal }
import ./roll { max_residents, Resident, ResidentIndexes, ResidentKey }
import ./tally { Papers, Tally }
import ./top_up { Minimum }

pub type Phase = preparing | voting | counting | counted(Frozen<Outcome>)

type Residents = store.Table<ResidentKey, Resident, store.InMemory, ResidentIndexes>

pub type State {
  pub readonly phase: Phase = :preparing,
  pub readonly budget: Dollars? = none,
  pub readonly top_up_minimum: Minimum? = none,  // With none, top-ups are off.
  projects: store.Table<ProjectNumber, Project> = store.Table(),
  residents: Residents = store.Table(),
  ballots: store.Table<ResidentKey, Ballot> = store.Table(),  // each voter's last confirmed one
}

pub State is store.Tables

// For other modules' tests. The server gets its State from the store.
pub fn State.new() -> State { State {} }

pub const database = saved_state.Database<State>.new()

// Runs `apply` on a draft of the State, and returns once its edits are on disk. If `apply` is
// refused, they're discarded.
pub fn change<T: Copy + Owned>(apply: pure fn(edit State) -> T fails Refusal uses nothing) -> T {
  claim if succeeds { saved_state.Database.change returned _ }

  database.change(rules.no_caller(), (state, _) => apply(edit state)) catch error.Error(failure) {
    Log.line("can't save a change: {failure}")
    fail Refusal.unsaved
  }
}

// ## Phases

fn State.check_is_preparing(self) {
  if @phase is not :preparing { fail Refusal.already_open }
}

fn State.check_is_not_closed(self) {
  if @phase is :counting | :counted(_) { fail Refusal.closed }
}

pub fn State.check_is_open(self) {
  match @phase {
    :preparing => fail Refusal.not_open
    :voting => {}
    :counting | :counted(_) => fail Refusal.closed
  }
}

pub spec fn State.is_ready_to_open(self) -> Bool {
  @phase is :preparing and @budget is not none and @projects.size() > 0
}

pub fn State.check_can_open(self) {
  @check_is_preparing()
  if @budget is none or @projects.size() == 0 { fail Refusal.not_ready }
}

pub fn State.open(edit self) {
  claim succeeds == (old self).is_ready_to_open()
  claim identical(self, if succeeds { State { ..old self, phase: :voting } } else { old self })

  @check_can_open()
  @phase = :voting
}

pub fn State.close(edit self) {
  claim succeeds == (old @phase is :voting)
  claim identical(self, if succeeds { State { ..old self, phase: :counting } } else { old self })

  @check_is_open()
  @phase = :counting
}

pub fn State.papers(self) -> Papers {
  require @phase is :counting

  // Each voter's saved ballot is counted once, and there are no others.
  claim result.ballots == @ballots.entries().map(((_, ballot)) => ballot)

  // They're counted with the saved budget, projects and choice of top-ups.
  claim @budget == result.budget and @top_up_minimum == result.minimum
  claim result.projects == @projects.entries().map(((_, project)) => project)

  Papers {
    budget: @budget else panic("voting doesn't open without a budget"),
    projects: @all_projects(),
    ballots: @ballots.all().values(),
    minimum: @top_up_minimum,
  }
}

pub fn State.publish(edit self, tally: Tally) {
  claim @phase == if old @phase is :counting { :counted(tally.outcome) } else { old @phase }

  // An earlier try may have been saved, though it seemed to fail.
  if @phase is not :counting { return }

  // The count ran outside this change, so only this test ties its papers to the saved ones.
  if tally.papers.value != @papers() { panic("the papers don't change once voting closes") }
  @phase = :counted(tally.outcome)
}

// Whether the saved outcome is what the method gives for the saved budget, projects, ballots and
// choice of top-ups.
pub spec fn State.is_truly_counted(self) -> Bool {
  :counted(outcome) = @phase else return false
  budget = @budget else return false
  projects = @projects.entries().map(((_, project)) => project)
  ballots = @ballots.entries().map(((_, ballot)) => ballot)
  method.is_true_outcome(budget, projects, ballots, @top_up_minimum, outcome)
}

pub fn State.outcome(self) -> Frozen<Outcome> {
  match @phase {
    :preparing | :voting => fail Refusal.not_closed
    :counting => fail Refusal.counting
    :counted(outcome) => outcome
  }
}

// ## The budget, the top-ups and the projects

// The projects, in the order of their numbers.
pub fn State.all_projects(self) -> List<Project> { @projects.all().values() }

pub fn State.project(self, number: ProjectNumber) -> Project {
  @projects.get(number) else fail Refusal.no_project
}

pub spec fn State.has_project(self, number: ProjectNumber) -> Bool {
  @projects.row(number) is not none
}

pub fn State.check_has_projects(self, numbers: [ProjectNumber]) {
  if not numbers.all(number => @projects.has(number)) { fail Refusal.no_project }
}

pub fn State.set_budget(edit self, budget: Dollars) {
  @check_is_preparing()
  @budget = budget
}

pub fn State.set_top_ups(edit self, minimum: Minimum?) {
  claim succeeds == (old @phase is :preparing)
  claim identical(
    self,
    if succeeds { State { ..old self, top_up_minimum: minimum } } else { old self },
  )

  @check_is_preparing()
  @top_up_minimum = minimum
}

pub fn State.propose(edit self, project: Project) {
  @check_is_preparing()
  if @projects.has(project.number) { fail Refusal.number_taken }
  @projects.insert(project.number, project)
}

pub fn State.withdraw(edit self, number: ProjectNumber) {
  @check_is_preparing()
  if not @projects.has(number) { fail Refusal.no_project }
  @projects.remove(number)
}

// ## Residents

pub fn State.resident_count(self) -> Size { @residents.size() }

// There's at most one, unless an earlier version enrolled the name again with different spaces,
// dots or invisible characters.
fn State.residents_named(self, name: Name) -> List<ResidentKey> {
  claim every key: ResidentKey { result.has(key) == @has_name(key, name) }
  claim if result.size > 1 { result[0] != result[1] }

  @residents.all_with_key(it => it.name, names.key_of(name)).keys()
}

pub fn State.enroll(edit self, name: Name, code: CodeHash) {
  // While the roll is open and has room, a name is enrolled exactly when nobody has it.
  claim succeeds
    == (old @phase is :preparing | :voting
      and (old @residents).size() < max_residents
      and every key: ResidentKey { not (old self).has_name(key, name) })

  // It adds that resident, and leaves the others and every ballot alone.
  claim if succeeds {
    any key: ResidentKey {
      (old @residents).row(key) is none
        and @residents.row(key) == Resident { name, code }
        and @residents.differs_only_at(old @residents, key)
    }
  }

  claim identical(self, State { ..old self, residents: @residents })
  claim if fails { identical(self, old self) }

  @check_is_not_closed()
  if not @residents_named(name).is_empty() { fail Refusal.name_taken }
  if @residents.size() >= max_residents { fail Refusal.roll_full }
  @residents.insert(unused_key(@residents, name), Resident { name, code })
}

// An earlier version may have saved another name under this one's key, such as Z˙ofia under
// Żofia's. Dots are then added until the key is free, so that she doesn't take over that resident's
// row or ballot. Nobody sees them, and a name is looked up by its index and not by this key.
fn unused_key(residents: Residents, name: Name) -> ResidentKey {
  claim residents.row(result) is none

  var key = names.key_of(name)
  while residents.has(key) { key.push('.') }
  key
}

// The resident's old code stops working. This ends with the voting, so that the organizer can't
// use it afterward to see how someone voted.
pub fn State.reissue(edit self, name: Name, code: CodeHash) {
  // Until then, a name gets a new code exactly when one resident has it.
  claim succeeds
    == (old @phase is :preparing | :voting
      and any key: ResidentKey { (old self).alone_has_name(key, name) })

  // It replaces her code and nobody else's, and keeps her name and every ballot.
  claim if succeeds {
    any key: ResidentKey {
      (old self).has_name(key, name)
        and (old @residents).row(key) is some(resident)
        and @residents.row(key) == Resident { ..resident, code }
        and @residents.differs_only_at(old @residents, key)
    }
  }

  claim identical(self, State { ..old self, residents: @residents })
  claim if fails { identical(self, old self) }

  @check_is_not_closed()
  keys = @residents_named(name)
  if keys.is_empty() { fail Refusal.no_resident }
  if keys.size > 1 { fail Refusal.ambiguous }
  _ = @residents.update(keys[0], resident => { resident.code = code })
}

pub fn State.name_of(self, code: CodeHash) -> Name {
  (_, resident) = @residents.find(it => it.code, code) else fail Refusal.denied
  resident.name
}

spec fn State.has_name(self, key: ResidentKey, name: Name) -> Bool {
  @residents.row(key) is some(resident) and names.key_of(resident.name) == names.key_of(name)
}

spec fn State.alone_has_name(self, key: ResidentKey, name: Name) -> Bool {
  @has_name(key, name) and every other: ResidentKey { other == key or not @has_name(other, name) }
}

// ## Ballots

fn State.owner_of(self, code: CodeHash) -> ResidentKey {
  (key, _) = @residents.find(it => it.code, code) else fail Refusal.denied
  key
}

pub fn State.voter_count(self) -> Size { @ballots.size() }

// How many residents' last confirmed ballots approve this project.
pub spec fn State.approval_count(self, number: ProjectNumber) -> Int {
  @ballots.entries().map(((_, ballot)) => ballot).count(ballot => ballot.approves(number))
}

pub fn State.ballot_of(self, code: CodeHash) -> Ballot? {
  // A ballot is shown for its owner's code, and for no other.
  claim if any key: ResidentKey { @has_code(key, code) } { succeeds }
  claim if succeeds {
    any key: ResidentKey { @has_code(key, code) and result == @ballots.row(key) }
  }

  @ballots.get(@owner_of(code))
}

pub fn State.confirm(edit self, code: CodeHash, ballot: Ballot) {
  // A resident can always vote while voting is open.
  claim if old @phase is :voting and any key: ResidentKey { (old self).has_code(key, code) } {
    succeeds
  }

  // It replaces the ballot of the resident who has that code, and nobody else's.
  claim if succeeds {
    old @phase is :voting and any key: ResidentKey {
      (old self).has_code(key, code)
        and @ballots.row(key) == ballot
        and @ballots.differs_only_at(old @ballots, key)
    }
  }

  claim identical(self, State { ..old self, ballots: @ballots })
  claim if fails { identical(self, old self) }

  owner = @owner_of(code)
  @check_is_open()
  @ballots.put(owner, ballot)
}

pub spec fn State.has_code(self, key: ResidentKey, code: CodeHash) -> Bool {
  @residents.row(key) is some(resident) and resident.code == code
}

// Whether all that may differ between two votes is what this resident's ballot approves.
pub spec fn State.is_twin_of(self, other: State, key: ResidentKey) -> Bool {
  identical(self, State { ..other, ballots: @ballots })
    and @ballots.differs_only_at(other.ballots, key)
    and (@ballots.row(key) is none) == (other.ballots.row(key) is none)
}
