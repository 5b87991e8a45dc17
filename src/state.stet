// The saved vote, and the rules that every change to it has to follow.
import error
import server/rules
import server/saved_state
import server/store
import ./project { Dollars, Project, ProjectNumber }
import ./refusal { Refusal }
import ./roll { CodeHash, Name, Resident, ResidentIndexes, ResidentKey }

const max_residents = 50_000

pub type State {
  pub readonly budget: Dollars? = none,
  projects: store.Table<ProjectNumber, Project> = store.Table(),
  residents: store.Table<ResidentKey, Resident, store.InMemory, ResidentIndexes> = store.Table(),
}

pub State is store.Tables

pub const database = saved_state.Database<State>.new()

pub State is saved_state.Stored {
  // This runs after every change, and nothing is saved if a rule is broken.
  fn rules(_before: State, _after: State, edit _tx: saved_state.Tx) {}
}

// Runs `apply` on a draft of the State, and returns once its edits are on disk. If `apply` is
// refused, they're discarded.
pub fn change<T: Copy + Owned>(apply: pure fn(edit State) -> T fails Refusal uses nothing) -> T {
  database.change(rules.no_caller(), (state, _) => apply(edit state)) catch error.Error(failure) {
    Log.line("can't save a change: {failure}")
    fail Refusal.unsaved
  }
}

// ## The budget and the projects

// The projects, in the order of their numbers.
pub fn State.all_projects(self) -> List<Project> { @projects.all().values() }

pub fn State.project(self, number: ProjectNumber) -> Project {
  @projects.get(number) else fail Refusal.no_project
}

pub fn State.set_budget(edit self, budget: Dollars) { @budget = budget }

pub fn State.propose(edit self, project: Project) {
  if @projects.has(project.number) { fail Refusal.number_taken }
  @projects.insert(project.number, project)
}

pub fn State.withdraw(edit self, number: ProjectNumber) {
  if not @projects.has(number) { fail Refusal.no_project }
  @projects.remove(number)
}

// ## Residents

pub fn State.resident_count(self) -> Size { @residents.size() }

pub fn State.enroll(edit self, name: Name, code: CodeHash) {
  key = roll.key_of(name)
  if @residents.has(key) { fail Refusal.name_taken }
  if @residents.size() >= max_residents { fail Refusal.roll_full }
  @residents.insert(key, Resident { name, code })
}

// The resident's old code stops working.
pub fn State.reissue(edit self, name: Name, code: CodeHash) {
  is_enrolled = @residents.update(roll.key_of(name), resident => { resident.code = code })
  if not is_enrolled { fail Refusal.no_resident }
}

pub fn State.name_of(self, code: CodeHash) -> Name {
  (_, resident) = @residents.find(it => it.code, code) else fail Refusal.denied
  resident.name
}
