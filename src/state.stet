// The saved vote, and the rules that every change to it has to follow.
import error
import server/rules
import server/saved_state
import server/store
import ./project { Dollars, Project, ProjectNumber }
import ./refusal { Refusal }

pub type State {
  pub readonly budget: Dollars? = none,
  projects: store.Table<ProjectNumber, Project> = store.Table(),
}

pub State is store.Tables

pub const database = saved_state.Database<State>.new()

pub State is saved_state.Stored {
  // This runs after every change, and nothing is saved if a rule is broken.
  fn rules(_before: State, _after: State, edit _tx: saved_state.Tx) {}
}

// Runs `apply` on a draft of the State, and returns once its edits are on disk. If `apply` is
// refused, they're discarded.
pub fn change<T: Copy + Owned>(apply: pure fn(edit State) -> T fails Refusal uses nothing) -> T {
  database.change(rules.no_caller(), (state, _) => apply(edit state)) catch error.Error(failure) {
    Log.line("can't save a change: {failure}")
    fail Refusal.unsaved
  }
}

// ## The budget and the projects

// The projects, in the order of their numbers.
pub fn State.all_projects(self) -> List<Project> { @projects.all().values() }

pub fn State.project(self, number: ProjectNumber) -> Project {
  @projects.get(number) else fail Refusal.no_project
}

pub fn State.set_budget(edit self, budget: Dollars) { @budget = budget }

pub fn State.propose(edit self, project: Project) {
  if @projects.has(project.number) { fail Refusal.number_taken }
  @projects.insert(project.number, project)
}

pub fn State.withdraw(edit self, number: ProjectNumber) {
  if not @projects.has(number) { fail Refusal.no_project }
  @projects.remove(number)
}
