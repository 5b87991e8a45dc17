// The saved vote, and the rules that every change to it has to follow.
import server/saved_state
import server/store
import ./project { Project, ProjectNumber }

pub type State { projects: store.Table<ProjectNumber, Project> = store.Table() }

pub State is store.Tables

pub const database = saved_state.Database<State>.new()

pub State is saved_state.Stored {
  // This runs after every change, and nothing is saved if a rule is broken.
  fn rules(_before: State, _after: State, edit _tx: saved_state.Tx) {}
}

// The projects, in the order of their numbers.
pub fn State.all_projects(self) -> List<Project> { @projects.all().values() }
