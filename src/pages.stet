// The replies that describe the vote while it's being prepared or is open.
import ./project { Project }
import ./reply { ok, Reply }

pub fn project_list(projects: [Project]) -> Reply {
  ok("{projects.size.with_noun("project", "projects")}.", projects.map(project_line))
}

fn project_line(project: Project) -> Text {
  "#{project.number} {project.title}, NT${project.cost.with_commas()}"
}
