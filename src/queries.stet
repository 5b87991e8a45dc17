// The commands that anyone may use. They only read.
import ./amount { dollars }
import ./project { Project }
import ./protocol { Query, Verb }
import ./reply { ok, Reply }
import ./results
import ./state { State }
import ./top_up { Minimum }

const usage_width = 20

pub fn run(state: State, query: Query) -> Reply {
  match query {
    :help => ok("These are the commands.", Verb.all.flat_map(help_lines))
    :status => status(state)
    :projects => {
      projects = state.all_projects()
      ok(
        "{projects.size.with_noun("project", "projects")}.",
        projects.map(project => project_line(state, project)),
      )
    }
    :project(number) => {
      project = state.project(number)
      var details = List<Text>()
      if not project.description.is_empty() { details.push(project.description) }
      if results.approval(state, number) is some(approval) { details.push(approval) }
      ok(project.priced(), details)
    }
    :results => results.summary(state)
    :round(number) => results.explain_round(state, number)
  }
}

fn project_line(state: State, project: Project) -> Text {
  approval = results.approval(state, project.number) else return project.priced()
  "{project.priced()}. {approval}"
}

fn help_lines(verb: Verb) -> List<Text> {
  usage = "{verb.name.upper_ascii()} {verb.arguments}"
  if usage.size > usage_width { return [usage, "{" ".repeat(usage_width)}  {verb.purpose}"] }
  ["{usage.pad_end(usage_width)}  {verb.purpose}"]
}

fn status(state: State) -> Reply {
  budget: Text = if state.budget is some(amount) { dollars(amount) } else { "not set" }
  stage = match state.phase {
    :preparing => "The vote is being prepared."
    :voting => "Voting is open."
    :counting => "Voting has closed, and the ballots are being counted."
    :counted(_) => "The ballots have been counted."
  }

  ok(stage, [
    "Budget: {budget}",
    "Projects: {state.all_projects().size}",
    "Residents: {state.resident_count().with_commas()}",
    "Confirmed ballots: {state.voter_count().with_commas()}",
    "Top-ups: {top_up_choice(state.top_up_minimum)}",
  ])
}

// Such as "off", or "on, for projects with at least 2 supporters". TOPUP replies with it too.
pub fn top_up_choice(minimum: Minimum?) -> Text {
  needed = minimum else return "off"
  "on, for projects with at least {needed.with_noun("supporter", "supporters")}"
}
