// Short ways to write a test's inputs.
import ./ballot { Ballot }
import ./project { Dollars, Project, ProjectNumber }

pub fn approving(numbers: [ProjectNumber]) -> Ballot {
  var ballot = Ballot.blank()
  for number in numbers { ballot.mark(number, true) }
  ballot
}

// Projects that are numbered from 1.
pub fn costing(costs: [Dollars]) -> List<Project> {
  List.filled_by(costs.size, i => Project {
    number: i + 1,
    cost: costs[i],
    title: "Project {i + 1}",
    description: "",
  })
}
