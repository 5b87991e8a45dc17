// Short ways to write a test's inputs.
import ./ballot { Ballot }
import ./project { Dollars, Project, ProjectNumber }

pub fn approving(numbers: [ProjectNumber]) -> Ballot {
  var ballot = Ballot.blank()
  for number in numbers { ballot.mark(number, true) }
  ballot
}

// Projects that are numbered from 1.
pub fn costing(costs: [Dollars]) -> List<Project> {
  List.filled_by(costs.size, i => Project {
    number: i + 1,
    cost: costs[i],
    title: "Project {i + 1}",
    description: "",
  })
}

// These are small, so that ties and empty purses are common.
pub type SmallBudget = Int where 1 <= it <= 60
pub type SmallCost = Int where 1 <= it <= 20
pub type FewMarks = List<[Bool; 5]> where it.size <= 7

pub fn numbers_marked(marks: [Bool; 5]) -> List<Int> {
  List.filled_by(5, i => i + 1).filter(number => marks[number - 1])
}
