// Short ways to write a test's inputs.
import ./ballot { Ballot }
import ./project { Dollars, Project, ProjectNumber }

pub fn approving(numbers: [ProjectNumber]) -> Ballot {
  var ballot = Ballot.blank()
  for number in numbers { ballot.mark(number, true) }
  ballot
}

// Projects that are numbered from 1.
pub fn costing(costs: [Dollars]) -> List<Project> {
  List.filled_by(costs.size, i => Project {
    number: i + 1,
    cost: costs[i],
    title: "Project {i + 1}",
    description: "",
  })
}

// These are small, so that ties and empty purses are common.
pub type SmallBudget = Int where 1 <= it <= 60
pub type SmallCost = Int where 1 <= it <= 20
pub type SmallMinimum = Int where 1 <= it <= 4
pub type FewMarks = List<[Bool; 5]> where it.size <= 7

pub fn numbers_marked(marks: [Bool; 5]) -> List<Int> {
  List.filled_by(5, i => i + 1).filter(number => marks[number - 1])
}

// The six dots that don't matter in a name, then their other widths and their other code points.
pub const dots = ".\u{b7}\u{2d9}\u{2022}\u{2027}\u{30fb}\u{ff0e}\u{ff65}\u{fe52}\u{2024}\u{387}"

// Unicode's first two planes, and the block of tags and variation selectors. All that's assigned
// elsewhere is ideographs and private use.
pub fn most_chars() -> List<Char> {
  codes = List.filled_by(0x20000, code => code) + List.filled_by(0x1000, code => 0xe0000 + code)
  codes.filter_map(code => Char.of(u32(code)))
}
