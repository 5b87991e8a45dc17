// Short ways to write a test's inputs.
import ./ballot { Ballot }
import ./project { Project }

pub fn approving(numbers: [Int]) -> Ballot {
  var ballot = Ballot.blank()
  for number in numbers { ballot.mark(number, true) }
  ballot
}

// Projects that are numbered from 1.
pub fn costing(costs: [Int]) -> List<Project> {
  List.filled_by(costs.size, i => Project {
    number: i + 1,
    cost: costs[i],
    title: "Project {i + 1}",
    description: "",
  })
}

// Projects are numbered from 1, and a ballot is a list of those numbers.
pub data Vote { budget: Int, costs: List<Int>, ballots: List<List<Int>>, minimum: Int? = none }

pub fn Vote.without_top_ups(self) -> Vote { Vote { ..self, minimum: none } }

// A vote for a test to draw. It's small, so that ties and empty purses are common.
pub data SmallVote {
  budget: SmallBudget,
  costs: [SmallCost; 5],
  marks: FewMarks,
  minimum: SmallMinimum,
}

pub type SmallBudget = Int where 1 <= it <= 60
pub type SmallCost = Int where 1 <= it <= 20
pub type SmallMinimum = Int where 1 <= it <= 4
pub type FewMarks = List<[Bool; 5]> where it.size <= 7

pub fn SmallVote.with_top_ups(self) -> Vote {
  numbers = List.filled_by(@costs.size, i => i + 1)
  Vote {
    budget: @budget,
    costs: @costs.map(cost => Int(cost)),
    ballots: @marks.map(marked => numbers.filter(number => marked[number - 1])),
    minimum: @minimum,
  }
}

// The test runs once for each.
pub fn SmallVote.with_and_without_top_ups(self) -> Vote {
  each(@with_top_ups().without_top_ups(), @with_top_ups())
}

// The six dots that don't matter in a name, then their other widths and their other code points.
pub const dots = ".\u{b7}\u{2d9}\u{2022}\u{2027}\u{30fb}\u{ff0e}\u{ff65}\u{fe52}\u{2024}\u{387}"

// Unicode's first two planes, and the block of tags and variation selectors. All that's assigned
// elsewhere is ideographs and private use.
pub fn most_chars() -> List<Char> {
  codes = List.filled_by(0x20000, code => code) + List.filled_by(0x1000, code => 0xe0000 + code)
  codes.filter_map(code => Char.of(u32(code)))
}
