import ./helpers { approving, costing, FewMarks, numbers_marked, SmallBudget, SmallCost }
import ./model
import ./statement

fn counted(budget: Dollars, costs: [Dollars], ballots: [List<ProjectNumber>]) -> Outcome {
  count(budget, costing(costs), ballots.map(numbers => approving(numbers)))
}

fn funded(
  budget: Dollars,
  costs: [Dollars],
  ballots: [List<ProjectNumber>],
) -> List<ProjectNumber> {
  counted(budget, costs, ballots).rounds.map(round => round.project)
}

test "a minority gets its part of the budget, though the majority could spend it all" {
  expect funded(300, [100, 100, 100, 100], [[1, 2, 3], [1, 2, 3], [4]]) == [1, 2, 4]
}

test "the lowest charge goes first, and not the lowest cost or the most votes" {
  // The charges are 30, 20 and 25.
  expect funded(900, [90, 40, 25], [[1, 2], [1, 2], [1, 3]]) == [2, 3, 1]
}

test "a project falls behind when its supporters have spent their money" {
  // Each share is 100. Project 3 asks 70 at first, but 100 once the first voter has only 40 left.
  expect funded(300, [60, 80, 140], [[1, 3], [3], [2]]) == [1, 2, 3]
  expect funded(300, [60, 80, 140], [[3], [3], [2]]) == [3, 2]
}

test "a tie goes to the lower number, even if the other has more supporters" {
  expect funded(200, [100, 200], [[1, 2], [2]]) == [1]
}

test "thirds of a dollar add up exactly" {
  expect funded(2, [1, 1], [[1, 2], [1, 2], [1, 2]]) == [1, 2]
}

test "nothing is funded without voters, supporters or enough money" {
  expect funded(100, [1], []) == []
  expect funded(100, [1], [[]]) == []
  expect funded(100, [101], [[1]]) == []
  expect funded(100, [], [[]]) == []
}

test "the largest budget can be spent to the last dollar" {
  most = project.max_dollars
  expect funded(most, [most - 1, 1], [[1, 2], [1, 2], [1, 2]]) == [2, 1]
}

fn small(number: Nat) -> Int {
  Int(number.to_u64() else panic("a small vote has small numbers"))
}

test "the rounds and the statements agree with a plain model" (
  budget: SmallBudget,
  costs: [SmallCost; 5],
  marks: FewMarks,
) {
  ballots = marks.map(numbers_marked)
  outcome = counted(budget, costs.map(cost => cost), ballots.map(numbers => numbers.map(n => n)))
  rounds = outcome.rounds.map(round => {
    bottom = small(round.units_per_dollar) * round.charge.payers
    (Int(round.project), model.fraction(small(round.charge.units), bottom))
  })

  expected = model.equal_shares(budget, costs.map(cost => Int(cost)), ballots)
  expect rounds == expected.funded

  for i, numbers in ballots {
    last = statement.entries(outcome, approving(numbers.map(n => n))).last() else continue
    expect model.fraction(small(last.left.units), small(last.left.units_per_dollar))
      == expected.left[i]
  }
}
