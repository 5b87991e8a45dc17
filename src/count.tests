import ./helpers { approving, costing, SmallVote, Vote }
import ./model
import ./statement

fn counted(vote: Vote) -> Outcome {
  minimum = vote.minimum.map(needed => Minimum(needed))
  count(vote.budget, costing(vote.costs), vote.ballots.map(numbers => approving(numbers)), minimum)
}

fn funded(budget: Int, costs: [Int], ballots: [List<Int>]) -> List<ProjectNumber> {
  counted(Vote { budget, costs, ballots }).rounds.map(round => round.project)
}

test "a minority gets its part of the budget, though the majority could spend it all" {
  expect funded(300, [100, 100, 100, 100], [[1, 2, 3], [1, 2, 3], [4]]) == [1, 2, 4]
}

test "the lowest charge goes first, and not the lowest cost or the most votes" {
  // The charges are 30, 20 and 25.
  expect funded(900, [90, 40, 25], [[1, 2], [1, 2], [1, 3]]) == [2, 3, 1]
}

test "a project falls behind when its supporters have spent their money" {
  // Each share is 100. Project 3 asks 70 at first, but 100 once the first voter has only 40 left.
  expect funded(300, [60, 80, 140], [[1, 3], [3], [2]]) == [1, 2, 3]
  expect funded(300, [60, 80, 140], [[3], [3], [2]]) == [3, 2]
}

test "a tie goes to the lower number, even if the other has more supporters" {
  expect funded(200, [100, 200], [[1, 2], [2]]) == [1]
}

test "thirds of a dollar add up exactly" {
  expect funded(2, [1, 1], [[1, 2], [1, 2], [1, 2]]) == [1, 2]
}

test "nothing is funded without voters, supporters or enough money" {
  expect funded(100, [1], []) == []
  expect funded(100, [1], [[]]) == []
  expect funded(100, [101], [[1]]) == []
  expect funded(100, [], [[]]) == []
}

test "the largest budget can be spent to the last dollar" {
  most = project.max_dollars
  expect funded(most, [most - 1, 1], [[1, 2], [1, 2], [1, 2]]) == [2, 1]
}

// Returns each round's top-up and the project that it funded.
fn topped_up(budget: Int, costs: [Int], ballots: [List<Int>], minimum: Int) -> List<(Int, Int)> {
  counted(Vote { budget, costs, ballots, minimum }).rounds
    .map(round => (Int(round.top_up), Int(round.project)))
}

test "a top-up is the fewest whole dollars that make an eligible project affordable" {
  expect topped_up(300, [60, 110, 130, 10], [[1], [2], [3]], 1) == [(0, 1), (10, 2), (20, 3)]
  expect topped_up(100, [34, 67], [[1], [2], [2]], 1) == [(1, 2)]
  expect topped_up(400, [150, 150], [[1], [2], [], []], 1) == [(50, 1), (0, 2)]
}

test "the minimum applies only from the first top-up on" {
  expect topped_up(400, [50, 250], [[1], [2], [2], []], 3) == [(0, 1)]

  // The top-up gives the first voter enough for project 1, at a lower charge than project 2's.
  expect topped_up(400, [110, 250], [[1], [2], [2], []], 2) == [(25, 2)]
}

test "top-ups can spend the largest budget to the last dollar, and no more" {
  most = project.max_dollars
  expect topped_up(most, [most], [[1], [], []], 1) == [(666_666_666_667, 1)]
  expect topped_up(most, [most, 1], [[1], [2], []], 1) == [(0, 2)]
}

test "nothing is topped up without voters or supporters" {
  expect topped_up(100, [1], each([], [[]]), 1) == []
}

test "top-ups cost no project its place, overspend nothing and leave nothing that fits" (
  drawn: SmallVote,
) {
  vote = drawn.with_top_ups()
  without = counted(vote.without_top_ups()).rounds
  rounds = counted(vote).rounds
  expect rounds.first_items(without.size) == without

  left = vote.budget - rounds.sum(round => vote.costs[round.project - 1])
  expect left >= 0
  for at, cost in vote.costs {
    if rounds.any(round => round.project == at + 1) { continue }
    expect cost > left or drawn.marks.count(marked => marked[at]) < drawn.minimum
  }
}

fn small(number: Nat) -> Int {
  Int(number.to_u64() else panic("a small vote has small numbers"))
}

test "the rounds and the statements agree with a plain model" (drawn: SmallVote) {
  vote = drawn.with_and_without_top_ups()
  outcome = counted(vote)
  rounds = outcome.rounds.map(round => {
    bottom = small(round.units_per_dollar) * round.charge.payers
    (Int(round.project), model.fraction(small(round.charge.units), bottom))
  })

  expected = model.equal_shares(vote.budget, vote.costs, vote.ballots, vote.minimum)
  expect rounds == expected.funded
  expect outcome.rounds.map(round => Int(round.top_up)) == expected.top_ups

  for i, numbers in vote.ballots {
    last = statement.entries(outcome, approving(numbers)).last() else continue
    expect model.fraction(small(last.left.units), small(last.left.units_per_dollar))
      == expected.left[i]
  }
}
