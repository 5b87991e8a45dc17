import ./count
import ./helpers { approving, costing }

test "a statement has what a voter paid in each round, and what she had left" {
  ballots = [approving([1, 3]), approving([3]), approving([2])]
  outcome = count.count(300, costing([60, 80, 140]), ballots, none)
  lines = entries(outcome, ballots[0])
    .map(entry => "{entry.project} {entry.paid.text()} {entry.left.text()}")

  expect lines == ["1 NT$60 NT$40", "2 NT$0 NT$40", "3 NT$40 NT$0"]
}
