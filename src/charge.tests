import ./helpers { approving }

// The offer for project 1 from supporters with these purses, beside a rich voter who's against it.
fn offer(purses: [u64], cost: u64) -> Text {
  var voters = purses.map(units => Voter { ballot: approving([1]), purse: Nat.from_u64(units) })
  voters.push(Voter { ballot: approving([2]), purse: Nat.from_u64(1_000) })
  match best_offer(voters, 1, Nat.from_u64(cost)) {
    :affordable(charge) => "{charge.units}/{charge.payers}"
    :short(total) => "only {total}"
  }
}

test "supporters split a cost equally if they all can" {
  expect offer([40, 50, 60], 100) == "100/3"
}

test "poorer supporters give all they have, and the others make up the difference" {
  expect offer([0, 10, 50, 60], 100) == "90/2"
  expect offer([10, 35, 60], 100) == "55/1"
}

test "a project is affordable with just enough, and not with any less" {
  expect offer([10, 30, 60], 100) == "60/1"
  expect offer([10, 30, 59], 100) == "only 99"
  expect offer([], 1) == "only 0"
}
