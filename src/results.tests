// These tests work out every line of RESULTS, ROUND, SHARE and PROJECTS from the plain model.
import ./codes
import ./helpers { approving, costing, SmallVote, Vote }
import ./model { fraction, Fraction }
import ./queries
import ./tally { Tally }
import ./top_up { Minimum }

fn Vote.hold(self) -> State {
  var state = State.new()
  state.set_budget(@budget)
  if @minimum is some(needed) { state.set_top_ups(Minimum(needed)) }
  for project in costing(@costs) { state.propose(project) }
  state.open()
  for i, numbers in @ballots {
    state.enroll("Resident {i}", codes.hash_of("{i}"))
    state.confirm(codes.hash_of("{i}"), approving(numbers))
  }

  state.close()
  state.publish(Tally.of(Frozen.of(state.papers())))
  state
}

fn shown(amount: Fraction) -> Text {
  if amount.bottom == 1 { return "NT${amount.top}" }
  cents = (amount.top * 200 + amount.bottom) / (amount.bottom * 2)
  about = if 100 % amount.bottom == 0 { "" } else { "about " }
  "{about}NT${cents / 100}.{(cents % 100).zero_pad(2)}"
}

fn plural(number: Int, noun: Str) -> Text { number.with_noun(noun, "{noun}s") }

fn Vote.label(self, number: Int) -> Text { "#{number} Project {number}, NT${@costs[number - 1]}" }

fn Vote.waiting(self, funded: [(Int, Fraction)]) -> List<Int> {
  List
    .filled_by(@costs.size, i => i + 1)
    .filter(number => funded.all(((done, _)) => done != number))
}

fn expected_shortfall(purses: [Fraction]) -> Text {
  if purses.is_empty() { return "Nobody approved it." }
  if purses.size == 1 { return "Its 1 supporter had too little left." }
  if purses.size == 2 { return "Its 2 supporters had too little left." }
  var total = fraction(0, 1)
  for purse in purses { total = total.plus(purse) }
  "Its {plural(purses.size, "supporter")} had {shown(total)} left."
}

// Why a project wasn't eligible once those were funded, or none if it was or top-ups are off.
fn Vote.expected_obstacle(self, funded: [(Int, Fraction)], number: Int) -> Text? {
  needed = @minimum else return none
  approvals = @ballots.count(ballot => ballot.has(number))
  rest = @budget - funded.sum(((done, _)) => @costs[done - 1])
  if approvals == 0 { return "Nobody approved it." }
  if approvals < needed {
    return "It had {plural(approvals, "supporter")}, and top-ups need {needed}."
  }

  if @costs[number - 1] <= rest { return none }
  "It cost more than the NT${rest} left in the budget."
}

fn Vote.expected_summary(self, counted: model.Result) -> Reply {
  var lines: List<Text> = ["Nobody voted."]
  if not @ballots.is_empty() {
    share = shown(fraction(@budget, @ballots.size))
    lines = ["{plural(@ballots.size, "resident")} voted, so each share was {share}."]
  }

  for at, (number, charge) in counted.funded {
    if counted.top_ups[at] > 0 {
      lines.push("Top-up: NT${counted.top_ups[at]} for every share.")
    }

    lines.push("Round {at + 1}: {@label(number)}, at up to {shown(charge)} a supporter.")
  }

  for number in @waiting(counted.funded) {
    purses = model.supporting(number, @ballots, counted.left)
    reason = @expected_obstacle(counted.funded, number) else expected_shortfall(purses)
    lines.push("Not funded: {@label(number)}. {reason}")
  }

  spent = counted.funded.sum(((number, _)) => @costs[number - 1])
  lines.push("Unspent: NT${@budget - spent}.")
  lines.push("ROUND explains a round, and SHARE shows where your own share went.")
  funded = "{counted.funded.size} of {plural(@costs.size, "project")}"
  ok("The vote funded {funded}, with NT${spent} of NT${@budget}.", lines)
}

fn Vote.expected_round(self, counted: model.Result, at: Int) -> Reply {
  (winner, lowest) = counted.funded[at]
  payers = model.supporting(winner, @ballots, counted.had[at])
  poor = payers.count(purse => purse.is_below(lowest))
  var lines: List<Text> = [
    "Its maximum charge, {shown(lowest)}, was the lowest of any affordable project.",
    "{plural(payers.size - poor, "supporter")} paid that much.",
  ]
  if counted.top_ups[at] > 0 {
    lines.insert(
      0,
      "First, every share was topped up by NT${counted.top_ups[at]}, the least that made an eligible project affordable.",
    )
  }

  if poor > 0 {
    lines.push("{plural(poor, "supporter")} had less, and paid whatever was left.")
  }

  for number in @waiting(counted.funded[..at + 1]) {
    if counted.top_ups[..at + 1].sum(top_up => top_up) > 0
        and @expected_obstacle(counted.funded[..at], number) is some(obstacle) {
      lines.push("{@label(number)}: {obstacle}")
      continue
    }

    purses = model.supporting(number, @ballots, counted.had[at])
    reason: Text = match model.charge_for(fraction(@costs[number - 1], 1), purses) {
      none => "Out of reach. {expected_shortfall(purses)}"
      some(charge) if charge == lowest =>
        "Would have charged the same, but a tie goes to the lower number."
      some(charge) => "Would have charged up to {shown(charge)}."
    }

    lines.push("{@label(number)}: {reason}")
  }

  ok("Round {at + 1} funded {@label(winner)}.", lines)
}

// Between her listed rounds, only top-ups change her share.
fn expected_top_up(before: Fraction, after: Fraction) -> List<Text> {
  if after == before {
    []
  } else {
    ["Topped up by {shown(after.minus(before))}, to {shown(after)}."]
  }
}

fn Vote.expected_share(self, counted: model.Result, voter: Int) -> Reply {
  share = fraction(@budget, @ballots.size)
  var lines = List<Text>(), last_shown = share
  for at, (number, charge) in counted.funded {
    if not @ballots[voter].has(number) { continue }
    had = counted.had[at][voter]
    lines += expected_top_up(last_shown, had)
    paid = if had.is_below(charge) { had } else { charge }
    last_shown = had.minus(paid)
    lines.push(
      "Round {at + 1}: {@label(number)}. You paid {shown(paid)}, which left {shown(last_shown)}."
    )
  }

  lines += expected_top_up(last_shown, counted.left[voter])
  for number in @waiting(counted.funded) {
    if @ballots[voter].has(number) {
      lines.push("Not funded: {@label(number)}. You paid nothing.")
    }
  }

  lines.push("Unspent: {shown(counted.left[voter])}.")
  if counted.top_ups.sum(top_up => top_up) > 0 {
    lines.push(
      "Top-ups are imaginary, so unspent shares add up to more than is left of the budget."
    )
  }

  ok("Your share was {shown(share)}.", lines)
}

fn Vote.expected_projects(self) -> Reply {
  var lines = List<Text>()
  for number in 1..=@costs.size {
    approvals = @ballots.count(ballot => ballot.has(number))
    approval = ". Approved by {approvals} of {plural(@ballots.size, "voter")}."
    lines.push(if @ballots.is_empty() { @label(number) } else { @label(number) + approval })
  }

  ok("{plural(@costs.size, "project")}.", lines)
}

fn expect_explained(vote: Vote) {
  state = vote.hold()
  expect queries.run(state, :projects).text() == vote.expected_projects().text()
  counted = model.equal_shares(vote.budget, vote.costs, vote.ballots, vote.minimum)
  expect summary(state).text() == vote.expected_summary(counted).text()
  for at in 0..counted.funded.size {
    expect explain_round(state, at + 1).text() == vote.expected_round(counted, at).text()
  }

  expect explain_round(state, counted.funded.size + 1) fails :no_round
  for voter in 0..vote.ballots.size {
    confirmed = state.ballot_of(codes.hash_of("{voter}"))
    expect explain_share(state, confirmed).text() == vote.expected_share(counted, voter).text()
  }
}

test "every line of the results agrees with a plain model" (drawn: SmallVote) {
  expect_explained(drawn.with_and_without_top_ups())
}

test "a loser with one or two supporters shows no amount but its cost, its charge or the budget" (
  drawn: SmallVote,
) {
  vote = drawn.with_and_without_top_ups()
  state = vote.hold()
  var published = summary(state).text()
  for number in 1..=state.outcome().rounds.size { published += explain_round(state, number).text() }
  for number in 1..=vote.costs.size {
    if vote.ballots.count(ballot => ballot.has(number)) > 2 { continue }
    for line in published.replace("about NT$", "NT$").lines() {
      reason =
        line.trim().trim_prefix("Not funded: ").strip_prefix(vote.label(number)) else continue
      expect reason.count("NT$")
        == reason.count("Would have charged up to NT$") + reason.count("It cost more than the NT$")
    }
  }
}

test "a supporter paid in full if she had just enough, and not if she had less or nothing" {
  // Each share is 10, so the first voter has 7, 6, 5 or nothing when project 3 asks her for 6.
  first_costs: List<Int> = each([1, 2], [2, 2], [2, 3], [5, 5])
  expect_explained(Vote { budget: 30, costs: first_costs + [18], ballots: [[1, 2, 3], [3], [3]] })
}

test "large numbers of approvals and voters have commas" {
  ballots = List.filled_by(1_200, i => List.filled(1, if i < 1_000 { 3 } else { 2 }))
  state = Vote { budget: 300, costs: [60, 110, 250, 10], ballots }.hold()
  expect state.outcome().rounds.map(round => round.project) == [3]
  expect queries.run(state, :projects).text()
    == ok("4 projects.", [
      "#1 Project 1, NT$60. Approved by 0 of 1,200 voters.",
      "#2 Project 2, NT$110. Approved by 200 of 1,200 voters.",
      "#3 Project 3, NT$250. Approved by 1,000 of 1,200 voters.",
      "#4 Project 4, NT$10. Approved by 0 of 1,200 voters.",
    ]).text()
}
