// Why the count's working values say what method.stet demands.
part of count

// Whether the rounds so far are the method's, and the other fields are what those have made them.
spec fn Progress.follows_method(self) -> Bool { @follows_method_with(0) }

// The same, once every share has had `top_up` more dollars since the last round.
spec fn Progress.follows_method_with(self, top_up: Int) -> Bool {
  dollar = @units_per_dollar.value()
  dollar == method.dollar(@ballots.size, @rounds)
    and (dollar > 0 or @ballots.is_empty())
    and have_paid(@voters, @budget, @ballots, @rounds, top_up * dollar)
    and @left == @budget - method.spent(@projects, @rounds)
    and numbers_rise(@projects)
    and are_waiting(@waiting, @projects, @rounds)
    and @rounds.size + @waiting.size == @projects.size
    and every i, round in @rounds { @allows(@rounds[..i], round) }
}

// Whether the method lets `round` follow the `earlier` ones.
spec fn Progress.allows(self, earlier: [Round], round: Round) -> Bool {
  not @ballots.is_empty()
    and method.is_fair(@budget, @projects, @ballots, @minimum, earlier, round)
    and method.is_needed(@budget, @projects, @ballots, @minimum, earlier, round.top_up)
    and method.is_truly_reported(@budget, @projects, @ballots, earlier, round)
}

spec fn Progress.is_stalled(self) -> Bool {
  method.is_stalled(@budget, @projects, @ballots, @rounds)
}

spec fn Progress.are_true_standings(self, standings: [Standing]) -> Bool {
  are_standings(standings, @waiting, @voters, @units_per_dollar.value())
    and method.are_true_standings(@budget, @projects, @ballots, @rounds, 0, standings)
}

// Each voter's purse is what her ballot and these rounds leave her, and `added` more.
spec fn have_paid(
  voters: [Voter],
  budget: Dollars,
  ballots: [Ballot],
  rounds: [Round],
  added: Int,
) -> Bool {
  added >= 0 and voters.size == ballots.size and every i, voter in voters {
    voter.ballot == ballots[i]
      and voter.purse.value() == method.purse(budget, ballots[i], rounds) + added
  }
}

spec fn are_standings(
  standings: [Standing],
  projects: [Project],
  voters: [Voter],
  dollar: Int,
) -> Bool {
  standings.size == projects.size and every i, project in projects {
    standings[i].project == project.number
      and standings[i].supporters == voters.count(voter => voter.ballot.approves(project.number))
      and is_best_offer(standings[i].offer, voters, project.number, dollar * project.cost)
  }
}

proof fn order_is_ignored(a: [Voter], b: [Voter], project: ProjectNumber, cost: Int, offer: Offer) {
  require is_permutation(a, b), is_best_offer(offer, a, project, cost)
  claim is_best_offer(offer, b, project, cost)
}

proof fn surplus_is_raised(
  budget: Dollars,
  ballots: [Ballot],
  rounds: [Round],
  added: Int,
  voters: [Voter],
  project: Project,
  charge: Charge,
) {
  require have_paid(voters, budget, ballots, rounds, added)
  claim method.surplus(budget, ballots, rounds, added, project, charge)
    == raised(voters, project.number, charge)
      - method.dollar(ballots.size, rounds) * project.cost * charge.payers
}

proof fn raised_is_at_most_held(voters: [Voter], project: ProjectNumber, charge: Charge) {
  claim raised(voters, project, charge) <= held(voters, project) * charge.payers

  if voters.size > 0 {
    raised_is_at_most_held(voters[..voters.size - 1], project, charge)
  }
}

// A project can't be paid for at a charge that would beat `lowest`, unless its own offer does.
proof fn rival_is_too_low(
  voters: [Voter],
  project: ProjectNumber,
  cost: Int,
  offer: Offer,
  lowest: Charge,
  rival: Charge,
  wins_ties: Bool,
) {
  require is_best_offer(offer, voters, project, cost), not voters.is_empty()
  require method.beats(rival, lowest, wins_ties)
  require if offer is :affordable(charge) { not method.beats(charge, lowest, wins_ties) }
  claim raised(voters, project, rival) < cost * rival.payers

  raised_is_at_most_held(voters, project, rival)
}

// The waiting projects are just those that these rounds didn't fund.
spec fn are_waiting(waiting: [Project], projects: [Project], rounds: [Round]) -> Bool {
  are_unfunded = every project in waiting {
    projects.has(project) and not method.is_funded(rounds, project.number)
  }

  are_unfunded and numbers_rise(waiting) and every project in projects {
    waiting.has(project) or method.is_funded(rounds, project.number)
  }
}

// Eligibility applies only in the second stage, and is as the method defines it.
spec fn Progress.is_true_eligibility(self, eligibility: Eligibility?) -> Bool {
  terms = eligibility else return not method.has_top_up(@rounds)
  @minimum == terms.minimum
    and terms.left == @left
    and (method.has_top_up(@rounds) or @is_stalled())
}

proof fn holding_is_held(
  budget: Dollars,
  ballots: [Ballot],
  rounds: [Round],
  added: Int,
  voters: [Voter],
  project: ProjectNumber,
  more: Int,
) {
  require have_paid(voters, budget, ballots, rounds, added)
  claim method.holding(budget, ballots, rounds, added + more, project)
    == held_with(voters, project, more)
  claim voters.count(voter => voter.ballot.approves(project))
    == ballots.count(ballot => ballot.approves(project))

  if voters.size > 0 {
    holding_is_held(
      budget,
      ballots[..ballots.size - 1],
      rounds,
      added,
      voters[..voters.size - 1],
      project,
      more,
    )
  }
}

// With a top-up, some eligible project is affordable. With none, no project is eligible.
spec fn Progress.is_enough(self, least: Size?) -> Bool {
  top_up = least else return every project in @waiting {
    not method.is_eligible(@budget, @projects, @ballots, @minimum, @rounds, project)
  }

  dollar = method.dollar(@ballots.size, @rounds)
  any project in @waiting {
    method.is_eligible(@budget, @projects, @ballots, @minimum, @rounds, project)
      and method.holding(@budget, @ballots, @rounds, top_up * dollar, project.number)
        >= project.cost * dollar
  }
}

proof fn Progress.top_up_is_least(self, eligibility: Eligibility, least: Size?) {
  spec dollar = method.dollar(@ballots.size, @rounds)
  spec top_up = least else 0

  require @follows_method()
  require @is_true_eligibility(eligibility)
  require is_least_top_up(least, @waiting, @voters, dollar, eligibility)

  claim method.is_needed(@budget, @projects, @ballots, @minimum, @rounds, top_up)
  claim @is_enough(least)

  prove every project in @waiting {
    method.holding(@budget, @ballots, @rounds, top_up * dollar, project.number)
        == held_with(@voters, project.number, top_up * dollar)
      and method.holding(@budget, @ballots, @rounds, (top_up - 1) * dollar, project.number)
        == held_with(@voters, project.number, (top_up - 1) * dollar)
      and @voters.count(voter => voter.ballot.approves(project.number))
        == @ballots.count(ballot => ballot.approves(project.number))
  } by {
    holding_is_held(@budget, @ballots, @rounds, 0, @voters, project.number, top_up * dollar)
    holding_is_held(@budget, @ballots, @rounds, 0, @voters, project.number, (top_up - 1) * dollar)
  }
}

// A project's offer falls short just when its supporters have too little between them.
proof fn Progress.offers_follow_holdings(self, top_up: Int, standings: [Standing]) {
  spec dollar = method.dollar(@ballots.size, @rounds)

  require @follows_method_with(top_up), are_standings(standings, @waiting, @voters, dollar)

  claim every i, project in @waiting {
    standings[i].supporters == @ballots.count(ballot => ballot.approves(project.number))
      and (standings[i].offer is :short(_))
        == (@ballots.is_empty()
          or method.holding(@budget, @ballots, @rounds, top_up * dollar, project.number)
            < project.cost * dollar)
  } by {
    holding_is_held(@budget, @ballots, @rounds, top_up * dollar, @voters, project.number, 0)
    if standings[i].offer is :affordable(charge) {
      raised_is_at_most_held(@voters, project.number, charge)
    }
  }
}

proof fn Progress.cheapest_is_fair(self, eligibility: Eligibility?, at: Int, round: Round) {
  spec added = method.added_in(round)

  require @follows_method_with(round.top_up)
  require @is_true_eligibility(eligibility), eligibility is not none or round.top_up == 0
  require are_standings(round.standings, @waiting, @voters, method.dollar(@ballots.size, @rounds))
  require round.units_per_dollar.value() == method.dollar(@ballots.size, @rounds)
  require is_first_cheapest(round.standings, @waiting, eligibility, at, round.charge),
    round.project == @waiting[at].number

  claim method.is_fair(@budget, @projects, @ballots, @minimum, @rounds, round)
  claim (eligibility is not none) == method.has_top_up(@rounds + [round])

  // Once the count has stalled, it takes a top-up to fund anything.
  prove (eligibility is not none) == (method.has_top_up(@rounds) or round.top_up > 0) by {
    holding_is_held(@budget, @ballots, @rounds, added, @voters, round.project, 0)
    raised_is_at_most_held(@voters, round.project, round.charge)
    prove is_best_offer(
      :affordable(round.charge),
      @voters,
      round.project,
      method.dollar(@ballots.size, @rounds) * @waiting[at].cost,
    )
  }

  prove every i, project in @waiting {
    method.is_running(@budget, @projects, @ballots, @minimum, @rounds, round, project)
      == is_running(eligibility, round.standings[i].supporters, project.cost)
  } by {
    holding_is_held(@budget, @ballots, @rounds, added, @voters, project.number, 0)
  }

  surplus_is_raised(@budget, @ballots, @rounds, added, @voters, @waiting[at], round.charge)
  prove every i, project in @waiting {
    every rival: Charge {
      if method.is_running(@budget, @projects, @ballots, @minimum, @rounds, round, project)
          and method.beats(rival, round.charge, project.number < round.project) {
        method.surplus(@budget, @ballots, @rounds, added, project, rival) < 0
      }
    }
  } by {
    surplus_is_raised(@budget, @ballots, @rounds, added, @voters, project, rival)
    rival_is_too_low(
      @voters,
      project.number,
      method.dollar(@ballots.size, @rounds) * project.cost,
      round.standings[i].offer,
      round.charge,
      rival,
      project.number < round.project,
    )
  }
}

proof fn standing_is_true(
  budget: Dollars,
  ballots: [Ballot],
  rounds: [Round],
  added: Int,
  voters: [Voter],
  project: Project,
  standing: Standing,
) {
  require have_paid(voters, budget, ballots, rounds, added), standing.project == project.number
  require standing.supporters == voters.count(voter => voter.ballot.approves(project.number))
  require is_best_offer(
    standing.offer,
    voters,
    project.number,
    method.dollar(ballots.size, rounds) * project.cost,
  )
  claim method.is_true_standing(budget, ballots, rounds, added, project, standing)

  prove standing.supporters == ballots.count(ballot => ballot.approves(project.number))

  if standing.offer is :affordable(charge) {
    surplus_is_raised(budget, ballots, rounds, added, voters, project, charge)
    prove able_to_pay(voters, project.number, charge)
      == method.full_payers(budget, ballots, rounds, added, project.number, charge)
    prove every lower: Charge {
      if is_lower(lower, charge) {
        method.surplus(budget, ballots, rounds, added, project, lower) < 0
      }
    } by {
      surplus_is_raised(budget, ballots, rounds, added, voters, project, lower)
    }
  }
}

proof fn Progress.standings_are_true(self, top_up: Int, standings: [Standing]) {
  spec added = top_up * @units_per_dollar.value()

  require @follows_method_with(top_up)
  require are_standings(standings, @waiting, @voters, method.dollar(@ballots.size, @rounds))

  claim method.are_true_standings(@budget, @projects, @ballots, @rounds, added, standings)

  prove every i, standing in standings {
    method.is_true_standing(@budget, @ballots, @rounds, added, @waiting[i], standing)
  } by {
    standing_is_true(@budget, @ballots, @rounds, added, @voters, @waiting[i], standing)
  }
}

spec fn numbers_rise(projects: [Project]) -> Bool {
  every i in 0..projects.size {
    every j in i + 1..projects.size { projects[i].number < projects[j].number }
  }
}

proof fn spent_grows(projects: [Project], rounds: [Round], round: Round, winner: Project) {
  require numbers_rise(projects), projects.has(winner), winner.number == round.project
  require not method.is_funded(rounds, round.project)
  claim method.spent(projects, rounds + [round]) == method.spent(projects, rounds) + winner.cost
}

proof fn round_keeps_money(budget: Dollars, ballots: [Ballot], earlier: [Round], round: Round) {
  require round.top_up == 0
  claim ballots.sum(ballot => method.purse(budget, ballot, earlier + [round]))
    == ballots.sum(ballot => method.purse(budget, ballot, earlier)) * round.charge.payers
      - ballots.sum(
        ballot => method.payment(
          method.purse(budget, ballot, earlier),
          ballot,
          round.project,
          round.charge,
        )
      )

  if ballots.size > 0 {
    round_keeps_money(budget, ballots[..ballots.size - 1], earlier, round)
  }
}

// Until a top-up, the purses hold exactly the part of the budget that hasn't been spent.
proof fn money_is_conserved(
  budget: Dollars,
  projects: [Project],
  ballots: [Ballot],
  minimum: Minimum?,
  rounds: [Round],
) {
  require numbers_rise(projects), not method.has_top_up(rounds)
  require every i, round in rounds {
    method.is_fair(budget, projects, ballots, minimum, rounds[..i], round)
  }

  claim ballots.sum(ballot => method.purse(budget, ballot, rounds))
    == (budget - method.spent(projects, rounds)) * method.dollar(ballots.size, rounds)

  if rounds.last() is some(round) {
    earlier = rounds[..rounds.size - 1]
    prove rounds == earlier + [round]
    prove method.is_fair(budget, projects, ballots, minimum, earlier, round)
    at = projects.find_where(project => project.number == round.project) else 0
    prove method.surplus(budget, ballots, earlier, 0, projects[at], round.charge) == 0
    money_is_conserved(budget, projects, ballots, minimum, earlier)
    round_keeps_money(budget, ballots, earlier, round)
    spent_grows(projects, earlier, round, projects[at])
  }
}

proof fn stays_within_budget(
  budget: Dollars,
  projects: [Project],
  ballots: [Ballot],
  minimum: Minimum?,
  rounds: [Round],
) {
  require numbers_rise(projects), rounds.is_empty() or method.dollar(ballots.size, rounds) > 0
  require every i, round in rounds {
    method.is_fair(budget, projects, ballots, minimum, rounds[..i], round)
  }

  claim method.spent(projects, rounds) <= budget

  if not method.has_top_up(rounds) {
    money_is_conserved(budget, projects, ballots, minimum, rounds)
  } else if rounds.last() is some(round) {
    // The last project was eligible, so it fitted in what was left.
    earlier = rounds[..rounds.size - 1]
    prove rounds == earlier + [round]
    at = projects.find_where(project => project.number == round.project) else 0
    spent_grows(projects, earlier, round, projects[at])
  }
}
