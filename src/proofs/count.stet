// Why the count's working values say what method.stet demands.
part of count

// Each voter's purse is what her ballot and these rounds leave her.
spec fn have_paid(voters: [Voter], budget: Dollars, ballots: [Ballot], rounds: [Round]) -> Bool {
  voters.size == ballots.size and every i, voter in voters {
    voter.ballot == ballots[i] and voter.purse.value() == method.purse(budget, ballots[i], rounds)
  }
}

spec fn are_standings(
  standings: [Standing],
  projects: [Project],
  voters: [Voter],
  dollar: Int,
) -> Bool {
  standings.size == projects.size and every i, project in projects {
    standings[i].project == project.number
      and standings[i].supporters == voters.count(voter => voter.ballot.approves(project.number))
      and is_best_offer(standings[i].offer, voters, project.number, dollar * project.cost)
  }
}

proof fn order_is_ignored(a: [Voter], b: [Voter], project: ProjectNumber, cost: Int, offer: Offer) {
  require is_permutation(a, b), is_best_offer(offer, a, project, cost)
  claim is_best_offer(offer, b, project, cost)
}

proof fn surplus_is_raised(
  budget: Dollars,
  ballots: [Ballot],
  rounds: [Round],
  voters: [Voter],
  project: Project,
  charge: Charge,
) {
  require have_paid(voters, budget, ballots, rounds)
  claim method.surplus(budget, ballots, rounds, project, charge)
    == raised(voters, project.number, charge)
      - method.dollar(ballots.size, rounds) * project.cost * charge.payers
}

proof fn raised_is_at_most_held(voters: [Voter], project: ProjectNumber, charge: Charge) {
  claim raised(voters, project, charge) <= held(voters, project) * charge.payers

  if voters.size > 0 {
    raised_is_at_most_held(voters[..voters.size - 1], project, charge)
  }
}

// A project can't be paid for at a charge that would beat `lowest`, unless its own offer does.
proof fn rival_is_too_low(
  voters: [Voter],
  project: ProjectNumber,
  cost: Int,
  offer: Offer,
  lowest: Charge,
  rival: Charge,
  wins_ties: Bool,
) {
  require is_best_offer(offer, voters, project, cost), not voters.is_empty()
  require method.beats(rival, lowest, wins_ties)
  require if offer is :affordable(charge) { not method.beats(charge, lowest, wins_ties) }
  claim raised(voters, project, rival) < cost * rival.payers

  raised_is_at_most_held(voters, project, rival)
}

proof fn cheapest_is_fair(
  budget: Dollars,
  projects: [Project],
  ballots: [Ballot],
  rounds: [Round],
  voters: [Voter],
  waiting: [Project],
  at: Int,
  round: Round,
) {
  require have_paid(voters, budget, ballots, rounds)
  require every project in waiting {
    projects.has(project) and not method.is_funded(rounds, project.number)
  }

  require every project in projects {
    waiting.has(project) or method.is_funded(rounds, project.number)
  }

  require are_standings(round.standings, waiting, voters, method.dollar(ballots.size, rounds))
  require numbers_rise(waiting),
    round.units_per_dollar.value() == method.dollar(ballots.size, rounds)
  require is_first_cheapest(round.standings, at, round.charge), round.project == waiting[at].number
  claim method.is_fair(budget, projects, ballots, rounds, round)

  surplus_is_raised(budget, ballots, rounds, voters, waiting[at], round.charge)
  prove every i, project in waiting {
    every rival: Charge {
      if method.beats(rival, round.charge, project.number < round.project) {
        method.surplus(budget, ballots, rounds, project, rival) < 0
      }
    }
  } by {
    surplus_is_raised(budget, ballots, rounds, voters, project, rival)
    rival_is_too_low(
      voters,
      project.number,
      method.dollar(ballots.size, rounds) * project.cost,
      round.standings[i].offer,
      round.charge,
      rival,
      project.number < round.project,
    )
  }
}

proof fn standing_is_true(
  budget: Dollars,
  ballots: [Ballot],
  rounds: [Round],
  voters: [Voter],
  project: Project,
  standing: Standing,
) {
  require have_paid(voters, budget, ballots, rounds), standing.project == project.number
  require standing.supporters == voters.count(voter => voter.ballot.approves(project.number))
  require is_best_offer(
    standing.offer,
    voters,
    project.number,
    method.dollar(ballots.size, rounds) * project.cost,
  )
  claim method.is_true_standing(budget, ballots, rounds, project, standing)

  prove standing.supporters == ballots.count(ballot => ballot.approves(project.number))

  if standing.offer is :affordable(charge) {
    surplus_is_raised(budget, ballots, rounds, voters, project, charge)
    prove able_to_pay(voters, project.number, charge)
      == method.full_payers(budget, ballots, rounds, project.number, charge)
    prove every lower: Charge {
      if is_lower(lower, charge) { method.surplus(budget, ballots, rounds, project, lower) < 0 }
    } by {
      surplus_is_raised(budget, ballots, rounds, voters, project, lower)
    }
  }
}

proof fn standings_are_true(
  budget: Dollars,
  projects: [Project],
  ballots: [Ballot],
  rounds: [Round],
  voters: [Voter],
  waiting: [Project],
  standings: [Standing],
) {
  require have_paid(voters, budget, ballots, rounds), numbers_rise(waiting)
  require every project in waiting {
    projects.has(project) and not method.is_funded(rounds, project.number)
  }

  require every project in projects {
    waiting.has(project) or method.is_funded(rounds, project.number)
  }

  require are_standings(standings, waiting, voters, method.dollar(ballots.size, rounds))
  claim method.are_true_standings(budget, projects, ballots, rounds, standings)

  prove every i, standing in standings {
    method.is_true_standing(budget, ballots, rounds, waiting[i], standing)
  } by {
    standing_is_true(budget, ballots, rounds, voters, waiting[i], standing)
  }
}

proof fn winner_is_reported(
  budget: Dollars,
  projects: [Project],
  ballots: [Ballot],
  rounds: [Round],
  at: Int,
  round: Round,
) {
  require method.are_true_standings(budget, projects, ballots, rounds, round.standings)
  require is_first_cheapest(round.standings, at, round.charge)
  require round.standings[at].project == round.project
  claim method.is_truly_reported(budget, projects, ballots, rounds, round)
}

spec fn numbers_rise(projects: [Project]) -> Bool {
  every i in 0..projects.size {
    every j in i + 1..projects.size { projects[i].number < projects[j].number }
  }
}

proof fn spent_grows(projects: [Project], rounds: [Round], round: Round, winner: Project) {
  require numbers_rise(projects), projects.has(winner), winner.number == round.project
  require not method.is_funded(rounds, round.project)
  claim method.spent(projects, rounds + [round]) == method.spent(projects, rounds) + winner.cost
}

proof fn round_keeps_money(budget: Dollars, ballots: [Ballot], earlier: [Round], round: Round) {
  claim ballots.sum(ballot => method.purse(budget, ballot, earlier + [round]))
    == ballots.sum(ballot => method.purse(budget, ballot, earlier)) * round.charge.payers
      - ballots.sum(
        ballot => method.payment(
          method.purse(budget, ballot, earlier),
          ballot,
          round.project,
          round.charge,
        )
      )

  if ballots.size > 0 {
    round_keeps_money(budget, ballots[..ballots.size - 1], earlier, round)
  }
}

// The purses always hold exactly the part of the budget that hasn't been spent.
proof fn money_is_conserved(
  budget: Dollars,
  projects: [Project],
  ballots: [Ballot],
  rounds: [Round],
) {
  require numbers_rise(projects)
  require every i, round in rounds {
    method.is_fair(budget, projects, ballots, rounds[..i], round)
  }

  claim ballots.sum(ballot => method.purse(budget, ballot, rounds))
    == (budget - method.spent(projects, rounds)) * method.dollar(ballots.size, rounds)

  if rounds.last() is some(round) {
    earlier = rounds[..rounds.size - 1]
    prove rounds == earlier + [round]
    prove method.is_fair(budget, projects, ballots, earlier, round)
    at = projects.find_where(project => project.number == round.project) else 0
    prove method.surplus(budget, ballots, earlier, projects[at], round.charge) == 0
    money_is_conserved(budget, projects, ballots, earlier)
    round_keeps_money(budget, ballots, earlier, round)
    spent_grows(projects, earlier, round, projects[at])
  }
}

proof fn stays_within_budget(
  budget: Dollars,
  projects: [Project],
  ballots: [Ballot],
  rounds: [Round],
) {
  require numbers_rise(projects), rounds.is_empty() or method.dollar(ballots.size, rounds) > 0
  require every i, round in rounds {
    method.is_fair(budget, projects, ballots, rounds[..i], round)
  }

  claim method.spent(projects, rounds) <= budget

  money_is_conserved(budget, projects, ballots, rounds)
}
