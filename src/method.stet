// What the method of equal shares demands, in terms of just the ballots and the rounds so far.
// These definitions are for claims, and never run. count.stet explains the units.
import ./ballot { Ballot }
import ./charge { Charge, is_lower }
import ./count { Outcome, Round, Standing }
import ./project { Dollars, Project, ProjectNumber }

// How many units make a dollar after these rounds.
pub spec fn dollar(voter_count: Int, rounds: [Round]) -> Int {
  last = rounds.last() else return voter_count
  dollar(voter_count, rounds[..rounds.size - 1]) * last.charge.payers
}

// A supporter pays the charge, or all she has if that's less. Nobody else pays.
pub spec fn payment(purse: Int, ballot: Ballot, project: ProjectNumber, charge: Charge) -> Int {
  if ballot.approves(project) { min(purse * charge.payers, charge.units.value()) } else { 0 }
}

// What a voter has left after these rounds. Everyone starts with the same.
pub spec fn purse(budget: Dollars, ballot: Ballot, rounds: [Round]) -> Int {
  claim result >= 0

  last = rounds.last() else return budget
  before = purse(budget, ballot, rounds[..rounds.size - 1])
  before * last.charge.payers - payment(before, ballot, last.project, last.charge)
}

// How much more than a project's cost the voters would pay at this charge, after these rounds.
pub spec fn surplus(
  budget: Dollars,
  ballots: [Ballot],
  rounds: [Round],
  project: Project,
  charge: Charge,
) -> Int {
  ballots.sum(ballot => payment(purse(budget, ballot, rounds), ballot, project.number, charge))
    - project.cost * dollar(ballots.size, rounds) * charge.payers
}

pub spec fn is_funded(rounds: [Round], project: ProjectNumber) -> Bool {
  any round in rounds { round.project == project }
}

// The cost of the funded projects, in dollars.
pub spec fn spent(projects: [Project], rounds: [Round]) -> Int {
  projects.sum(project => if is_funded(rounds, project.number) { project.cost } else { 0 })
}

pub spec fn beats(rival: Charge, charge: Charge, wins_ties: Bool) -> Bool {
  if wins_ties { not is_lower(charge, rival) } else { is_lower(rival, charge) }
}

// Whether `round` may follow the `earlier` ones.
pub spec fn is_fair(
  budget: Dollars,
  projects: [Project],
  ballots: [Ballot],
  earlier: [Round],
  round: Round,
) -> Bool {
  // It funds a listed project for the first time, and the payments add up to its cost.
  is_paid_for = not is_funded(earlier, round.project) and any project in projects {
    project.number == round.project
      and surplus(budget, ballots, earlier, project, round.charge) == 0
  }

  // No lower charge would pay for a project that's still waiting, and nor would an equal one, if
  // that project has a lower number.
  is_cheapest = every project in projects {
    every rival: Charge {
      if not is_funded(earlier, project.number)
          and beats(rival, round.charge, project.number < round.project) {
        surplus(budget, ballots, earlier, project, rival) < 0
      }
    }
  }

  is_paid_for and is_cheapest and round.units_per_dollar.value() == dollar(ballots.size, earlier)
}

// Whether the supporters of each unfunded project have less between them than it costs.
pub spec fn is_finished(
  budget: Dollars,
  projects: [Project],
  ballots: [Ballot],
  rounds: [Round],
) -> Bool {
  every project in projects {
    is_funded(rounds, project.number)
      or ballots.is_empty()
      or ballots.sum(ballot => {
        if ballot.approves(project.number) { purse(budget, ballot, rounds) } else { 0 }
      }) < project.cost * dollar(ballots.size, rounds)
  }
}

// ## What the results say about each project

// How many voters would pay the whole of this charge, after these rounds.
pub spec fn full_payers(
  budget: Dollars,
  ballots: [Ballot],
  rounds: [Round],
  project: ProjectNumber,
  charge: Charge,
) -> Int {
  ballots.count(ballot => {
    payment(purse(budget, ballot, rounds), ballot, project, charge) == charge.units.value()
  })
}

// Whether this is how the project stood after these rounds.
pub spec fn is_true_standing(
  budget: Dollars,
  ballots: [Ballot],
  rounds: [Round],
  project: Project,
  standing: Standing,
) -> Bool {
  is_true_offer = match standing.offer {
    // The charge pays for it exactly, no lower one would, and `payers` voters would pay it in full.
    :affordable(charge) => surplus(budget, ballots, rounds, project, charge) == 0
      and charge.payers == full_payers(budget, ballots, rounds, project.number, charge)
      and every lower: Charge {
        if is_lower(lower, charge) { surplus(budget, ballots, rounds, project, lower) < 0 }
      }
    // That's all that its supporters have left, and it isn't enough.
    :short(held) => held.value() == ballots.sum(ballot => {
      if ballot.approves(project.number) { purse(budget, ballot, rounds) } else { 0 }
    }) and (ballots.is_empty() or held.value() < project.cost * dollar(ballots.size, rounds))
  }

  standing.project == project.number
    and standing.supporters == ballots.count(ballot => ballot.approves(project.number))
    and is_true_offer
}

// Whether these are the standings of just the projects that these rounds didn't fund, each once and
// in the order of their numbers.
pub spec fn are_true_standings(
  budget: Dollars,
  projects: [Project],
  ballots: [Ballot],
  rounds: [Round],
  standings: [Standing],
) -> Bool {
  each_is_true = every standing in standings {
    not is_funded(rounds, standing.project)
      and any project in projects { is_true_standing(budget, ballots, rounds, project, standing) }
  }

  none_is_missing = every project in projects {
    is_funded(rounds, project.number)
      or any standing in standings { standing.project == project.number }
  }

  each_is_true
    and none_is_missing
    and every i in 1..standings.size { standings[i - 1].project < standings[i].project }
}

// Whether `round` truly reports how things stood after the `earlier` ones, and who paid in full.
pub spec fn is_truly_reported(
  budget: Dollars,
  projects: [Project],
  ballots: [Ballot],
  earlier: [Round],
  round: Round,
) -> Bool {
  are_true_standings(budget, projects, ballots, earlier, round.standings)
    and round.charge.payers == full_payers(budget, ballots, earlier, round.project, round.charge)
    and any winner in round.standings {
      winner.project == round.project and winner.offer == :affordable(round.charge)
    }
}

// ## The whole count

// Whether this is the outcome of that vote, and all that it reports is true.
pub spec fn is_true_outcome(
  budget: Dollars,
  projects: [Project],
  ballots: [Ballot],
  outcome: Outcome,
) -> Bool {
  rounds = outcome.rounds
  rounds_are_right = every i, round in rounds {
    is_fair(budget, projects, ballots, rounds[..i], round)
      and is_truly_reported(budget, projects, ballots, rounds[..i], round)
  }

  outcome.budget == budget
    and outcome.voter_count == ballots.size
    and rounds_are_right
    and is_finished(budget, projects, ballots, rounds)
    and spent(projects, rounds) <= budget
    and are_true_standings(budget, projects, ballots, rounds, outcome.unfunded)
    and outcome.units_per_dollar.value() == dollar(ballots.size, rounds)
}
