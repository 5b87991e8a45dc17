// What the method of equal shares demands, in terms of just the ballots and the rounds so far.
// These definitions are for claims, and never run. count.stet explains the units. Where one takes
// `added`, that's the units of a top-up that every purse has had since those rounds.
import ./ballot { Ballot }
import ./charge { Charge, is_lower }
import ./count { Outcome, Round, Standing }
import ./project { Dollars, Project, ProjectNumber }
import ./top_up { Minimum }

// How many units make a dollar after these rounds.
pub spec fn dollar(voter_count: Int, rounds: [Round]) -> Int {
  last = rounds.last() else return voter_count
  dollar(voter_count, rounds[..rounds.size - 1]) * last.charge.payers
}

// A supporter pays the charge, or all she has if that's less. Nobody else pays.
pub spec fn payment(purse: Int, ballot: Ballot, project: ProjectNumber, charge: Charge) -> Int {
  if ballot.approves(project) { min(purse * charge.payers, charge.units.value()) } else { 0 }
}

// The units that every purse got just before this round.
pub spec fn added_in(round: Round) -> Int { round.top_up * round.units_per_dollar.value() }

pub spec fn has_top_up(rounds: [Round]) -> Bool {
  any round in rounds { round.top_up > 0 }
}

// What a voter has left after these rounds. Everyone starts with the same, and gets the same
// top-ups.
pub spec fn purse(budget: Dollars, ballot: Ballot, rounds: [Round]) -> Int {
  claim result >= 0

  last = rounds.last() else return budget
  before = purse(budget, ballot, rounds[..rounds.size - 1]) + added_in(last)
  before * last.charge.payers - payment(before, ballot, last.project, last.charge)
}

// What a project's supporters have between them after these rounds.
pub spec fn holding(
  budget: Dollars,
  ballots: [Ballot],
  rounds: [Round],
  added: Int,
  project: ProjectNumber,
) -> Int {
  ballots.sum(ballot => {
    if ballot.approves(project) { purse(budget, ballot, rounds) + added } else { 0 }
  })
}

// How much more than a project's cost the voters would pay at this charge, after these rounds.
pub spec fn surplus(
  budget: Dollars,
  ballots: [Ballot],
  rounds: [Round],
  added: Int,
  project: Project,
  charge: Charge,
) -> Int {
  ballots.sum(
    ballot => payment(purse(budget, ballot, rounds) + added, ballot, project.number, charge)
  ) - project.cost * dollar(ballots.size, rounds) * charge.payers
}

pub spec fn is_funded(rounds: [Round], project: ProjectNumber) -> Bool {
  any round in rounds { round.project == project }
}

// The cost of the funded projects, in dollars.
pub spec fn spent(projects: [Project], rounds: [Round]) -> Int {
  projects.sum(project => if is_funded(rounds, project.number) { project.cost } else { 0 })
}

pub spec fn beats(rival: Charge, charge: Charge, wins_ties: Bool) -> Bool {
  if wins_ties { not is_lower(charge, rival) } else { is_lower(rival, charge) }
}

// Whether top-ups are on, and the project has enough supporters and fits in what's left.
pub spec fn is_eligible(
  budget: Dollars,
  projects: [Project],
  ballots: [Ballot],
  minimum: Minimum?,
  rounds: [Round],
  project: Project,
) -> Bool {
  minimum is some(needed)
    and ballots.count(ballot => ballot.approves(project.number)) >= needed
    and project.cost <= budget - spent(projects, rounds)
}

// Whether `round` could fund the project. From the first top-up on, it has to be eligible.
pub spec fn is_running(
  budget: Dollars,
  projects: [Project],
  ballots: [Ballot],
  minimum: Minimum?,
  earlier: [Round],
  round: Round,
  project: Project,
) -> Bool {
  not is_funded(earlier, project.number)
    and if has_top_up(earlier) or round.top_up > 0 {
      is_eligible(budget, projects, ballots, minimum, earlier, project)
    }
}

// Whether `round` may follow the `earlier` ones.
pub spec fn is_fair(
  budget: Dollars,
  projects: [Project],
  ballots: [Ballot],
  minimum: Minimum?,
  earlier: [Round],
  round: Round,
) -> Bool {
  // It funds a listed project that's in the running, and the payments add up to its cost.
  is_paid_for = any project in projects {
    project.number == round.project
      and is_running(budget, projects, ballots, minimum, earlier, round, project)
      and surplus(budget, ballots, earlier, added_in(round), project, round.charge) == 0
  }

  // No lower charge would pay for a project that's in the running, and nor would an equal one, if
  // that project has a lower number.
  is_cheapest = every project in projects {
    every rival: Charge {
      if is_running(budget, projects, ballots, minimum, earlier, round, project)
          and beats(rival, round.charge, project.number < round.project) {
        surplus(budget, ballots, earlier, added_in(round), project, rival) < 0
      }
    }
  }

  is_paid_for and is_cheapest and round.units_per_dollar.value() == dollar(ballots.size, earlier)
}

// Whether nothing less than this top-up would do, after these rounds.
pub spec fn is_needed(
  budget: Dollars,
  projects: [Project],
  ballots: [Ballot],
  minimum: Minimum?,
  rounds: [Round],
  top_up: Int,
) -> Bool {
  units = dollar(ballots.size, rounds)
  a_dollar_less_is_too_little = every project in projects {
    if not is_funded(rounds, project.number)
        and is_eligible(budget, projects, ballots, minimum, rounds, project) {
      holding(budget, ballots, rounds, (top_up - 1) * units, project.number) < project.cost * units
    }
  }

  // The first one waits until nothing at all is affordable.
  is_due = has_top_up(rounds) or is_stalled(budget, projects, ballots, rounds)
  top_up == 0 or (is_due and a_dollar_less_is_too_little)
}

// Whether the supporters of each unfunded project have less between them than it costs.
pub spec fn is_stalled(
  budget: Dollars,
  projects: [Project],
  ballots: [Ballot],
  rounds: [Round],
) -> Bool {
  every project in projects {
    is_funded(rounds, project.number)
      or ballots.is_empty()
      or holding(budget, ballots, rounds, 0, project.number)
        < project.cost * dollar(ballots.size, rounds)
  }
}

// Whether the count may end: no unfunded project is eligible, and if there hasn't been a top-up,
// none is affordable either.
pub spec fn is_finished(
  budget: Dollars,
  projects: [Project],
  ballots: [Ballot],
  minimum: Minimum?,
  rounds: [Round],
) -> Bool {
  none_is_eligible = every project in projects {
    is_funded(rounds, project.number)
      or not is_eligible(budget, projects, ballots, minimum, rounds, project)
  }

  none_is_eligible and (has_top_up(rounds) or is_stalled(budget, projects, ballots, rounds))
}

// ## What the results say about each project

// How many voters would pay the whole of this charge, after these rounds.
pub spec fn full_payers(
  budget: Dollars,
  ballots: [Ballot],
  rounds: [Round],
  added: Int,
  project: ProjectNumber,
  charge: Charge,
) -> Int {
  ballots.count(ballot => {
    payment(purse(budget, ballot, rounds) + added, ballot, project, charge) == charge.units.value()
  })
}

// Whether this is how the project stood after these rounds.
pub spec fn is_true_standing(
  budget: Dollars,
  ballots: [Ballot],
  rounds: [Round],
  added: Int,
  project: Project,
  standing: Standing,
) -> Bool {
  is_true_offer = match standing.offer {
    // The charge pays for it exactly, no lower one would, and `payers` voters would pay it in full.
    :affordable(charge) => surplus(budget, ballots, rounds, added, project, charge) == 0
      and charge.payers == full_payers(budget, ballots, rounds, added, project.number, charge)
      and every lower: Charge {
        if is_lower(lower, charge) { surplus(budget, ballots, rounds, added, project, lower) < 0 }
      }
    // That's all that its supporters have left, and it isn't enough.
    :short(held) => held.value() == holding(budget, ballots, rounds, added, project.number)
      and (ballots.is_empty() or held.value() < project.cost * dollar(ballots.size, rounds))
  }

  standing.project == project.number
    and standing.supporters == ballots.count(ballot => ballot.approves(project.number))
    and is_true_offer
}

// Whether these are the standings of just the projects that these rounds didn't fund, each once and
// in the order of their numbers.
pub spec fn are_true_standings(
  budget: Dollars,
  projects: [Project],
  ballots: [Ballot],
  rounds: [Round],
  added: Int,
  standings: [Standing],
) -> Bool {
  each_is_true = every standing in standings {
    not is_funded(rounds, standing.project) and any project in projects {
      is_true_standing(budget, ballots, rounds, added, project, standing)
    }
  }

  none_is_missing = every project in projects {
    is_funded(rounds, project.number)
      or any standing in standings { standing.project == project.number }
  }

  each_is_true
    and none_is_missing
    and every i in 1..standings.size { standings[i - 1].project < standings[i].project }
}

// Whether `round` truly reports how things stood after the `earlier` ones and its own top-up, and
// who paid in full.
pub spec fn is_truly_reported(
  budget: Dollars,
  projects: [Project],
  ballots: [Ballot],
  earlier: [Round],
  round: Round,
) -> Bool {
  are_true_standings(budget, projects, ballots, earlier, added_in(round), round.standings)
    and round.charge.payers
      == full_payers(budget, ballots, earlier, added_in(round), round.project, round.charge)
    and any winner in round.standings {
      winner.project == round.project and winner.offer == :affordable(round.charge)
    }
}

// ## The whole count

// Whether this is the outcome of that vote, and all that it reports is true.
pub spec fn is_true_outcome(
  budget: Dollars,
  projects: [Project],
  ballots: [Ballot],
  minimum: Minimum?,
  outcome: Outcome,
) -> Bool {
  rounds = outcome.rounds
  rounds_are_right = every i, round in rounds {
    is_fair(budget, projects, ballots, minimum, rounds[..i], round)
      and is_needed(budget, projects, ballots, minimum, rounds[..i], round.top_up)
      and is_truly_reported(budget, projects, ballots, rounds[..i], round)
  }

  outcome.budget == budget
    and outcome.voter_count == ballots.size
    and outcome.minimum == minimum
    and rounds_are_right
    and is_finished(budget, projects, ballots, minimum, rounds)
    and spent(projects, rounds) <= budget
    and are_true_standings(budget, projects, ballots, rounds, 0, outcome.unfunded)
    and outcome.units_per_dollar.value() == dollar(ballots.size, rounds)
}
