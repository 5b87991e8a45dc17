// The method of equal shares.
//
// The count is exact, because rounding could break a tie or put a project just out of reach. Money
// is a whole number of units. A unit starts as a dollar divided by the number of voters, so each
// purse starts with `budget` units. When a round splits a cost among k payers, it makes the unit k
// times smaller, so that the split leaves no remainder.
//
// With top-ups on, the count goes on once nothing is affordable. From then on only eligible
// projects are in the running, and every share is topped up whenever none of them is affordable.
part proofs/count

import big { Nat }
import ./ballot { Ballot }
import ./charge {
  able_to_pay, best_offer, Charge, held, is_best_offer, is_lower, Offer, raised, supporter_count,
  times, Voter,
}
import ./method
import ./project { Dollars, Project, ProjectNumber }
import ./top_up { Eligibility, held_with, is_eligible, is_least_top_up, least_top_up, Minimum }

// How a project that hasn't been funded stood at some point of the count.
pub data Standing { project: ProjectNumber, supporters: Size, offer: Offer }

pub data Round {
  project: ProjectNumber,  // the one that was funded
  charge: Charge,          // in the units that the round began with, like `standings`
  units_per_dollar: Nat,
  standings: List<Standing>,  // every project that was still unfunded, including the winner
  top_up: Size = 0,  // the dollars that were added to every share, before `standings` were taken
}

pub data Outcome {
  budget: Dollars,
  voter_count: Size,
  rounds: List<Round>,
  unfunded: List<Standing>,  // the other projects, as they stood at the end
  units_per_dollar: Nat,     // at the end
  minimum: Minimum? = none,  // With none, top-ups were off.
}

// Every project has a standing in the first round, or at the end if there were no rounds.
pub fn Outcome.supporters_of(self, project: ProjectNumber) -> Size? {
  standings = if @rounds.is_empty() { @unfunded[..] } else { @rounds[0].standings[..] }
  standings.first_where(standing => standing.project == project)?.supporters
}

pub fn count(
  budget: Dollars,
  projects: [Project],
  ballots: [Ballot],
  minimum: Minimum?,
) -> Outcome {
  require every i in 1..projects.size { projects[i - 1].number < projects[i].number }
  claim result.budget == budget and result.voter_count == ballots.size and result.minimum == minimum
  claim every i, round in result.rounds {
    method.is_fair(budget, projects, ballots, minimum, result.rounds[..i], round)
      and method.is_needed(budget, projects, ballots, minimum, result.rounds[..i], round.top_up)
  }

  claim method.is_finished(budget, projects, ballots, minimum, result.rounds)
  claim if minimum is none { not method.has_top_up(result.rounds) }

  // What it reports is true too, of the projects that lost as well as of those that won.
  claim every i, round in result.rounds {
    method.is_truly_reported(budget, projects, ballots, result.rounds[..i], round)
  }

  claim method.are_true_standings(budget, projects, ballots, result.rounds, 0, result.unfunded)
  claim if not method.has_top_up(result.rounds) {
    every standing in result.unfunded { standing.offer is :short(_) }
  }

  claim result.rounds.size + result.unfunded.size == projects.size
  claim result.units_per_dollar.value() == method.dollar(ballots.size, result.rounds)

  // Whatever the method says, the neighborhood never spends more than it has.
  claim method.spent(projects, result.rounds) <= budget

  var voters = ballots.map(ballot => Voter { ballot, purse: Nat.from_u64(u64(budget)) })
  var units_per_dollar = Nat.from_u64(u64(ballots.size))
  var waiting = copy projects, rounds = List<Round>(), left: Int = budget
  var minimum_in_force: Minimum? = none
  loop {
    // The purses and the unit are what the rounds so far have made them.
    invariant have_paid(voters, budget, ballots, rounds, 0)
    invariant units_per_dollar.value() == method.dollar(ballots.size, rounds)
    invariant left == budget - method.spent(projects, rounds)

    // The minimum comes into force once nothing is affordable, and top-ups come after that.
    invariant if minimum_in_force is none {
      not method.has_top_up(rounds)
    } else {
      minimum_in_force == minimum
        and (method.has_top_up(rounds) or method.is_stalled(budget, projects, ballots, rounds))
    }

    // No project drops out of the running until it's funded.
    invariant every project in projects {
      waiting.has(project) or method.is_funded(rounds, project.number)
    }

    // The claims about the rounds are built up one round at a time.
    invariant every i, round in rounds {
      method.is_fair(budget, projects, ballots, minimum, rounds[..i], round)
        and method.is_needed(budget, projects, ballots, minimum, rounds[..i], round.top_up)
        and method.is_truly_reported(budget, projects, ballots, rounds[..i], round)
    }

    eligibility = minimum_in_force.map(needed => Eligibility { minimum: needed, left })
    least = if eligibility is some(terms) {
      least_top_up(waiting, voters, units_per_dollar, terms)
    } else {
      none
    }

    top_up = least else 0
    proof top_up_is_least(
      budget, projects, ballots, minimum, rounds, voters, waiting, eligibility, least,
    )
    if top_up > 0 { give_everyone(edit voters, times(units_per_dollar, top_up)) }
    spec added = top_up * units_per_dollar.value()

    standings = standings_of(waiting, voters, units_per_dollar)
    proof standings_are_true(budget, projects, ballots, rounds, added, voters, waiting, standings)
    (at, charge) = cheapest(standings, waiting, eligibility) else {
      proof count_may_end(
        budget, projects, ballots, minimum, rounds, voters, waiting, eligibility, least, standings,
      )
      if minimum_in_force != minimum {
        minimum_in_force = minimum
        continue
      }

      proof stays_within_budget(budget, projects, ballots, minimum, rounds)
      return Outcome {
        budget,
        voter_count: ballots.size,
        rounds,
        unfunded: standings,
        units_per_dollar,
        minimum,
      }
    }

    round = Round { project: waiting[at].number, charge, units_per_dollar, standings, top_up }
    proof cheapest_is_fair(
      budget, projects, ballots, minimum, rounds, voters, waiting, eligibility, at, round,
    )
    proof spent_grows(projects, rounds, round, waiting[at])
    left -= waiting[at].cost
    waiting.remove(at)
    collect(edit voters, round.project, charge)
    units_per_dollar = times(units_per_dollar, charge.payers)
    rounds.push(round)
  }
}

fn give_everyone(edit voters: [Voter], units: Nat) {
  claim every i, voter in voters {
    voter.ballot == (old voters)[i].ballot
      and voter.purse.value() == (old voters)[i].purse.value() + units.value()
  }

  for edit voter in voters { voter.receive(units) }
}

fn collect(edit voters: [Voter], project: ProjectNumber, charge: Charge) {
  claim every i, voter in voters {
    voter.ballot == (old voters)[i].ballot
      and voter.purse.value()
        == (old voters)[i].purse.value() * charge.payers
          - method.payment((old voters)[i].purse.value(), voter.ballot, project, charge)
  }

  for edit voter in voters { _ = voter.pay(project, charge) }
}

fn standings_of(projects: [Project], voters: [Voter], units_per_dollar: Nat) -> List<Standing> {
  proved require units_per_dollar.value() > 0 or voters.is_empty()
  claim are_standings(result, projects, voters, units_per_dollar.value())

  var poorest_first = copy voters
  poorest_first.sort_with((a, b) => a.purse.compare(b.purse) < 0)
  var standings = List<Standing>()
  for project in projects {
    cost = times(units_per_dollar, project.cost)
    offer = best_offer(poorest_first, project.number, cost)
    proof order_is_ignored(poorest_first, voters, project.number, cost.value(), offer)
    standings.push(Standing {
      project: project.number,
      supporters: supporter_count(voters, project.number),
      offer,
    })
  }

  standings
}

// Returns the position and the charge of the first affordable project whose charge is the lowest.
// With an `eligibility`, only eligible projects count.
fn cheapest(
  standings: [Standing],
  projects: [Project],
  eligibility: Eligibility?,
) -> (Size, Charge)? {
  proved require standings.size == projects.size
  claim if result is none { is_none_affordable(standings, projects, eligibility) }
  claim if result is some((at, lowest)) {
    is_first_cheapest(standings, projects, eligibility, at, lowest)
  }

  var best: (Size, Charge)? = none
  for at, standing in standings {
    invariant if best is none { is_none_affordable(standings[..at], projects, eligibility) }
    invariant if best is some((first, lowest)) {
      is_first_cheapest(standings[..at], projects, eligibility, first, lowest)
    }

    :affordable(charge) = standing.offer else continue
    if eligibility?.obstacle(standing.supporters, projects[at].cost) is not none { continue }
    if best is some((_, lowest)) and not charge.is_below(lowest) { continue }
    best = (at, charge)
  }

  best
}

spec fn is_running(eligibility: Eligibility?, supporters: Int, cost: Int) -> Bool {
  if eligibility is some(terms) { is_eligible(terms, supporters, cost) }
}

spec fn is_none_affordable(
  standings: [Standing],
  projects: [Project],
  eligibility: Eligibility?,
) -> Bool {
  standings.size <= projects.size and every i, standing in standings {
    standing.offer is :short(_)
      or not is_running(eligibility, standing.supporters, projects[i].cost)
  }
}

spec fn is_first_cheapest(
  standings: [Standing],
  projects: [Project],
  eligibility: Eligibility?,
  at: Int,
  lowest: Charge,
) -> Bool {
  0 <= at < standings.size <= projects.size
    and standings[at].offer == :affordable(lowest)
    and is_running(eligibility, standings[at].supporters, projects[at].cost)
    and every i, standing in standings {
      if standing.offer is :affordable(charge)
          and is_running(eligibility, standing.supporters, projects[i].cost) {
        if i < at { is_lower(lowest, charge) } else { not is_lower(charge, lowest) }
      }
    }
}
