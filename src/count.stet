// The method of equal shares.
//
// The count is exact, because rounding could break a tie or put a project just out of reach. Money
// is a whole number of units. A unit starts as a dollar divided by the number of voters, so each
// purse starts with `budget` units. When a round splits a cost among k payers, it makes the unit k
// times smaller, so that the split leaves no remainder.
//
// The count has two stages. The first spends the shares as they are, until nothing is affordable.
// With top-ups on, the second then spends what's left of the budget on eligible projects.
part proofs/count

import big { Nat }
import ./ballot { Ballot }
import ./charge {
  able_to_pay, best_offer, Charge, held, is_best_offer, is_lower, Offer, raised, supporter_count,
  times, Voter,
}
import ./method
import ./project { Dollars, Project, ProjectNumber }
import ./top_up { Eligibility, held_with, is_eligible, is_least_top_up, least_top_up, Minimum }

// How a project that hasn't been funded stood at some point of the count.
pub data Standing { project: ProjectNumber, supporters: Size, offer: Offer }

pub data Round {
  project: ProjectNumber,  // the one that was funded
  charge: Charge,          // in the units that the round began with, like `standings`
  units_per_dollar: Nat,
  standings: List<Standing>,  // every project that was still unfunded, including the winner
  top_up: Size = 0,  // the dollars that were added to every share, before `standings` were taken
}

pub data Outcome {
  budget: Dollars,
  voter_count: Size,
  rounds: List<Round>,
  unfunded: List<Standing>,  // the other projects, as they stood at the end
  units_per_dollar: Nat,     // at the end
  minimum: Minimum? = none,  // With none, top-ups were off.
}

// Every project has a standing in the first round, or at the end if there were no rounds.
pub fn Outcome.supporters_of(self, project: ProjectNumber) -> Size? {
  standings = if @rounds.is_empty() { @unfunded[..] } else { @rounds[0].standings[..] }
  standings.first_where(standing => standing.project == project)?.supporters
}

pub fn count(
  budget: Dollars,
  projects: [Project],
  ballots: [Ballot],
  minimum: Minimum?,
) -> Outcome {
  require every i in 1..projects.size { projects[i - 1].number < projects[i].number }
  claim result.budget == budget and result.voter_count == ballots.size and result.minimum == minimum
  claim every i, round in result.rounds {
    method.is_fair(budget, projects, ballots, minimum, result.rounds[..i], round)
      and method.is_needed(budget, projects, ballots, minimum, result.rounds[..i], round.top_up)
  }

  claim method.is_finished(budget, projects, ballots, minimum, result.rounds)
  claim if minimum is none { not method.has_top_up(result.rounds) }

  // What it reports is true too, of the projects that lost as well as of those that won.
  claim every i, round in result.rounds {
    method.is_truly_reported(budget, projects, ballots, result.rounds[..i], round)
  }

  claim method.are_true_standings(budget, projects, ballots, result.rounds, 0, result.unfunded)
  claim if not method.has_top_up(result.rounds) {
    every standing in result.unfunded { standing.offer is :short(_) }
  }

  claim result.rounds.size + result.unfunded.size == projects.size
  claim result.units_per_dollar.value() == method.dollar(ballots.size, result.rounds)

  // Whatever the method says, the neighborhood never spends more than it has.
  claim method.spent(projects, result.rounds) <= budget

  var progress = Progress(budget, projects, ballots, minimum)
  var unfunded = progress.spend_shares()
  if minimum is some(needed) { unfunded = progress.spend_leftover(needed) }

  proof progress.offers_follow_holdings(0, unfunded)
  proof stays_within_budget(budget, projects, ballots, minimum, progress.rounds)
  Outcome {
    budget,
    voter_count: ballots.size,
    rounds: progress.rounds,
    unfunded,
    units_per_dollar: progress.units_per_dollar,
    minimum,
  }
}

// A count that's under way.
type Progress {
  // What's being counted, which never changes. The claims judge the other fields by it.
  budget: Dollars,
  projects: [Project],
  ballots: [Ballot],
  minimum: Minimum?,

  rounds: List<Round> = [],
  voters: List<Voter>,
  units_per_dollar: Nat,
  waiting: List<Project>,  // the projects that haven't been funded
  left: Int,               // the dollars that are left of the real budget
}

fn Progress.new(
  budget: Dollars,
  projects: [Project],
  ballots: [Ballot],
  minimum: Minimum?,
) -> Progress {
  Progress {
    budget,
    projects,
    ballots,
    minimum,
    voters: ballots.map(ballot => Voter { ballot, purse: Nat.from_u64(u64(budget)) }),
    units_per_dollar: Nat.from_u64(u64(ballots.size)),
    waiting: projects,
    left: budget,
  }
}

// The first stage, in which every project is in the running. Returns how the unfunded ones stand
// once none is affordable.
fn Progress.spend_shares(edit self) -> List<Standing> {
  proved require @follows_method() and not method.has_top_up(@rounds)
  claim @follows_method() and @are_true_standings(result)
  claim @is_stalled() and not method.has_top_up(@rounds)

  loop {
    standings = @standings()
    proof @standings_are_true(0, standings)
    (at, charge) = cheapest(standings, @waiting, none) else {
      proof @offers_follow_holdings(0, standings)
      return standings
    }

    round = @round_for(at, charge, standings, top_up: 0)
    proof @cheapest_is_fair(none, at, round)
    @fund(at, round)
  }
}

// The second stage, in which only eligible projects are in the running, and every share is topped
// up whenever none of them is affordable. Returns how the unfunded ones stand once none is
// eligible.
fn Progress.spend_leftover(edit self, minimum: Minimum) -> List<Standing> {
  proved require @follows_method() and @is_stalled() and @minimum == minimum
  claim @follows_method() and @are_true_standings(result)
  claim method.is_finished(@budget, @projects, @ballots, @minimum, @rounds)

  loop {
    // Nothing is affordable until the first top-up, so no round of this stage comes before it.
    invariant @follows_method() and (method.has_top_up(@rounds) or @is_stalled())

    eligibility = Eligibility { minimum, left: @left }
    least = least_top_up(@waiting, @voters, @units_per_dollar, eligibility)
    proof @top_up_is_least(eligibility, least)
    top_up = least else break
    if top_up > 0 {
      give_everyone(edit @voters, times(@units_per_dollar, top_up))
    }

    standings = @standings()
    proof @standings_are_true(top_up, standings)
    winner = cheapest(standings, @waiting, eligibility)

    // Claims only cover calls that return, so this step keeps the panic from hiding a bad top-up.
    prove winner is not none by { @offers_follow_holdings(top_up, standings) }
    (at, charge) = winner else panic("the top-up makes an eligible project affordable")
    round = @round_for(at, charge, standings, top_up)
    proof @cheapest_is_fair(eligibility, at, round)
    @fund(at, round)
  }

  unfunded = @standings()
  proof @standings_are_true(0, unfunded)
  unfunded
}

fn Progress.standings(self) -> List<Standing> {
  proved require @units_per_dollar.value() > 0 or @voters.is_empty()
  claim are_standings(result, @waiting, @voters, @units_per_dollar.value())

  var poorest_first = copy @voters
  poorest_first.sort_with((a, b) => a.purse.compare(b.purse) < 0)
  var standings = List<Standing>()
  for project in @waiting {
    cost = times(@units_per_dollar, project.cost)
    offer = best_offer(poorest_first, project.number, cost)
    proof order_is_ignored(poorest_first, @voters, project.number, cost.value(), offer)
    standings.push(Standing {
      project: project.number,
      supporters: supporter_count(@voters, project.number),
      offer,
    })
  }

  standings
}

fn Progress.round_for(
  self,
  at: Size,
  take charge: Charge,
  take standings: List<Standing>,
  top_up: Size,
) -> Round {
  Round {
    project: @waiting[at].number,
    charge,
    units_per_dollar: @units_per_dollar,
    standings,
    top_up,
  }
}

// Pays for the waiting project at that position, and records its round.
fn Progress.fund(edit self, at: Size, take round: Round) {
  proved require at < @waiting.size and round.project == @waiting[at].number
  proved require @follows_method_with(round.top_up) and @allows(@rounds, round)
  claim @follows_method() and @rounds == old @rounds + [round]

  proof spent_grows(@projects, @rounds, round, @waiting[at])
  @left -= @waiting[at].cost
  @waiting.remove(at)
  collect(edit @voters, round.project, round.charge)
  @units_per_dollar = times(@units_per_dollar, round.charge.payers)
  @rounds.push(round)
}

fn give_everyone(edit voters: [Voter], units: Nat) {
  claim every i, voter in voters {
    voter.ballot == (old voters)[i].ballot
      and voter.purse.value() == (old voters)[i].purse.value() + units.value()
  }

  for edit voter in voters { voter.receive(units) }
}

fn collect(edit voters: [Voter], project: ProjectNumber, charge: Charge) {
  claim every i, voter in voters {
    voter.ballot == (old voters)[i].ballot
      and voter.purse.value()
        == (old voters)[i].purse.value() * charge.payers
          - method.payment((old voters)[i].purse.value(), voter.ballot, project, charge)
  }

  for edit voter in voters { _ = voter.pay(project, charge) }
}

// Returns the position and the charge of the first affordable project whose charge is the lowest.
// With an `eligibility`, only eligible projects count.
fn cheapest(
  standings: [Standing],
  projects: [Project],
  eligibility: Eligibility?,
) -> (Size, Charge)? {
  proved require standings.size == projects.size
  claim if result is none { is_none_affordable(standings, projects, eligibility) }
  claim if result is some((at, lowest)) {
    is_first_cheapest(standings, projects, eligibility, at, lowest)
  }

  var best: (Size, Charge)? = none
  for at, standing in standings {
    invariant if best is none { is_none_affordable(standings[..at], projects, eligibility) }
    invariant if best is some((first, lowest)) {
      is_first_cheapest(standings[..at], projects, eligibility, first, lowest)
    }

    :affordable(charge) = standing.offer else continue
    if eligibility?.obstacle(standing.supporters, projects[at].cost) is not none { continue }
    if best is some((_, lowest)) and not charge.is_below(lowest) { continue }
    best = (at, charge)
  }

  best
}

spec fn is_running(eligibility: Eligibility?, supporters: Int, cost: Int) -> Bool {
  if eligibility is some(terms) { is_eligible(terms, supporters, cost) }
}

spec fn is_none_affordable(
  standings: [Standing],
  projects: [Project],
  eligibility: Eligibility?,
) -> Bool {
  standings.size <= projects.size and every i, standing in standings {
    standing.offer is :short(_)
      or not is_running(eligibility, standing.supporters, projects[i].cost)
  }
}

spec fn is_first_cheapest(
  standings: [Standing],
  projects: [Project],
  eligibility: Eligibility?,
  at: Int,
  lowest: Charge,
) -> Bool {
  0 <= at < standings.size <= projects.size
    and standings[at].offer == :affordable(lowest)
    and is_running(eligibility, standings[at].supporters, projects[at].cost)
    and every i, standing in standings {
      if standing.offer is :affordable(charge)
          and is_running(eligibility, standing.supporters, projects[i].cost) {
        if i < at { is_lower(lowest, charge) } else { not is_lower(charge, lowest) }
      }
    }
}
