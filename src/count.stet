// The method of equal shares.
//
// The count is exact, because rounding could break a tie or put a project just out of reach. Money
// is a whole number of units. A unit starts as a dollar divided by the number of voters, so each
// purse starts with `budget` units. When a round splits a cost among k payers, it makes the unit k
// times smaller, so that the split leaves no remainder.
import big { Nat }
import ./ballot { Ballot }
import ./charge { best_offer, Charge, Offer, supporter_count, times, Voter }
import ./project { Dollars, Project, ProjectNumber }

// How a project that hasn't been funded stood at some point of the count.
pub data Standing { project: ProjectNumber, supporters: Size, offer: Offer }

pub data Round {
  project: ProjectNumber,  // the one that was funded
  charge: Charge,          // in the units that the round began with, like `standings`
  units_per_dollar: Nat,
  standings: List<Standing>,  // every project that was in the running, including the winner
}

pub data Outcome {
  budget: Dollars,
  voter_count: Size,
  rounds: List<Round>,
  unfunded: List<Standing>,  // the other projects, as they stood at the end
  units_per_dollar: Nat,     // at the end
}

// A tie goes to the project that's listed first.
pub fn count(budget: Dollars, projects: [Project], ballots: [Ballot]) -> Outcome {
  var voters = ballots.map(ballot => Voter { ballot, purse: Nat.from_u64(u64(budget)) })
  var units_per_dollar = Nat.from_u64(u64(ballots.size))
  var waiting = copy projects, rounds = List<Round>()
  loop {
    standings = standings_of(waiting, voters, units_per_dollar)
    (at, charge) = cheapest(standings) else return Outcome {
      budget,
      voter_count: ballots.size,
      rounds,
      unfunded: standings,
      units_per_dollar,
    }

    project = waiting.remove(at).number
    for edit voter in voters { _ = voter.pay(project, charge) }
    rounds.push(Round { project, charge, units_per_dollar, standings })
    units_per_dollar = times(units_per_dollar, charge.payers)
  }
}

fn standings_of(projects: [Project], voters: [Voter], units_per_dollar: Nat) -> List<Standing> {
  var poorest_first = copy voters
  poorest_first.sort_with((a, b) => a.purse.compare(b.purse) < 0)
  projects.map(project => Standing {
    project: project.number,
    supporters: supporter_count(poorest_first, project.number),
    offer: best_offer(poorest_first, project.number, times(units_per_dollar, project.cost)),
  })
}

// Returns the position and the charge of the first affordable project whose charge is the lowest.
fn cheapest(standings: [Standing]) -> (Size, Charge)? {
  var best: (Size, Charge)? = none
  for at, standing in standings {
    :affordable(charge) = standing.offer else continue
    if best is some((_, lowest)) and not charge.is_below(lowest) { continue }
    best = (at, charge)
  }

  best
}
