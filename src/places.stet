// Top-ups never cost a project its place. The method leaves no choice in any round, so two counts
// of one vote agree for as long as the one without top-ups goes on. Nothing calls this code.
import ./ballot { Ballot }
import ./charge { Charge, is_lower }
import ./count { count, Round }
import ./method
import ./project { Dollars, Project, ProjectNumber }
import ./top_up { Minimum }

pub proof fn top_ups_cost_no_place(
  budget: Dollars,
  projects: [Project],
  ballots: [Ballot],
  minimum: Minimum,
) {
  require every i in 1..projects.size { projects[i - 1].number < projects[i].number }

  claim if count(budget, projects, ballots, none) returns off {
    if count(budget, projects, ballots, minimum) returns on { begins_with(on.rounds, off.rounds) }
  } by {
    counts_agree(
      budget,
      projects,
      ballots,
      minimum,
      count(budget, projects, ballots, minimum).rounds,
      count(budget, projects, ballots, none).rounds,
    )
  }
}

// Whether each of the `first` rounds is here under the same number, with the same project and the
// same charge, and with no top-up.
spec fn begins_with(rounds: [Round], first: [Round]) -> Bool {
  first.size <= rounds.size and every i, round in first {
    rounds[i].project == round.project
      and rounds[i].charge.units.value() == round.charge.units.value()
      and rounds[i].charge.payers == round.charge.payers
      and rounds[i].units_per_dollar.value() == round.units_per_dollar.value()
      and rounds[i].top_up == 0
      and round.top_up == 0
  }
}

spec fn follows_method(
  budget: Dollars,
  projects: [Project],
  ballots: [Ballot],
  minimum: Minimum?,
  rounds: [Round],
) -> Bool {
  every i, round in rounds {
    method.is_fair(budget, projects, ballots, minimum, rounds[..i], round)
      and method.is_needed(budget, projects, ballots, minimum, rounds[..i], round.top_up)
      and method.is_truly_reported(budget, projects, ballots, rounds[..i], round)
  }
}

proof fn counts_agree(
  budget: Dollars,
  projects: [Project],
  ballots: [Ballot],
  minimum: Minimum,
  rounds: [Round],
  without: [Round],
) {
  require follows_method(budget, projects, ballots, none, without), not method.has_top_up(without)
  require follows_method(budget, projects, ballots, minimum, rounds)
  require method.is_finished(budget, projects, ballots, minimum, rounds)
  claim begins_with(rounds, without)

  if without.last() is some(last) {
    at = without.size - 1
    counts_agree(budget, projects, ballots, minimum, rounds, without[..at])

    // The count with top-ups can't have stalled here, so it holds a round, with no top-up before
    // it.
    round_carries_over(budget, projects, ballots, minimum, rounds[..at], without[..at], last)
    round_is_forced(budget, projects, ballots, minimum, rounds[..at], last, rounds[at])
  }
}

proof fn dollars_agree(voter_count: Int, a: [Round], b: [Round]) {
  require a.size == b.size, begins_with(a, b)
  claim method.dollar(voter_count, a) == method.dollar(voter_count, b)

  if a.size > 0 { dollars_agree(voter_count, a[..a.size - 1], b[..b.size - 1]) }
}

// A round of the count without top-ups could be the other's next one too, so that hasn't stalled.
proof fn round_carries_over(
  budget: Dollars,
  projects: [Project],
  ballots: [Ballot],
  minimum: Minimum,
  earlier: [Round],
  without: [Round],
  round: Round,
) {
  require earlier.size == without.size, begins_with(earlier, without), round.top_up == 0
  require method.is_fair(budget, projects, ballots, none, without, round)
  require round.charge.payers
    == method.full_payers(budget, ballots, without, 0, round.project, round.charge)
  claim method.is_fair(budget, projects, ballots, minimum, earlier, round)
  claim round.charge.payers
    == method.full_payers(budget, ballots, earlier, 0, round.project, round.charge)
  claim not method.has_top_up(earlier) and not method.is_stalled(budget, projects, ballots, earlier)

  dollars_agree(ballots.size, earlier, without)
  prove every ballot in ballots {
    method.purse(budget, ballot, earlier) == method.purse(budget, ballot, without)
  }

  prove every project in projects {
    method.is_funded(earlier, project.number) == method.is_funded(without, project.number)
  }

  prove every project in projects {
    every charge: Charge {
      method.surplus(budget, ballots, earlier, 0, project, charge)
        == method.surplus(budget, ballots, without, 0, project, charge)
    }
  }

  prove every project in projects {
    if method.surplus(budget, ballots, earlier, 0, project, round.charge) == 0 {
      method.holding(budget, ballots, earlier, 0, project.number)
        >= project.cost * method.dollar(ballots.size, earlier)
    }
  } by {
    pays_at_most_holding(budget, ballots, earlier, project.number, round.charge)
  }
}

proof fn pays_at_most_holding(
  budget: Dollars,
  ballots: [Ballot],
  rounds: [Round],
  project: ProjectNumber,
  charge: Charge,
) {
  claim ballots.sum(
    ballot => method.payment(method.purse(budget, ballot, rounds) + 0, ballot, project, charge)
  ) <= method.holding(budget, ballots, rounds, 0, project) * charge.payers

  if ballots.size > 0 {
    pays_at_most_holding(budget, ballots[..ballots.size - 1], rounds, project, charge)
  }
}

// Before any top-up, only one round can follow the `earlier` ones.
proof fn round_is_forced(
  budget: Dollars,
  projects: [Project],
  ballots: [Ballot],
  minimum: Minimum,
  earlier: [Round],
  a: Round,
  b: Round,
) {
  require not method.has_top_up(earlier), a.top_up == 0, b.top_up == 0
  require method.is_fair(budget, projects, ballots, minimum, earlier, a)
  require method.is_fair(budget, projects, ballots, minimum, earlier, b)
  require a.charge.payers == method.full_payers(budget, ballots, earlier, 0, a.project, a.charge)
  require b.charge.payers == method.full_payers(budget, ballots, earlier, 0, b.project, b.charge)
  claim a.project == b.project and a.charge.payers == b.charge.payers
  claim a.charge.units.value() == b.charge.units.value()

  prove a.project == b.project
  prove every ballot in ballots {
    (method.payment(method.purse(budget, ballot, earlier), ballot, a.project, a.charge)
        == a.charge.units.value())
      == (method.payment(method.purse(budget, ballot, earlier), ballot, a.project, b.charge)
        == b.charge.units.value())
  } by {
    equal_charges_are_paid_alike(
      method.purse(budget, ballot, earlier),
      ballot,
      a.project,
      a.charge,
      b.charge,
    )
  }
}

proof fn equal_charges_are_paid_alike(
  purse: Int,
  ballot: Ballot,
  project: ProjectNumber,
  a: Charge,
  b: Charge,
) {
  require not is_lower(a, b), not is_lower(b, a)
  claim (method.payment(purse, ballot, project, a) == a.units.value())
    == (method.payment(purse, ballot, project, b) == b.units.value())
}
