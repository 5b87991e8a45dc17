// Results mode, which explains the count in words.
import big { Nat }
import ./amount { Amount, dollars }
import ./ballot { Ballot }
import ./charge { Charge, times }
import ./count { Outcome, Round, Standing }
import ./project { Project, ProjectNumber }
import ./refusal { Refusal }
import ./reply { ok, Reply }
import ./state { State }
import ./statement
import ./top_up { Eligibility }

const nobody_approved = "Nobody approved it."

pub fn summary(state: State) -> Reply {
  outcome = state.outcome()
  var lines = List<Text>()
  lines.push(
    if outcome.voter_count == 0 {
      "Nobody voted."
    } else {
      "{outcome.voter_count.with_noun("resident", "residents")} voted, so each share was {first_share(outcome)}."
    }
  )

  for at, round in outcome.rounds {
    project = counted_project(state, round.project)
    if round.top_up > 0 {
      lines.push("Top-up: {dollars(round.top_up)} for every share.")
    }

    lines.push(
      "Round {at + 1}: {project.priced()}, at up to {charge_text(round, round.charge)} a supporter."
    )
  }

  spent = spent_in(state, outcome.rounds)
  eligibility = eligibility_after(outcome, spent)
  for standing in outcome.unfunded {
    project = counted_project(state, standing.project)
    reason = why_ineligible(eligibility, project, standing) else {
      :short(held) = standing.offer else panic("the count goes on until nothing is affordable")
      shortfall(standing, held, outcome.units_per_dollar)
    }

    lines.push("Not funded: {project.priced()}. {reason}")
  }

  lines.push("Unspent: {dollars(outcome.budget - spent)}.")
  lines.push("ROUND explains a round, and SHARE shows where your own share went.")
  total = (outcome.rounds.size + outcome.unfunded.size).with_noun("project", "projects")
  ok(
    "The vote funded {outcome.rounds.size} of {total}, with {dollars(spent)} of {dollars(outcome.budget)}.",
    lines,
  )
}

// Rounds are numbered from 1.
pub fn explain_round(state: State, number: Int) -> Reply {
  outcome = state.outcome()
  round = outcome.rounds.get(number - 1) else fail Refusal.no_round
  winner = round.standings.first_where(standing => standing.project == round.project)
    else panic("the winner was in the running")

  charge = charge_text(round, round.charge)
  var lines = List<Text>()
  if round.top_up > 0 {
    lines.push(
      "First, every share was topped up by {dollars(round.top_up)}, the least that made an eligible project affordable."
    )
  }

  lines.push("Its maximum charge, {charge}, was the lowest of any affordable project.")
  lines.push("{supporters(round.charge.payers)} paid that much.")
  emptied = winner.supporters - round.charge.payers
  if emptied > 0 {
    lines.push("{supporters(emptied)} had less, and paid whatever was left.")
  }

  // Until the first top-up, every project was in the running.
  is_topped_up = has_top_up(outcome.rounds[..number])
  eligibility = if is_topped_up {
    eligibility_after(outcome, spent_in(state, outcome.rounds[..number - 1]))
  } else {
    none
  }

  for standing in round.standings {
    if standing.project == round.project { continue }
    project = counted_project(state, standing.project)
    reason = why_ineligible(eligibility, project, standing) else why_it_lost(round, standing)
    lines.push("{project.priced()}: {reason}")
  }

  ok("Round {number} funded {counted_project(state, round.project).priced()}.", lines)
}

// Where the share went of a resident who confirmed this ballot, or none.
pub fn explain_share(state: State, confirmed: Ballot?) -> Reply {
  outcome = state.outcome()
  ballot = confirmed else return ok("You didn't confirm a ballot, so you had no share.")
  entries = statement.entries(outcome, ballot)
  unspent = if entries.last() is some(last) { last.left.text() } else { first_share(outcome) }

  // Each line about top-ups totals those since her last listed round.
  var lines = List<Text>(), added = 0
  for at, entry in entries {
    added += outcome.rounds[at].top_up
    if not ballot.approves(entry.project) { continue }
    if added > 0 { lines.push(topped_up(added, entry.had.text())) }
    added = 0
    lines.push(
      "Round {at + 1}: {counted_project(state, entry.project).priced()}. You paid {entry.paid.text()}, which left {entry.left.text()}."
    )
  }

  if added > 0 { lines.push(topped_up(added, unspent)) }
  for standing in outcome.unfunded {
    if not ballot.approves(standing.project) { continue }
    lines.push("Not funded: {counted_project(state, standing.project).priced()}. You paid nothing.")
  }

  lines.push("Unspent: {unspent}.")
  if has_top_up(outcome.rounds) {
    lines.push(
      "Top-ups are imaginary, so unspent shares add up to more than is left of the budget."
    )
  }

  ok("Your share was {first_share(outcome)}.", lines)
}

// Such as "Approved by 2 of 3 voters.", or none if nobody voted. It's also none until the outcome
// is published, since a running figure would give away each ballot as it was confirmed.
pub fn approval(state: State, number: ProjectNumber) -> Text? {
  claim if state.phase is not :counted(_) { result is none }

  // The figures are those of the saved ballots.
  claim if state.is_truly_counted() {
    if state.voter_count() == 0 {
      result is none
    } else {
      result == approved_by(state.approval_count(number), state.voter_count())
    }
  }

  // They agree with each of the project's standings, which RESULTS and ROUND put into words.
  claim if state.is_truly_counted() and state.phase is :counted(saved) and result is some(shown) {
    every standing: Standing {
      if standing.project == number and is_reported(saved, standing) {
        shown == approved_by(standing.supporters, saved.voter_count)
      }
    }
  }

  :counted(outcome) = state.phase else return none
  if outcome.voter_count == 0 { return none }
  approvals = outcome.supporters_of(number) else panic("the count reports on every project")
  approved_by(approvals, outcome.voter_count)
}

fn approved_by(approvals: Size, voters: Size) -> Text {
  "Approved by {approvals.with_commas()} of {voters.with_noun("voter", "voters")}."
}

spec fn is_reported(outcome: Outcome, standing: Standing) -> Bool {
  outcome.unfunded.has(standing) or any round in outcome.rounds { round.standings.has(standing) }
}

fn has_top_up(rounds: [Round]) -> Bool { rounds.any(round => round.top_up > 0) }

fn topped_up(added: Int, purse: Str) -> Text { "Topped up by {dollars(added)}, to {purse}." }

fn spent_in(state: State, rounds: [Round]) -> Int {
  rounds.sum(round => counted_project(state, round.project).cost)
}

// What a project had to meet to be eligible once that much was spent, or none with top-ups off.
fn eligibility_after(outcome: Outcome, spent: Int) -> Eligibility? {
  minimum = outcome.minimum else return none
  Eligibility { minimum, left: outcome.budget - spent }
}

// Returns none if the project was eligible, or didn't have to be.
fn why_ineligible(eligibility: Eligibility?, project: Project, standing: Standing) -> Text? {
  terms = eligibility else return none
  obstacle = terms.obstacle(standing.supporters, project.cost) else return none
  match obstacle {
    :unapproved => nobody_approved
    :too_few_supporters =>
      "It had {supporters(standing.supporters)}, and top-ups need {terms.minimum.with_commas()}."
    :too_costly => "It cost more than the {dollars(terms.left)} left in the budget."
  }
}

fn why_it_lost(round: Round, standing: Standing) -> Text {
  match standing.offer {
    :affordable(charge) if round.charge.is_below(charge) =>
      "Would have charged up to {charge_text(round, charge)}."
    :affordable(_) => "Would have charged the same, but a tie goes to the lower number."
    :short(held) => "Out of reach. {shortfall(standing, held, round.units_per_dollar)}"
  }
}

fn shortfall(standing: Standing, held: Nat, units_per_dollar: Nat) -> Text {
  if standing.supporters == 0 { return nobody_approved }

  // An amount would show what one supporter had paid for, and tell each of two the other's share.
  if standing.supporters <= 2 {
    return "Its {supporters(standing.supporters)} had too little left."
  }

  "Its {supporters(standing.supporters)} had {Amount { units: held, units_per_dollar }.text()} left."
}

// What one or two supporters had left makes no difference to the words for their shortfall.
pub proof fn a_small_group_keeps_its_secret(standing: Standing, one: Amount, another: Amount) {
  require standing.supporters <= 2
  claim shortfall(standing, one.units, one.units_per_dollar)
    == shortfall(standing, another.units, another.units_per_dollar)
}

fn charge_text(round: Round, charge: Charge) -> Text {
  Amount {
    units: charge.units,
    units_per_dollar: times(round.units_per_dollar, charge.payers),
  }.text()
}

fn first_share(outcome: Outcome) -> Text {
  Amount {
    units: Nat.from_u64(u64(outcome.budget)),
    units_per_dollar: Nat.from_u64(u64(outcome.voter_count)),
  }.text()
}

fn supporters(count: Size) -> Text { count.with_noun("supporter", "supporters") }

fn counted_project(state: State, number: ProjectNumber) -> Project {
  state.project(number) catch _ { panic("the projects don't change once voting opens") }
}
