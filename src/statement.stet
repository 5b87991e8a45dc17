// Where one voter's share went. It's worked out from her ballot and the rounds' charges, so
// nobody's payments have to be saved.
import big { Nat }
import ./amount { Amount }
import ./ballot { Ballot }
import ./charge { times, Voter }
import ./count { Outcome }
import ./method
import ./project { ProjectNumber }

pub data Entry {
  project: ProjectNumber,
  had: Amount,  // after the round's top-up, if it had one
  paid: Amount,
  left: Amount,
}

// Returns an entry for each round.
pub fn entries(outcome: Outcome, ballot: Ballot) -> List<Entry> {
  claim result.size == outcome.rounds.size
  claim every i, entry in result { is_what_was_counted(entry, outcome, ballot, i) }

  // Her share never pays for a project that she didn't approve, or pays more than it has.
  claim every entry in result {
    ballot.approves(entry.project) or entry.paid.units.value() == 0
  }

  claim every i, entry in result {
    entry.paid.units.value() + entry.left.units.value()
      == entry.had.units.value() * outcome.rounds[i].charge.payers
  }

  var voter = Voter { ballot, purse: Nat.from_u64(u64(outcome.budget)) }, found = List<Entry>()
  for at, round in outcome.rounds {
    invariant voter.ballot == ballot and found.size == at
    invariant voter.purse.value() == method.purse(outcome.budget, ballot, outcome.rounds[..at])

    voter.receive(times(round.units_per_dollar, round.top_up))
    had = Amount { units: voter.purse, units_per_dollar: round.units_per_dollar }
    paid = voter.pay(round.project, round.charge)
    units_per_dollar = times(round.units_per_dollar, round.charge.payers)
    found.push(Entry {
      project: round.project,
      had,
      paid: Amount { units: paid, units_per_dollar },
      left: Amount { units: voter.purse, units_per_dollar },
    })
  }

  found
}

spec fn is_what_was_counted(entry: Entry, outcome: Outcome, ballot: Ballot, at: Int) -> Bool {
  round = outcome.rounds.get(at) else return false
  before = method.purse(outcome.budget, ballot, outcome.rounds[..at]) + method.added_in(round)
  dollar = round.units_per_dollar.value() * round.charge.payers

  entry.project == round.project
    and entry.had.units.value() == before
    and entry.had.units_per_dollar.value() == round.units_per_dollar.value()
    and entry.paid.units.value() == method.payment(before, ballot, round.project, round.charge)
    and entry.left.units.value() == method.purse(outcome.budget, ballot, outcome.rounds[..at + 1])
    and entry.paid.units_per_dollar.value() == dollar
    and entry.left.units_per_dollar.value() == dollar
}
