// What one project would charge its supporters. They split its cost equally, except that those who
// can't afford an equal part give all they have, and the others make up the difference.
//
// Money here is a whole number of the count's units, and nothing is rounded.
import big { Nat }
import ./ballot { Ballot }
import ./project { ProjectNumber }

pub data Voter { ballot: Ballot, purse: Nat }

pub type Payers = Size where it >= 1

// The most that one supporter pays, which is the fraction `units / payers`.
pub data Charge { units: Nat, payers: Payers }

pub type Offer = affordable(Charge) | short(held: Nat)

pub spec fn is_lower(a: Charge, b: Charge) -> Bool {
  a.units.value() * b.payers < b.units.value() * a.payers
}

pub fn Charge.is_below(self, other: Charge) -> Bool {
  claim result == is_lower(self, other)

  times(@units, other.payers).compare(times(other.units, @payers)) < 0
}

pub fn times(amount: Nat, factor: Size) -> Nat {
  claim result.value() == amount.value() * factor

  amount.mul(Nat.from_u64(u64(factor)))
}

pub fn Voter.receive(edit self, units: Nat) { @purse = @purse.add(units) }

// Takes a voter's part of a funded project from her purse, and returns it. The payment and the
// purse are then in units that are `charge.payers` times smaller, even if she paid nothing.
pub fn Voter.pay(edit self, project: ProjectNumber, charge: Charge) -> Nat {
  spec had = old @purse.value() * charge.payers
  claim result.value() == if @ballot.approves(project) { min(had, charge.units.value()) } else { 0 }
  claim @purse.value() == had - result.value() and @ballot == old @ballot

  @purse = times(@purse, charge.payers)
  if not @ballot.approves(project) { return Nat.zero() }
  @purse = @purse.checked_sub(charge.units) else return replace(edit @purse, Nat.zero())
  charge.units
}

// What a project's supporters have between them.
pub spec fn held(voters: [Voter], project: ProjectNumber) -> Int {
  voters.sum(voter => if voter.ballot.approves(project) { voter.purse.value() } else { 0 })
}

// What they'd pay between them at this charge, multiplied by `charge.payers` to keep it whole.
pub spec fn raised(voters: [Voter], project: ProjectNumber, charge: Charge) -> Int {
  voters.sum(voter => if voter.ballot.approves(project) {
    min(voter.purse.value() * charge.payers, charge.units.value())
  } else {
    0
  })
}

// How many of them can pay the whole of this charge.
pub spec fn able_to_pay(voters: [Voter], project: ProjectNumber, charge: Charge) -> Int {
  voters.count(voter => {
    voter.ballot.approves(project) and voter.purse.value() * charge.payers >= charge.units.value()
  })
}

pub spec fn is_best_offer(
  offer: Offer,
  voters: [Voter],
  project: ProjectNumber,
  cost: Int,
) -> Bool {
  match offer {
    // The charge raises the exact cost, and no lower one raises enough.
    :affordable(charge) => not voters.is_empty()
      and raised(voters, project, charge) == cost * charge.payers
      and charge.units.value() > 0
      and charge.payers == able_to_pay(voters, project, charge)
      and every lower: Charge {
        if is_lower(lower, charge) { raised(voters, project, lower) < cost * lower.payers }
      }
    // A project is out of reach only if all that its supporters have isn't enough.
    :short(total) =>
      total.value() == held(voters, project) and (total.value() < cost or voters.is_empty())
  }
}

pub spec fn is_poorest_first(voters: [Voter]) -> Bool {
  every i in 0..voters.size {
    every j in i..voters.size { voters[i].purse.value() <= voters[j].purse.value() }
  }
}

pub fn supporter_count(voters: [Voter], project: ProjectNumber) -> Size {
  voters.count(voter => voter.ballot.approves(project))
}

// Finds the lowest charge that pays for a project.
pub fn best_offer(voters: [Voter], project: ProjectNumber, cost: Nat) -> Offer {
  // A cost is 0 units only when nobody has voted.
  proved require is_poorest_first(voters) and (cost.value() > 0 or voters.is_empty())
  claim is_best_offer(result, voters, project, cost.value())

  var unpaid = copy cost, payers = supporter_count(voters, project)
  for at, voter in voters {
    invariant payers == voters[at..].count(later => later.ballot.approves(project))
    invariant unpaid.value() == cost.value() - held(voters[..at], project)
    invariant unpaid.value() > 0 or voters.is_empty()

    // An equal part only grows, so those who couldn't afford one earlier still can't.
    invariant every earlier in voters[..at] {
      if earlier.ballot.approves(project) { earlier.purse.value() * payers < unpaid.value() }
    }

    if not voter.ballot.approves(project) { continue }

    // If this supporter can pay an equal part of what's unpaid, so can all the richer ones.
    if times(voter.purse, payers).compare(unpaid) >= 0 {
      charge = Charge { units: unpaid, payers }
      proof raises_exactly(voters, project, at, charge)
      proof only_the_rest_are_able(voters, project, at, charge)
      prove every lower: Charge {
        if is_lower(lower, charge) { raised(voters, project, lower) < cost.value() * lower.payers }
      } by {
        raises_at_most(voters, project, at, lower)
      }

      return :affordable(charge)
    }

    unpaid = unpaid.checked_sub(voter.purse) else panic("a purse is less than an equal part")
    payers -= 1
  }

  :short(cost.checked_sub(unpaid) else panic("no more than the cost is unpaid"))
}

// The supporters before `at` pay all they have, and the rest pay the charge.
proof fn raises_exactly(voters: [Voter], project: ProjectNumber, at: Int, charge: Charge) {
  require 0 <= at <= voters.size
  require every voter in voters[..at] {
    if voter.ballot.approves(project) {
      voter.purse.value() * charge.payers <= charge.units.value()
    }
  }

  require every voter in voters[at..] {
    voter.purse.value() * charge.payers >= charge.units.value()
  }

  claim raised(voters, project, charge)
    == held(voters[..at], project) * charge.payers
      + voters[at..].count(voter => voter.ballot.approves(project)) * charge.units.value()
}

// Nobody pays more than they have, or more than the charge.
proof fn raises_at_most(voters: [Voter], project: ProjectNumber, at: Int, charge: Charge) {
  require 0 <= at <= voters.size
  claim raised(voters, project, charge)
    <= held(voters[..at], project) * charge.payers
      + voters[at..].count(voter => voter.ballot.approves(project)) * charge.units.value()
}

// The supporters before `at` can't pay the charge, and the rest can.
proof fn only_the_rest_are_able(voters: [Voter], project: ProjectNumber, at: Int, charge: Charge) {
  require 0 <= at <= voters.size
  require every voter in voters[..at] {
    if voter.ballot.approves(project) { voter.purse.value() * charge.payers < charge.units.value() }
  }

  require every voter in voters[at..] {
    voter.purse.value() * charge.payers >= charge.units.value()
  }

  claim able_to_pay(voters, project, charge)
    == voters[at..].count(voter => voter.ballot.approves(project))
}
