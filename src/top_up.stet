// Which projects a top-up is for, and how large it has to be. count.stet explains the units.
import big { Nat }
import ./charge { held, supporter_count, times, Voter }
import ./project { Dollars, Project, ProjectNumber }
import ./roll { max_residents }

// How many supporters a project needs to be eligible for top-ups.
pub type Minimum = Int where 1 <= it <= max_residents

// What an unfunded project has to meet to be eligible.
pub data Eligibility {
  minimum: Minimum,
  left: Int,  // the dollars that are left of the real budget
}

pub type Obstacle = unapproved | too_few_supporters | too_costly

pub spec fn is_eligible(eligibility: Eligibility, supporters: Int, cost: Int) -> Bool {
  supporters >= eligibility.minimum and cost <= eligibility.left
}

// Returns the first reason that a project isn't eligible, or none if it is.
pub fn Eligibility.obstacle(self, supporters: Size, cost: Dollars) -> Obstacle? {
  claim (result is none) == is_eligible(self, supporters, cost)

  if supporters == 0 { return :unapproved }
  if supporters < @minimum { return :too_few_supporters }
  if cost > @left { :too_costly } else { none }
}

// Returns the fewest dollars for every share that make an eligible project affordable. That's 0 if
// one already is, and none if no project is eligible.
pub fn least_top_up(
  projects: [Project],
  voters: [Voter],
  units_per_dollar: Nat,
  eligibility: Eligibility,
) -> Size? {
  claim is_least_top_up(result, projects, voters, units_per_dollar.value(), eligibility)

  var least: Size? = none
  for at, project in projects {
    invariant is_least_top_up(least, projects[..at], voters, units_per_dollar.value(), eligibility)

    supporters = supporter_count(voters, project.number)
    if eligibility.obstacle(supporters, project.cost) is not none { continue }
    cost = times(units_per_dollar, project.cost)
    missing = cost.checked_sub(total_held(voters, project.number)) else return 0
    needed = dollars_to_raise(missing, times(units_per_dollar, supporters))
    least = min(needed, least else needed)
  }

  least
}

pub spec fn is_least_top_up(
  least: Size?,
  projects: [Project],
  voters: [Voter],
  dollar: Int,
  eligibility: Eligibility,
) -> Bool {
  top_up = least else return every project in projects {
    not is_eligible(eligibility, approvals(voters, project.number), project.cost)
  }

  is_enough = any project in projects {
    is_eligible(eligibility, approvals(voters, project.number), project.cost)
      and held_with(voters, project.number, top_up * dollar) >= project.cost * dollar
  }

  less_is_too_little = every project in projects {
    if is_eligible(eligibility, approvals(voters, project.number), project.cost) {
      every less in 0..top_up {
        held_with(voters, project.number, less * dollar) < project.cost * dollar
      }
    }
  }

  is_enough and less_is_too_little
}

spec fn approvals(voters: [Voter], project: ProjectNumber) -> Int {
  voters.count(voter => voter.ballot.approves(project))
}

// What a project's supporters would have between them, with this many more units each.
pub spec fn held_with(voters: [Voter], project: ProjectNumber, added: Int) -> Int {
  held(voters, project) + approvals(voters, project) * added
}

fn total_held(voters: [Voter], project: ProjectNumber) -> Nat {
  claim result.value() == held(voters, project)

  var total = Nat.zero()
  for voter in voters {
    if voter.ballot.approves(project) { total = total.add(voter.purse) }
  }

  total
}

// Each dollar of a top-up brings a project `per_dollar` units closer.
fn dollars_to_raise(missing: Nat, per_dollar: Nat) -> Size {
  claim (result - 1) * per_dollar.value() < missing.value() <= result * per_dollar.value()

  division = missing.div_rem(per_dollar) else panic("an eligible project has a supporter")
  whole = division.quotient.to_u64() else panic("no project needs more than its cost")
  Int(whole) + if division.remainder.is_zero() { 0 } else { 1 }
}
