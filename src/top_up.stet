// Which projects a top-up is for, and how large it has to be. count.stet explains the units.
import big { Nat }
import ./charge { held, supporter_count, times, Voter }
import ./count { Minimum }
import ./project { Dollars, Project, ProjectNumber }

// What an unfunded project has to meet to be eligible.
pub data Bar {
  minimum: Minimum,
  left: Int,  // the dollars that are left of the real budget
}

pub type Obstacle = unapproved | too_few_supporters | too_costly

// Returns the first reason that a project isn't eligible, or none if it is.
pub fn Bar.obstacle(self, supporters: Size, cost: Dollars) -> Obstacle? {
  if supporters == 0 { return :unapproved }
  if supporters < @minimum { return :too_few_supporters }
  if cost > @left { :too_costly } else { none }
}

// Returns the fewest dollars for every share that make an eligible project affordable. That's 0 if
// one already is, and none if no project is eligible.
pub fn least_top_up(
  projects: [Project],
  voters: [Voter],
  units_per_dollar: Nat,
  bar: Bar,
) -> Size? {
  var least: Size? = none
  for project in projects {
    supporters = supporter_count(voters, project.number)
    if bar.obstacle(supporters, project.cost) is not none { continue }
    cost = times(units_per_dollar, project.cost)
    missing = cost.checked_sub(total_held(voters, project.number)) else return 0
    needed = dollars_to_raise(missing, times(units_per_dollar, supporters))
    least = min(needed, least else needed)
  }

  least
}

fn total_held(voters: [Voter], project: ProjectNumber) -> Nat {
  claim result.value() == held(voters, project)

  var total = Nat.zero()
  for voter in voters {
    if voter.ballot.approves(project) { total = total.add(voter.purse) }
  }

  total
}

// Each dollar of a top-up brings a project `per_dollar` units closer.
fn dollars_to_raise(missing: Nat, per_dollar: Nat) -> Size {
  division = missing.div_rem(per_dollar) else panic("an eligible project has a supporter")
  whole = division.quotient.to_u64() else panic("no project needs more than its cost")
  Int(whole) + if division.remainder.is_zero() { 0 } else { 1 }
}
