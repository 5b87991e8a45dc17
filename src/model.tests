// A slow count in plain fractions of a dollar. It's written from the method's definition, and
// shares no code with the real count.

pub data Fraction { top: Int, bottom: Int }

pub fn fraction(top: Int, bottom: Int) -> Fraction {
  common = top.gcd(bottom)
  Fraction { top: top / common, bottom: bottom / common }
}

pub fn Fraction.plus(self, other: Fraction) -> Fraction {
  fraction(@top * other.bottom + other.top * @bottom, @bottom * other.bottom)
}

pub fn Fraction.minus(self, other: Fraction) -> Fraction {
  @plus(Fraction { ..other, top: -other.top })
}

pub fn Fraction.is_below(self, other: Fraction) -> Bool { @minus(other).top < 0 }

fn lesser(a: Fraction, b: Fraction) -> Fraction {
  if a.is_below(b) { a } else { b }
}

// Shares the cost equally, lets off whoever can't pay with what they have, and tries again.
pub fn charge_for(cost: Fraction, purses: [Fraction]) -> Fraction? {
  if purses.is_empty() { return none }
  part = fraction(cost.top, cost.bottom * purses.size)
  poor = purses.find_where(purse => purse.is_below(part)) else return part
  charge_for(cost.minus(purses[poor]), purses[..poor] + purses[poor + 1..])
}

// The purses of the voters who approved this project.
pub fn supporting(number: Int, ballots: [List<Int>], purses: [Fraction]) -> List<Fraction> {
  var theirs = List<Fraction>()
  for i, ballot in ballots {
    if ballot.has(number) { theirs.push(purses[i]) }
  }

  theirs
}

pub data Result {
  funded: List<(Int, Fraction)>,
  top_ups: List<Int>,         // the one before each round, or 0
  had: List<List<Fraction>>,  // the purses as each round began, after its top-up
  left: List<Fraction>,
}

// Projects are numbered from 1, and a ballot is a list of those numbers.
pub fn equal_shares(budget: Int, costs: [Int], ballots: [List<Int>], minimum: Int?) -> Result {
  purses = ballots.map(_ => fraction(budget, ballots.size))
  var counted = Result { funded: [], top_ups: [], had: [], left: purses }
  while counted.hold_round(counted.unfunded(costs), costs, ballots, 0) {}

  needed = minimum else return counted
  loop {
    rest = budget - counted.funded.sum(((number, _)) => costs[number - 1])
    eligible = counted.unfunded(costs).filter(number => {
      ballots.count(ballot => ballot.has(number)) >= needed and costs[number - 1] <= rest
    })

    if eligible.is_empty() { return counted }
    var top_up = 0
    while not counted.hold_round(eligible, costs, ballots, top_up) { top_up += 1 }
  }
}

fn Result.unfunded(self, costs: [Int]) -> List<Int> {
  List
    .filled_by(costs.size, i => i + 1)
    .filter(number => @funded.all(((done, _)) => done != number))
}

// Returns false, and changes nothing, if this top-up makes none of those projects affordable.
fn Result.hold_round(
  edit self,
  numbers: [Int],
  costs: [Int],
  ballots: [List<Int>],
  top_up: Int,
) -> Bool {
  var purses = @left.map(purse => purse.plus(fraction(top_up, 1))), best: (Int, Fraction)? = none
  for number in numbers {
    theirs = supporting(number, ballots, purses)
    charge = charge_for(fraction(costs[number - 1], 1), theirs) else continue
    if best is some((_, lowest)) and not charge.is_below(lowest) { continue }
    best = (number, charge)
  }

  (winner, charge) = best else return false
  @funded.push((winner, charge))
  @top_ups.push(top_up)
  @had.push(purses)
  for i, ballot in ballots {
    if ballot.has(winner) { purses[i] = purses[i].minus(lesser(purses[i], charge)) }
  }

  @left = purses
  true
}
