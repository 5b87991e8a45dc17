// A slow count in plain fractions of a dollar. It's written from the method's definition, and
// shares no code with the real count.

pub data Fraction { top: Int, bottom: Int }

pub fn fraction(top: Int, bottom: Int) -> Fraction {
  common = top.gcd(bottom)
  Fraction { top: top / common, bottom: bottom / common }
}

pub fn Fraction.plus(self, other: Fraction) -> Fraction {
  fraction(@top * other.bottom + other.top * @bottom, @bottom * other.bottom)
}

pub fn Fraction.minus(self, other: Fraction) -> Fraction {
  @plus(Fraction { ..other, top: -other.top })
}

pub fn Fraction.is_below(self, other: Fraction) -> Bool { @minus(other).top < 0 }

fn lesser(a: Fraction, b: Fraction) -> Fraction {
  if a.is_below(b) { a } else { b }
}

// Shares the cost equally, lets off whoever can't pay with what they have, and tries again.
pub fn charge_for(cost: Fraction, purses: [Fraction]) -> Fraction? {
  if purses.is_empty() { return none }
  part = fraction(cost.top, cost.bottom * purses.size)
  poor = purses.find_where(purse => purse.is_below(part)) else return part
  charge_for(cost.minus(purses[poor]), purses[..poor] + purses[poor + 1..])
}

// The purses of the voters who approved this project.
pub fn supporting(number: Int, ballots: [List<Int>], purses: [Fraction]) -> List<Fraction> {
  var theirs = List<Fraction>()
  for i, ballot in ballots {
    if ballot.has(number) { theirs.push(purses[i]) }
  }

  theirs
}

pub data Result {
  funded: List<(Int, Fraction)>,
  had: List<List<Fraction>>,  // the purses as each round began
  left: List<Fraction>,
}

// Projects are numbered from 1, and a ballot is a list of those numbers.
pub fn equal_shares(budget: Int, costs: [Int], ballots: [List<Int>]) -> Result {
  var purses = ballots.map(_ => fraction(budget, ballots.size)), funded = List<(Int, Fraction)>()
  var had = List<List<Fraction>>()
  loop {
    var best: (Int, Fraction)? = none
    for number in 1..=costs.size {
      if funded.any(((done, _)) => done == number) { continue }
      theirs = supporting(number, ballots, purses)
      charge = charge_for(fraction(costs[number - 1], 1), theirs) else continue
      if best is some((_, lowest)) and not charge.is_below(lowest) { continue }
      best = (number, charge)
    }

    (winner, charge) = best else return Result { funded, had, left: purses }
    had.push(purses)
    for i, ballot in ballots {
      if ballot.has(winner) { purses[i] = purses[i].minus(lesser(purses[i], charge)) }
    }

    funded.push((winner, charge))
  }
}
