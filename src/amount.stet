// An exact amount of money, which is rounded only to be shown.
import big { Nat }

pub data Amount { units: Nat, units_per_dollar: Nat }

pub fn dollars(amount: Int) -> Text { "NT${amount.with_commas()}" }

// Shows whole dollars, or else the nearest cent. If that isn't exact, it says "about".
pub fn Amount.text(self) -> Text {
  if @units.is_zero() { return dollars(0) }

  division = @units.mul(Nat.from_u64(100)).div_rem(@units_per_dollar)
    else panic("a dollar is 0 units only if nobody voted, and then nobody has any money")
  rounds_up = division.remainder.shl(1).compare(@units_per_dollar) >= 0
  whole_cents =
    division.quotient.to_u64() else panic("an amount is within twice the budget, even with top-ups")
  cents = Int(whole_cents) + if rounds_up { 1 } else { 0 }
  whole = dollars(cents / 100)
  fraction = ".{(cents % 100).zero_pad(2)}"
  if not division.remainder.is_zero() { return "about {whole}{fraction}" }
  if cents % 100 == 0 { whole } else { whole + fraction }
}
