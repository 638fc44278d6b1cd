// Money, in whole cents.

pub type Money = Decimal(2)

// This leaves room to add up dozens of Amounts in the 64 bits that a Money has.
pub const max_amount: Money = 1_000_000_000_000_000

pub type Amount = Money where 0 <= it <= max_amount

// Writes an amount to the cent, as in "1,234.50".
pub fn exact(amount: Money) -> Text { amount.text().with_commas() }

// Returns `part / whole` of the amount, rounded down to a cent.
pub fn fraction_of(amount: Amount, part: Int, whole: Int) -> Amount {
  require 0 <= part <= whole, whole > 0
  claim result.units == amount.units * part / whole
  claim result <= amount

  Money.units(amount.units.mul_div(part, whole, :floor) else never)
}

expect fraction_of(100, 1, 3) == 33.33
expect fraction_of(max_amount, Int.max_value(), Int.max_value()) == max_amount
