// What a fetch costs.

pub type Usd = Decimal(2)

// The fee for each car that has to be moved aside.
pub type Rate = Usd where 0 <= it <= 10_000, "Enter a fee from 0 to 10,000 dollars."

pub fn fee(rate: Rate, moved: Int) -> Usd {
  claim result.units == rate.units * moved

  Usd(rate) * moved
}

expect fee(72.50, 3) == 217.50
