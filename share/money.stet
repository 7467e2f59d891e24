// What eligible minutes are worth.

pub type Money = Decimal(2)
pub type Rate = Money where 0.01 <= it <= 100_000, "Enter a rate from 0.01 to 100,000."
pub type Repaid = Money where it >= 0.01, "Enter at least 0.01."

pub table Currency | code: Str {
  aud              | "AUD"
  cad              | "CAD"
  eur              | "EUR"
  gbp              | "GBP"
  nzd              | "NZD"
  usd              | "USD"
}

// Rounds once for the whole claim, to the nearest cent, with a half going up.
pub fn worth(minutes: Int, hourly_rate: Rate) -> Money {
  require minutes >= 0
  claim -30 < result.units * 60 - minutes * hourly_rate.units <= 30

  Money.units((hourly_rate.units * minutes + 30) / 60)
}

expect worth(90, 45.00) == 67.50
expect worth(1, 50.00) == 0.83
expect worth(1, 0.30) == 0.01
expect worth(0, 50.00) == 0.00
