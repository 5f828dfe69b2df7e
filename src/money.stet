// Amounts of money, in cents.

pub type Dollars = Decimal(2)

// The premium for a year of cover. The records have room for 99999999.99.
pub const max_annual = 9_999_999_999
pub type Annual = Int where 0 <= it <= max_annual

pub fn dollars(cents: Int) -> Text { Dollars.units(cents).text() }

expect dollars(123_450) == "1234.50"
expect dollars(-5) == "-0.05"
