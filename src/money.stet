// Amounts of money, and their conversion from a port's currency to the owner's US dollars.

// A sum in a port's currency. It has three places because some dinars and rials do.
pub type Local = Decimal(3)
pub type Usd = Decimal(2)

// The limit allows for currencies with very small units, and JavaScript still reads every digit.
pub type Amount = Local where 0 <= it <= 999_999_999_999.999
pub type PositiveAmount = Amount where it > 0
pub type Cost = Usd where 0 <= it <= 10_000_000_000_000

// How much of the port's currency one dollar buys.
pub type Rate = Decimal(8) where 0.1 <= it <= 10_000_000

pub type Currency = Text where is_currency_code(it), "must be three capital letters, such as EUR"

fn is_currency_code(text: Str) -> Bool { text.size == 3 and text.bytes.all(c => c is 'A'..='Z') }

// With amounts in thousandths and rates in hundred-millionths, this makes their quotient cents.
const cents_scale = 10_000_000

// Whether `cost` is `amount / rate` to the nearest cent, with half a cent rounded up.
pub spec fn is_worth(amount: Amount, rate: Rate, cost: Usd) -> Bool {
  excess = cost.units * rate.units - amount.units * 10_000_000
  -rate.units < 2 * excess <= rate.units
}

pub fn to_usd(amount: Amount, rate: Rate) -> Cost {
  claim is_worth(amount, rate, result)
  claim never panics

  scaled = i128(amount.units) * cents_scale
  Usd.units(Int((2 * scaled + rate.units) / (2 * rate.units)))
}

expect to_usd(900, 0.9) == 1000
expect to_usd(100.125, 0.3075) == 325.61
expect to_usd(250_000_000, 25_400) == 9842.52
expect to_usd(0.005, 1) == 0.01 and to_usd(0.004, 1) == 0
expect to_usd(999_999_999_999.999, 0.1) == 9_999_999_999_999.99
