// Amounts of money. A form shows the message that follows each `where`.

pub type Usd = Decimal(2)

pub type Amount = Usd where 0.01 <= it <= 1_000_000, "Enter an amount from $0.01 to $1,000,000."
pub type AmountOrZero = Usd where 0 <= it <= 1_000_000, "Enter an amount from $0 to $1,000,000."

// The server words refusals with this too, so that they match the figures on the page.
pub fn dollars(amount: Usd) -> Text {
  sign = if amount < 0 { "−" } else { "" }
  (whole, cents) = ((amount.units / 100).abs(), (amount.units % 100).abs())
  "{sign}${whole.with_commas()}.{cents.zero_pad(2)}"
}

expect dollars(0) == "$0.00"
expect dollars(1_234_567.05) == "$1,234,567.05"
expect dollars(-0.5) == "−$0.50"
