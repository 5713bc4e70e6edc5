// The office's share of the rent.

pub type Percent = Decimal(2)

pub type FeeRate = Percent where 0 <= it <= 50, "Enter a rate from 0% to 50%."

pub fn percent(rate: FeeRate) -> Text {
  (whole, hundredths) = (rate.units / 100, rate.units % 100)
  if hundredths == 0 { return "{whole}%" }
  if hundredths % 10 == 0 { "{whole}.{hundredths / 10}%" } else { "{rate}%" }
}

expect percent(0) == "0%" and percent(10) == "10%"
expect percent(8.5) == "8.5%" and percent(8.05) == "8.05%"
