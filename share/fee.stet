// The office's share of the rent.
import ./money { AmountOrZero, Usd }

pub type Percent = Decimal(2)

pub type FeeRate = Percent where 0 <= it <= 50, "Enter a rate from 0% to 50%."

// This rounds down, so a part of a cent stays with the owner.
pub fn fee_on(rent: AmountOrZero, rate: FeeRate) -> AmountOrZero {
  claim is_fee_on(result.units, rent.units, rate)

  // The owner always keeps half, and the office takes nothing at 0%.
  claim 2 * result.units <= rent.units and if rate == 0 { result == 0 }

  Usd.units(rent.units * rate.units / 100_00)
}

// Whether the fee is the most whole cents that don't come to more than that share of the rent.
pub spec fn is_fee_on(fee_cents: Int, rent_cents: Int, rate: FeeRate) -> Bool {
  fee_cents * 10_000 <= rent_cents * rate.units < (fee_cents + 1) * 10_000
}

expect fee_on(2_000, 8) == 160 and fee_on(1_000_000, 50) == 500_000
expect fee_on(0.99, 1) == 0 and fee_on(1, 1) == 0.01

pub fn percent(rate: FeeRate) -> Text {
  (whole, hundredths) = (rate.units / 100, rate.units % 100)
  if hundredths == 0 { return "{whole}%" }
  if hundredths % 10 == 0 { "{whole}.{hundredths / 10}%" } else { "{rate}%" }
}

expect percent(0) == "0%" and percent(10) == "10%"
expect percent(8.5) == "8.5%" and percent(8.05) == "8.05%"
