// A house's money, added up, and the figures that follow from it.
import ./fee { FeeRate, fee_on }
import ./money { AmountOrZero, Usd }

pub data Totals {
  rent: Usd = 0,  // all that the tenant paid, before fees
  top_ups: Usd = 0,
  fees: Usd = 0,
  costs: Usd = 0,
  bills: Usd = 0,      // and the deposits on repairs that aren't yet billed
  sent: Usd = 0,       // payouts that have gone to the owner
  requested: Usd = 0,  // payouts that are waiting to go
  reserve: Usd = 0,
  quotes: Usd = 0,  // of the repairs that are approved, and not yet billed, less their deposits
}

// The money that the manager has in hand for the house.
pub fn Totals.balance(self) -> Usd { @rent + @top_ups - @fees - @costs - @bills - @sent }

pub fn Totals.held(self) -> Usd { @reserve + @quotes }

// All that could be sent to the owner now, whether they've asked for it or not.
pub fn Totals.sendable(self) -> Usd { max(0, @balance() - @held()) }

// What the owner can still ask for.
pub fn Totals.available(self) -> Usd { max(0, @balance() - @held() - @requested) }

pub fn Totals.shortfall(self) -> Usd { max(0, @held() - @balance()) }

// What the totals would be if this much rent were recorded at this rate.
pub fn Totals.with_rent(self, rent: AmountOrZero, rate: FeeRate) -> Totals {
  Totals { ..self, rent: @rent + rent, fees: @fees + fee_on(rent, rate) }
}

// Drawing all that's offered never leaves a house short, and a cent more would.
pub proof fn offers_just_what_is_spare(totals: Totals) {
  require totals.requested >= 0

  spec money_in = totals.rent + totals.top_ups - totals.fees - totals.costs
  spec spoken_for = totals.bills + totals.sent + totals.requested + totals.reserve + totals.quotes
  claim totals.available() == if money_in > spoken_for { money_in - spoken_for } else { 0 }
  claim totals.available() == 0 or totals.shortfall() == 0
}
