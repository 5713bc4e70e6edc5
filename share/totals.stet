// A house's money, added up, and the figures that follow from it.
import ./money { Usd }

pub data Totals {
  rent: Usd = 0,
  top_ups: Usd = 0,
  bills: Usd = 0,
  sent: Usd = 0,       // payouts that have gone to the owner
  requested: Usd = 0,  // payouts that are waiting to go
  reserve: Usd = 0,
  quotes: Usd = 0,  // of the repairs that are approved, and not yet billed
}

// The money that the manager has in hand for the house.
pub fn Totals.balance(self) -> Usd { @rent + @top_ups - @bills - @sent }

pub fn Totals.held(self) -> Usd { @reserve + @quotes }

// All that could be sent to the owner now, whether they've asked for it or not.
pub fn Totals.sendable(self) -> Usd { max(0, @balance() - @held()) }

// What the owner can still ask for.
pub fn Totals.available(self) -> Usd { max(0, @balance() - @held() - @requested) }

pub fn Totals.shortfall(self) -> Usd { max(0, @held() - @balance()) }
