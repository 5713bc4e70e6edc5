// A bar that shows what a house's money in hand is for, and what's missing.
import ../../share/money { Usd, dollars }
import ../../share/totals { Totals }

table Purpose | label: Str {
  reserve     | "Reserve"
  repairs     | "Repairs"
  requested   | "Requested"
  available   | "Free to draw"
  shortfall   | "Short"
}

data Share { key purpose: Purpose, amount: Usd }

// Money fills the reserve first, then the approved repairs, and then the payouts that are waiting.
fn shares_of(totals: Totals) -> List<Share> {
  in_hand = max(0, totals.balance())
  in_reserve = min(in_hand, totals.reserve)
  shares = [
    Share { purpose: :reserve, amount: in_reserve },
    Share { purpose: :repairs, amount: min(in_hand - in_reserve, totals.quotes) },
    Share { purpose: :requested, amount: min(totals.sendable(), totals.requested) },
    Share { purpose: :available, amount: totals.available() },
    Share { purpose: :shortfall, amount: totals.shortfall() },
  ]

  shares.filter(share => share.amount > 0)
}

pub view MoneyBar(totals: Totals) {
  live shares = shares_of(totals)

  <figure class="money-bar">
    <div aria-hidden="true">
      for share in @shares {
        <span class="for-{share.purpose.name}" style.flex-grow={share.amount.units}></span>
      }
    </div>
    <figcaption>
      for share in @shares {
        <span class="for-{share.purpose.name}">
          "{share.purpose.label} " <b>{dollars(share.amount)}</b>
        </span>
      }
    </figcaption>
  </figure>
}
