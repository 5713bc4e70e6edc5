// A bar that shows what a house's money in hand is for, and what's missing.
import ../../share/money { Usd, dollars }
import ../../share/totals { Totals }

table Purpose | label: Str {
  reserve     | "Reserve"
  repairs     | "Repairs"
  requested   | "Requested"
  available   | "Free to draw"
  shortfall   | "Short"
}

// `needed` is what there should be, where the money in hand may not stretch to that.
data Share { key purpose: Purpose, amount: Usd, needed: Usd = 0 }

// Money fills the reserve first, then the approved repairs, and then the payouts that are waiting.
fn shares_of(totals: Totals) -> List<Share> {
  in_hand = max(0, totals.balance())
  in_reserve = min(in_hand, totals.reserve)
  shares = [
    Share { purpose: :reserve, amount: in_reserve, needed: totals.reserve },
    Share {
      purpose: :repairs,
      amount: min(in_hand - in_reserve, totals.quotes),
      needed: totals.quotes,
    },
    Share { purpose: :requested, amount: min(totals.sendable(), totals.requested) },
    Share { purpose: :available, amount: totals.available() },
    Share { purpose: :shortfall, amount: totals.shortfall() },
  ]

  shares.filter(share => share.amount > 0)
}

fn percent_of(part: Usd, whole: Usd) -> F64 { 100.0 * F64(part.units) / F64(whole.units) }

pub view MoneyBar(totals: Totals) {
  live shares = shares_of(totals)
  live whole = @shares.sum(it => it.amount)

  <figure class="money-bar">
    <svg aria-hidden="true" class.short={totals.shortfall() > 0}>
      for i, share in @shares {
        start = percent_of(@shares[..i].sum(it => it.amount), @whole)
        <rect
          class="for-{share.purpose.name}"
          x="{start}%"
          width="{percent_of(share.amount, @whole)}%"
          height="100%"
        />
      }
    </svg>
    <figcaption>
      for share in @shares {
        <span class="for-{share.purpose.name}">
          "{share.purpose.label} " <b>{dollars(share.amount)}</b>
          if share.amount < share.needed { " of {dollars(share.needed)}" }
        </span>
      }
    </figcaption>
  </figure>
}
