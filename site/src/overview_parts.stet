// The figures and the lists of things to do that the first screen is made of.
import locale
import ../../share/direction { isolated }
import ../../share/money { Usd, dollars }
import ../../src/houses { Standing }
import ../../src/overview { Overview }
import ../../src/payouts
import ./payout_forms { WaitingPayoutButtons }
import ./quote_review { ReviewButton }
import ./repair_forms { RepairButtons }
import ./wording { payee_of }

pub view Stat(label: Str, amount: Usd, is_bad: Bool = false) {
  <div><dt>{label}</dt><dd class.danger={is_bad}>{dollars(amount)}</dd></div>
}

pub view QuotesToAnswer(all: [Overview]) {
  <ul class="list to-answer">
    for it in all key it.house.id {
      for listed in it.to_answer {
        proposal = listed.repair.proposal
        <Waiting house={it.house} title={isolated(proposal.title)} amount={proposal.quote}>
          <ReviewButton house={it.house} listed={listed}/>
        </Waiting>
      }
    }
  </ul>
}

pub view RepairsToBill(all: [Overview]) {
  <ul class="list to-bill">
    for it in all key it.house.id {
      for listed in it.to_bill {
        proposal = listed.repair.proposal
        paid = listed.repair.deposit.map(deposit => ", {dollars(deposit.amount)} paid as a deposit")
        <Waiting
          house={it.house}
          title="{isolated(proposal.title)}{paid else ""}"
          amount={proposal.quote}
        >
          <RepairButtons house={it.house} listed={listed}/>
        </Waiting>
      }
    }
  </ul>
}

pub view PayoutsToSend(all: [Overview], emails: Map<Text, Text>) {
  <ul class="list to-send">
    for it in all key it.house.id {
      payee = payee_of(it.house, emails)
      for listed in it.to_send {
        asked = locale.date(listed.payout.requested_on, :month_and_day)
        <Waiting house={it.house} title="{payee}, since {asked}" amount={listed.payout.amount}>
          view after_title() {
            if listed.is_on_hold { " " <span class="badge danger">"On hold"</span> }
          }
          <WaitingPayoutButtons house={it.house} payee={payee} listed={listed}/>
        </Waiting>
      }
    }
  </ul>
}

// The oldest is first, whichever house it's from.
pub view TransfersToMake(all: [Overview], emails: Map<Text, Text>) {
  live transfers = all
    .flat_map(it => it.to_transfer.map(transfer => (it.house, transfer)))
    .sorted_by(((_, transfer)) => transfer.due_since)

  <ul class="list to-transfer">
    for (house, transfer) in @transfers key "{house.id}/{transfer.number}" {
      (payee, sent) = (payee_of(house, emails), locale.date(transfer.sent_on, :month_and_day))
      <Waiting house={house} title="{payee}, since {sent}" amount={transfer.amount}>
        view under_address() { <ShortfallWarning shortfall={house.totals.shortfall()}/> }
        <button
          class="small"
          aria-label="Transfer made: {dollars(transfer.amount)} to {payee}"
          on.click={await Server.payouts.mark_transferred(house.id, transfer.number)}
        >
          "Transfer made"
        </button>
      </Waiting>
    }
  </ul>
}

// A payout that's marked as sent can't be put on hold, so all that a shortfall can do is warn.
view ShortfallWarning(shortfall: Usd) {
  if shortfall > 0 {
    <p class="alert danger shortfall">
      "This house is {dollars(shortfall)} short. Check before you make this transfer."
    </p>
  }
}

// A row of any of these lists. `children` are its buttons, and a list can add words of its own in
// the two other places.
view Waiting(
  house: Standing,
  title: Str,
  amount: Usd,
  after_title: view(),
  under_address: view(),
  children: view(),
) {
  <li>
    <div>
      <p><b>{dollars(amount)}</b>" · {title}" after_title()</p>
      <small><a href="/houses/{house.id}">{isolated(house.terms.address)}</a></small>
      under_address()
    </div>
    children()
  </li>
}
