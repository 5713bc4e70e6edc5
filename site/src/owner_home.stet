// What an owner can draw from each of their houses, and the quotes that need their answer.
import ../../share/direction { isolated }
import ../../share/money { dollars }
import ../../src/houses { Standing }
import ../../src/overview { Overview }
import ./money_bar { MoneyBar }
import ./overview_parts { QuotesToAnswer, Stat }
import ./payout_forms { RequestButton }
import ./standing_card { RentDue, Warnings }

pub view OwnerHome(all: [Overview]) {
  live shortfall = all.sum(it => it.house.totals.shortfall())

  <h1>"Your houses"</h1>
  if all.is_empty() {
    <p class="empty">
      "Your manager hasn't added a house for you yet. It will show here when they do."
    </p>
    return
  }
  <dl class="stats">
    <Stat label="Free to draw" amount={all.sum(it => it.house.totals.available())}/>
    <Stat label="Requested, not yet sent" amount={all.sum(it => it.house.totals.requested)}/>
    <Stat label="Sent this month" amount={all.sum(it => it.house.sent_this_month)}/>
    <Stat label="Approved repairs" amount={all.sum(it => it.house.totals.quotes)}/>
    if @shortfall > 0 {
      <Stat label="Shortfall to cover" amount={@shortfall} is_bad={true}/>
    }
  </dl>
  if all.any(it => not it.to_answer.is_empty()) {
    <div class="card waiting for-you">
      <h2>"Waiting for your answer"</h2><QuotesToAnswer all={all}/>
    </div>
  }
  <div class="house-cards">
    for it in all key it.house.id { <HouseCard house={it.house}/> }
  </div>
}

view HouseCard(house: Standing) {
  live available = house.totals.available()

  <div class="card stack">
    <h2><a class="address" href="/houses/{house.id}">{isolated(house.terms.address)}</a></h2>
    <div class="headline">
      <p>"You can draw"</p>
      <strong class.nothing={@available == 0}>{dollars(@available)}</strong>
    </div>
    <MoneyBar totals={house.totals}/>
    <Warnings totals={house.totals}/>
    <RentDue house={house} totals={house.totals} opening="With it"/>
    <div class="row">
      <RequestButton
        house={house}
        class="primary"
        aria-label="Request a payout from {house.terms.address}"
      />
      <a class="button ghost" href="/houses/{house.id}">"See the details"</a>
    </div>
  </div>
}
