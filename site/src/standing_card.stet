// What can be drawn from a house, beside the sum that it comes from.
import ../../share/direction { isolated }
import ../../share/money { Usd, dollars }
import ../../share/totals { Totals }
import ../../src/houses { Standing }
import ./money_bar { MoneyBar }
import ./wording { month_name, only }

// `children` are the buttons that go under the figure.
pub view StandingCard(house: Standing, children: view()) {
  live totals = house.totals

  <div class="card standing">
    <div class="stack">
      <div class="headline">
        <p>
          if house.may_draw { "You can draw" } else { "{isolated(house.owner)} can draw" }
        </p>
        <strong class.nothing={@totals.available() == 0}>{dollars(@totals.available())}</strong>
      </div>
      <MoneyBar totals={@totals}/>
      <Warnings totals={@totals}/>
      <RentDue house={house} totals={@totals} opening="With it"/>
      <div class="row">children()</div>
    </div>
    <Sum totals={@totals}/>
  </div>
}

pub view Warnings(totals: Totals) {
  if totals.shortfall() > 0 {
    <p class="alert danger shortfall">
      "This house is {dollars(totals.shortfall())} short. Nothing can be drawn until rent, or a top-up sent to the manager, covers that."
    </p>
  }
  if totals.requested > totals.sendable() {
    <p class="alert warning on-hold">
      "{dollars(totals.requested)} has been requested, but the house can spare {only(totals.sendable())} now. A payout that doesn't fit is on hold until more comes in, or it's canceled."
    </p>
  }
}

// Says what `totals` would leave once the rest of this month's rent has come in.
pub view RentDue(house: Standing, totals: Totals, opening: Str) {
  live with_rent = totals.with_rent(house.rent_due, house.terms.fee_rate)

  if house.rent_due > 0 {
    <p class="muted rent-due">
      "{dollars(house.rent_due)} of {month_name(house.today)}'s rent hasn't come in. {opening}, "
      if @with_rent.shortfall() > 0 {
        "the house would still be {dollars(@with_rent.shortfall())} short."
      } else {
        "there would be {dollars(@with_rent.available())} to draw."
      }
    </p>
  }
}

view Sum(totals: Totals) {
  <dl class="sum">
    <Line label="Rent collected to date" amount={totals.rent}/>
    if totals.top_ups > 0 { <Line label="Owner's top-ups" amount={totals.top_ups}/> }
    if totals.fees > 0 { <Line label="Management fees" amount={-totals.fees}/> }
    if totals.costs > 0 { <Line label="Running costs" amount={-totals.costs}/> }
    <Line label="Repair bills" amount={-totals.bills}/>
    <Line label="Payouts sent" amount={-totals.sent}/>
    <Line label="In hand" amount={totals.balance()} class="total"/>
    <Line label="Standing reserve" amount={-totals.reserve}/>
    <Line label="Approved quotes" amount={-totals.quotes}/>
    if totals.shortfall() > 0 {
      <Line label="Shortfall" amount={-totals.shortfall()} class="total short"/>
    } else if totals.requested > totals.sendable() {
      <Line
        label="Toward the {dollars(totals.requested)} requested"
        amount={totals.sendable()}
        class="total"
      />
    } else {
      if totals.requested > 0 {
        <Line label="Payouts requested" amount={-totals.requested}/>
      }
      <Line label="Free to draw" amount={totals.available()} class="total"/>
    }
  </dl>
}

view Line(label: Str, amount: Usd, ...div) {
  <div ...><dt>{label}</dt><dd>{dollars(amount)}</dd></div>
}
