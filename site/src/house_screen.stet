// One house: what can be drawn from it, and the entries in its book.
import icons { Icon }
import widgets/tabs
import ../../share/direction { isolated }
import ../../share/fee { percent }
import ../../share/money { dollars }
import ../../src/houses { Standing }
import ./cost_form { CostForm }
import ./costs_table { CostsTable }
import ./house_forms { TermsForm }
import ./layout { Shell }
import ./payout_forms { RequestButton }
import ./payouts_table { PayoutsTable }
import ./receipt_forms { RentForm, TopUpForm }
import ./receipts_table { ReceiptsTable }
import ./repair_forms { ProposalForm }
import ./repair_list { RepairList }
import ./standing_card { StandingCard }
import ./statement_panel { StatementPanel }
import ./wording { payee_of }
import ../../src/account
import ../../src/costs
import ../../src/receipts
import ../../src/payouts
import ../../src/repairs
import ../../src/movements

table Tab   | label: Str {
  repairs   | "Repairs"
  receipts  | "Money in"
  costs     | "Costs"
  payouts   | "Payouts"
  statement | "Statement"
}

view HouseScreen(id: Text, edit tab: Tab = :repairs) at "/houses/{id}" in Shell {
  live house = await Server.houses.one(id)
  live all_repairs = await Server.repairs.list(id)
  live all_receipts = await Server.receipts.list(id)
  live all_costs = await Server.costs.list(id)
  live all_payouts = await Server.payouts.list(id)
  live all_movements = await Server.movements.list(id)
  live emails = await Server.account.emails()

  <title>{isolated(@house.terms.address)}</title>
  <Heading house={@house}/>
  <StandingCard house={@house}>
    if @house.may_draw { <RequestButton house={@house} class="primary"/> }
    if @house.may_manage { <ManagerButtons house={@house}/> }
  </StandingCard>
  <div class="stack">
    <tabs.Tabs
      id="book"
      aria-label="This house's book"
      items={Tab.all}
      selected={@tab}
      on.select={@tab = value}
    >
      view label(choice) { {choice.label} }
    </tabs.Tabs>
    <tabs.Panel id="book">
      match @tab {
        :repairs => <RepairList house={@house} all={@all_repairs}/>
        :receipts => <ReceiptsTable house={@house} all={@all_receipts}/>
        :costs => <CostsTable house={@house} all={@all_costs}/>
        :payouts => <PayoutsTable
          house={@house}
          payee={payee_of(@house, @emails)}
          all={@all_payouts}
        />
        :statement => <StatementPanel key={id} house={@house} all={@all_movements}/>
      }
    </tabs.Panel>
  </div>
}

view Heading(house: Standing) {
  var is_editing = false

  <header>
    <hgroup>
      <h1>{isolated(house.terms.address)}</h1>
      <p>
        "Owned by {isolated(house.owner)} · "
        if house.terms.monthly_rent == 0 {
          "Vacant"
        } else {
          "{dollars(house.terms.monthly_rent)} a month"
        }
        " · {percent(house.terms.fee_rate)} management fee"
      </p>
    </hgroup>
    if house.may_manage {
      <button on.click={@is_editing = true}>
        <Icon name={icons.pencil}/>"Edit house"
      </button>
    }
  </header>
  if @is_editing {
    <TermsForm house={house} on.close={@is_editing = false}/>
  }
}

type Entry = rent | top_up | repair | cost

view ManagerButtons(house: Standing) {
  var adding: Entry? = none

  <button class.primary={not house.may_draw} on.click={@adding = :rent}>"Record rent"</button>
  <button on.click={@adding = :repair}>"Propose a repair"</button>
  <button on.click={@adding = :top_up}>"Record a top-up"</button>
  <button on.click={@adding = :cost}>"Record a cost"</button>
  if @adding == :rent {
    <RentForm key={house.id} house={house} on.close={@adding = none}/>
  }
  if @adding == :repair { <ProposalForm house={house} on.close={@adding = none}/> }
  if @adding == :cost {
    <CostForm key={house.id} house={house} on.close={@adding = none}/>
  }
  if @adding == :top_up {
    <TopUpForm key={house.id} house={house} on.close={@adding = none}/>
  }
}
