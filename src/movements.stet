// The money that has moved in and out of a house, from which the page makes its statements.
import server/backend { User }
import ../share/direction { isolated }
import ../share/money { dollars }
import ../share/statement { Kind, Movement, cents_in }
import ./access
import ./book { Book, Cost, Payout, Receipt, Repair }
import ./state { State }

export query list(user: User, db: State, id: Text) -> List<Movement> {
  all_in(access.house(db, user, id).house.book)
}

fn all_in(ledger: Book) -> List<Movement> {
  claim cents_in(result) == ledger.cents_in_hand()

  receipts = ledger.receipts.filter_map(of_receipt)
  fees = ledger.receipts.filter_map(of_fee)
  costs = ledger.costs.filter_map(of_cost)
  deposits = ledger.repairs.filter_map(of_deposit)
  bills = ledger.repairs.filter_map(of_bill)
  payouts = ledger.payouts.filter_map(of_payout)
  prove cents_in(receipts) == ledger.cents_received()
  prove cents_in(fees) == -ledger.cents_in_fees()
  prove cents_in(costs) == -ledger.cents_in_costs()
  spec deposited = ledger.repairs.sum(it => it.deposited().units)
  spec paid = ledger.repairs.sum(it => it.paid().units)
  spec left_to_pay = ledger.repairs.sum(it => it.paid().units - it.deposited().units)
  prove cents_in(deposits) == -deposited
  prove cents_in(bills) == -left_to_pay
  prove left_to_pay == paid - deposited
  prove paid == ledger.cents_billed() + ledger.cents_on_deposit()
  prove cents_in(payouts) == -ledger.cents_sent()
  receipts + fees + costs + deposits + bills + payouts
}

fn of_receipt(receipt: Receipt) -> Movement? {
  if receipt.is_void { return none }
  kind: Kind = if receipt.source is :top_up { :top_up } else { :rent }
  Movement { date: receipt.date, kind, detail: isolated(receipt.note), amount: receipt.amount }
}

fn of_fee(receipt: Receipt) -> Movement? {
  if receipt.fee_taken() == 0 { return none }
  detail: Text = "On {dollars(receipt.amount)} of rent"
  Movement { date: receipt.date, kind: :fee, detail, amount: -receipt.fee }
}

fn of_cost(cost: Cost) -> Movement? {
  if cost.is_void { return none }
  Movement {
    date: cost.date,
    kind: :cost(cost.kind),
    detail: isolated(cost.payee),
    amount: -cost.amount,
  }
}

fn of_deposit(repair: Repair) -> Movement? {
  deposit = try repair.deposit
  Movement { date: deposit.date, kind: :deposit, detail: job_of(repair), amount: -deposit.amount }
}

fn of_bill(repair: Repair) -> Movement? {
  :billed(bill) = repair.stage else return none
  left_to_pay = bill.amount - repair.deposited()
  Movement { date: bill.date, kind: :bill, detail: job_of(repair), amount: -left_to_pay }
}

fn job_of(repair: Repair) -> Text {
  "{isolated(repair.proposal.title)} ({isolated(repair.proposal.contractor)})"
}

fn of_payout(payout: Payout) -> Movement? {
  :sent(date) = payout.status else return none
  Movement { date, kind: :payout, detail: isolated(payout.note), amount: -payout.amount }
}
