// The money that has moved in and out of a house, from which the page makes its statements.
import server/backend { User }
import ../share/money { dollars }
import ../share/statement { Kind, Movement }
import ./access
import ./book { Book, Cost, Payout, Receipt, Repair }
import ./state { State }

export query list(user: User, db: State, id: Text) -> List<Movement> {
  all_in(access.house(db, user, id).house.book)
}

fn all_in(ledger: Book) -> List<Movement> {
  ledger.receipts.filter_map(of_receipt)
    + ledger.receipts.filter_map(of_fee)
    + ledger.costs.filter_map(of_cost)
    + ledger.repairs.filter_map(of_deposit)
    + ledger.repairs.filter_map(of_bill)
    + ledger.payouts.filter_map(of_payout)
}

fn of_receipt(receipt: Receipt) -> Movement? {
  if receipt.is_void { return none }
  kind: Kind = if receipt.source is :top_up { :top_up } else { :rent }
  Movement { date: receipt.date, kind, detail: receipt.note, amount: receipt.amount }
}

fn of_fee(receipt: Receipt) -> Movement? {
  if receipt.fee_taken() == 0 { return none }
  detail: Text = "On {dollars(receipt.amount)} of rent"
  Movement { date: receipt.date, kind: :fee, detail, amount: -receipt.fee }
}

fn of_cost(cost: Cost) -> Movement? {
  if cost.is_void { return none }
  Movement { date: cost.date, kind: :cost(cost.kind), detail: cost.payee, amount: -cost.amount }
}

fn of_deposit(repair: Repair) -> Movement? {
  deposit = try repair.deposit
  Movement { date: deposit.date, kind: :deposit, detail: job_of(repair), amount: -deposit.amount }
}

fn of_bill(repair: Repair) -> Movement? {
  :billed(bill) = repair.stage else return none
  left_to_pay = bill.amount - repair.deposited()
  Movement { date: bill.date, kind: :bill, detail: job_of(repair), amount: -left_to_pay }
}

fn job_of(repair: Repair) -> Text { "{repair.proposal.title} ({repair.proposal.contractor})" }

fn of_payout(payout: Payout) -> Movement? {
  :sent(date) = payout.status else return none
  Movement { date, kind: :payout, detail: payout.note, amount: -payout.amount }
}
