// A house's book, which has every entry that its figures come from. No total is saved, so none can
// disagree with the entries. Entries are never removed, so each one's position is its number.
import time { Date, YearMonth }
import server/store
import ../share/calendar { month_of }
import ../share/cost_kind { CostKind }
import ../share/money { Amount, AmountOrZero, Usd }
import ../share/totals { Totals }

pub type Name = Text
  where not it.is_blank() and it.char_count() <= 100, "Fill this in, with up to 100 characters."

pub type Note = Text where it.char_count() <= 1_000, "Keep this to 1,000 characters."

pub data Book {
  reserve: AmountOrZero,
  receipts: List<Receipt> = [],
  repairs: List<Repair> = [],
  payouts: List<Payout> = [],
  costs: List<Cost> = [],
}

// ## Money that came in

// A top-up is the owner's own money, which they usually send to cover a shortfall.
pub type Source = rent(YearMonth) | top_up

pub data Receipt {
  source: Source,
  amount: Amount,
  date: Date,
  note: Note = "",
  is_void: Bool = false,
  is_confirmed: Bool = false,  // A manager was told that it was more than was due, and went ahead.
  fee: AmountOrZero = 0,       // This is saved, so that a later rate doesn't change it.
}

pub fn Receipt.as_rent(self) -> Usd {
  if not @is_void and @source is :rent(_) { @amount } else { 0 }
}

pub fn Receipt.as_top_up(self) -> Usd {
  if not @is_void and @source is :top_up { @amount } else { 0 }
}

pub fn Receipt.fee_taken(self) -> Usd {
  if @is_void { 0 } else { @fee }
}

// ## Running costs

pub data Cost {
  kind: CostKind,
  payee: Name,
  amount: Amount,
  date: Date,
  note: Note = "",
  is_void: Bool = false,
}

pub fn Cost.paid(self) -> Usd {
  if @is_void { 0 } else { @amount }
}

// ## Repairs

pub data Proposal { title: Name, contractor: Name, quote: Amount, description: Note = "" }
pub data Deposit { amount: Amount, date: Date }

// This is for the whole job, including any deposit.
pub data Bill { amount: Amount, date: Date }

// Only a billed repair has a bill, so a quote can't be held beside one.
pub type Stage = proposed | approved | declined | withdrawn | billed(Bill)

// What someone did to a repair. Taking back its bill leaves it approved, but isn't an approval.
pub type Move =
  | proposed
  | approved
  | declined
  | withdrawn
  | billed(Bill)
  | took_back(Bill)
  | paid_deposit(Deposit)
  | took_back_deposit(Deposit)

// `by` is the name of whoever made the move.
pub data Step {
  move: Move,
  date: Date,
  by: Text,
  note: Note = "",
  // They were told that its bill might be just the balance, and went ahead.
  is_confirmed: Bool = false,
}

// Earlier builds saved `move` under the name "stage". This keeps that name, so their data opens.
pub Step is store.Row { move as "stage" }

// A deposit is a part of the quote, and then of the bill.
pub data Repair {
  proposal: Proposal,
  stage: Stage,
  history: List<Step> = [],
  deposit: Deposit? = none,
}
  where deposit is not some(part)
    or (part.amount <= proposal.quote and match stage {
      :approved => true
      :billed(bill) => part.amount <= bill.amount
      :proposed | :declined | :withdrawn => false
    })

pub fn Repair.deposited(self) -> Usd { @deposit?.amount else 0 }

pub fn Repair.held(self) -> Usd {
  if @stage is :approved { @proposal.quote - @deposited() } else { 0 }
}

pub fn Repair.paid(self) -> Usd {
  if @stage is :billed(bill) { bill.amount } else { @deposited() }
}

pub proof fn counts_as_quote_or_bill(repair: Repair) {
  claim if repair.deposit is none { repair.held() == 0 or repair.paid() == 0 }
  claim if repair.stage is :billed(_) { repair.held() == 0 }
  claim repair.held() >= 0 and repair.paid() >= (repair.deposit?.amount else 0)
  claim repair.held() + repair.paid() == match repair.stage {
    :approved => repair.proposal.quote
    :billed(bill) => bill.amount
    :proposed | :declined | :withdrawn => 0
  }
}

// ## Payouts

pub type PayoutStatus = requested | canceled(Date) | sent(Date)

// `note` is the transfer's reference, once it's sent.
pub data Payout {
  amount: Amount,
  requested_on: Date,
  status: PayoutStatus = :requested,
  note: Note = "",

  // When it was marked as sent, until a manager says that the transfer is made. It's none for those
  // that were sent before this was tracked.
  transfer_due_since: Moment? = none,
}

pub fn Payout.waiting(self) -> Usd {
  if @status is :requested { @amount } else { 0 }
}

pub fn Payout.paid(self) -> Usd {
  if @status is :sent(_) { @amount } else { 0 }
}

pub spec fn Payout.awaits_transfer(self) -> Bool {
  @status is :sent(_) and @transfer_due_since is not none
}

// ## Adding up

pub fn Book.totals(self) -> Totals {
  claim result.rent.units + result.top_ups.units == @cents_received()
  claim result.top_ups.units == @cents_topped_up()
  claim result.fees.units == @cents_in_fees() and result.costs.units == @cents_in_costs()
  claim result.bills.units == @cents_billed() + @cents_on_deposit()
  claim result.quotes.units == @cents_quoted() - @cents_on_deposit()
  claim result.sent.units == @cents_sent()
  claim result.sent.units + result.requested.units == @cents_promised()
  claim result.reserve == @reserve

  // Each repair is counted once, as its quote or as its bill.
  claim result.bills.units + result.quotes.units == @cents_for_repairs()

  Totals {
    rent: @receipts.sum(receipt => receipt.as_rent()),
    top_ups: @receipts.sum(receipt => receipt.as_top_up()),
    fees: @receipts.sum(receipt => receipt.fee_taken()),
    costs: @costs.sum(cost => cost.paid()),
    bills: @repairs.sum(repair => repair.paid()),
    sent: @payouts.sum(payout => payout.paid()),
    requested: @payouts.sum(payout => payout.waiting()),
    reserve: @reserve,
    quotes: @repairs.sum(repair => repair.held()),
  }
}

// Whether everything in the book, if anything, has been taken back.
pub fn Book.is_blank(self) -> Bool {
  @payouts.is_empty()
    and @receipts.all(receipt => receipt.is_void)
    and @costs.all(cost => cost.is_void)
    and @repairs.all(repair => repair.stage is :withdrawn | :declined)
}

// How many times a receipt has been recorded or voided. Unlike a total, this never goes back to
// what it was.
pub fn Book.receipt_changes(self) -> Int { @receipts.size + @receipts.count(it => it.is_void) }

// This goes by the month that the rent pays for, and not by the day that it came.
pub fn Book.rent_for(self, month: YearMonth) -> Usd {
  claim result.units == @cents_of_rent_for(month)

  @receipts.sum(receipt => if receipt.source == :rent(month) { receipt.as_rent() } else { 0 })
}

pub fn Book.sent_in(self, month: YearMonth) -> Usd {
  claim result.units == @cents_sent_in(month.year, month.month)

  @payouts.sum(payout => {
    if payout.status is :sent(date) and month_of(date) == month { payout.paid() } else { 0 }
  })
}

// ## For claims
// These go straight to the entries, so that they can't share a mistake with `totals`.

pub spec fn Book.cents_received(self) -> Int {
  @receipts.sum(receipt => if receipt.is_void { 0 } else { receipt.amount.units })
}

pub spec fn Book.cents_topped_up(self) -> Int {
  @receipts.sum(it => if it.source is :top_up and not it.is_void { it.amount.units } else { 0 })
}

pub spec fn Book.cents_of_rent_for(self, month: YearMonth) -> Int {
  @receipts.sum(it => if it.source == :rent(month) and not it.is_void {
    it.amount.units
  } else {
    0
  })
}

pub spec fn Book.cents_in_fees(self) -> Int {
  @receipts.sum(receipt => if receipt.is_void { 0 } else { receipt.fee.units })
}

spec fn Receipt.counts_in(self, month: YearMonth) -> Bool {
  not @is_void and @date.year == month.year and @date.month == month.month
}

// These two go by the day that the rent came.
pub spec fn Book.cents_of_rent_in(self, month: YearMonth) -> Int {
  @receipts.sum(it => if it.counts_in(month) and it.source is :rent(_) {
    it.amount.units
  } else {
    0
  })
}

pub spec fn Book.cents_of_fees_in(self, month: YearMonth) -> Int {
  @receipts.sum(it => if it.counts_in(month) { it.fee.units } else { 0 })
}

pub spec fn Book.cents_in_costs(self) -> Int {
  @costs.sum(cost => if cost.is_void { 0 } else { cost.amount.units })
}

// What was received, less the fees and the running costs.
pub spec fn Book.cents_net(self) -> Int { @cents_received() - @cents_in_fees() - @cents_in_costs() }

pub spec fn Book.cents_promised(self) -> Int {
  @payouts.sum(payout => if payout.status is :canceled(_) { 0 } else { payout.amount.units })
}

pub spec fn Book.cents_sent(self) -> Int {
  @payouts.sum(payout => if payout.status is :sent(_) { payout.amount.units } else { 0 })
}

pub spec fn Book.cents_sent_in(self, year: Int, month: Int) -> Int {
  @payouts.sum(payout => match payout.status {
    :sent(date) if date.year == year and date.month == month => payout.amount.units
    else => 0
  })
}

pub spec fn Book.cents_quoted(self) -> Int {
  @repairs.sum(repair => if repair.stage is :approved { repair.proposal.quote.units } else { 0 })
}

pub spec fn Book.cents_billed(self) -> Int {
  @repairs.sum(repair => if repair.stage is :billed(bill) { bill.amount.units } else { 0 })
}

// These are the deposits that aren't yet part of a bill.
pub spec fn Book.cents_on_deposit(self) -> Int {
  @repairs.sum(it => if it.stage is :approved and it.deposit is some(deposit) {
    deposit.amount.units
  } else {
    0
  })
}

pub spec fn Book.cents_for_repairs(self) -> Int {
  @repairs.sum(repair => match repair.stage {
    :approved => repair.proposal.quote.units
    :billed(bill) => bill.amount.units
    else => 0
  })
}

// What's net, less all that has been paid to contractors and to the owner.
pub spec fn Book.cents_in_hand(self) -> Int {
  @cents_net() - @cents_billed() - @cents_on_deposit() - @cents_sent()
}

// What's net, less the repairs, the reserve and the payouts that have been sent. It's below zero
// if the house is short.
pub spec fn Book.cents_spare(self) -> Int {
  @cents_net() - @cents_for_repairs() - @reserve.units - @cents_sent()
}

// The same, less the payouts that are waiting too.
pub spec fn Book.cents_free(self) -> Int {
  @cents_net() - @cents_for_repairs() - @reserve.units - @cents_promised()
}

// The figures that the screens show, and that payouts and top-ups are checked against.
pub proof fn figures_follow_from_entries(ledger: Book) {
  claim ledger.totals().balance().units == ledger.cents_in_hand()
  claim ledger.totals().available().units == max(0, ledger.cents_free())
  claim ledger.totals().sendable().units == max(0, ledger.cents_spare())
  claim ledger.totals().shortfall().units == max(0, -ledger.cents_spare())
}
