// Proves what the exports do, from a call's arguments to the saved book. `State.rules` can't see a
// call, so it would pass one that saved the wrong amount, or refused everything. Nothing runs this
// code. These claims aren't on the exports themselves, since the rules' proofs would then use the
// claims in place of the exports' code.
import calls { Edit, Seen }
import time { Date, YearMonth }
import unicode
import server/backend { Now, ServerZone, Staff, Tx, User }
import ../share/fee { is_fee_on }
import ../share/money { Amount, AmountOrZero }
import ../share/statement { Statement }
import ./book { Bill, Book, Cost, Deposit, Note, Payout, PayoutStatus, Proposal, Receipt, Source }
import ./costs { NewCost }
import ./dates { today }
import ./fee_list { FeeList }
import ./houses { Standing, Terms }
import ./movements
import ./overview { Overview }
import ./payouts
import ./receipts { Payment }
import ./repair_steps { moves_just, sets_just_deposit }
import ./repairs { Preview }
import ./roles { Role }
import ./state { State }
import ./warnings { Warning }

// Which house a call is about, and when it's made.
pub data Call { id: Text, zone: ServerZone, now: Now }

fn Call.date(self) -> Date { today(@zone, @now) }

// ## Houses

pub fn show_house(user: User, db: State, call: Call) -> Standing {
  spec owner = db.houses.row(call.id)?.owner
  claim succeeds == (owner == user.id or (owner is not none and user.role >= Role.manager.rank()))
  claim if succeeds { result.totals == db.saved_book(call.id).totals() }

  houses.one(user, db, call.zone, call.now, call.id)
}

pub fn add_house(staff: Staff, edit db: State, edit tx: Tx, owner_id: Text, typed: Terms) -> Text {
  claim if succeeds { has_terms(db, result, typed) }
  claim if succeeds { db.saved_book(result) == Book { reserve: typed.reserve } }

  houses.add(staff, edit db, edit tx, owner_id, typed)
}

pub fn change_terms(staff: Staff, edit db: State, edit tx: Tx, id: Text, was: Terms, typed: Terms) {
  claim if succeeds { has_terms(db, id, typed) }
  claim if succeeds {
    db.saved_book(id) == Book { ..(old db).saved_book(id), reserve: typed.reserve }
  }

  _ = houses.change(staff, edit db, edit tx, id, Edit.of(was, typed))
}

spec fn has_terms(db: State, id: Str, terms: Terms) -> Bool {
  db.saved_house(id) is some(house)
    and house.address == terms.address
    and house.monthly_rent == terms.monthly_rent
    and house.book.reserve == terms.reserve
    and house.fee_rate == terms.fee_rate
}

pub fn remove_house(staff: Staff, edit db: State, id: Text) {
  spec before = (old db).saved_book(id)
  claim if succeeds {
    before.payouts.size == 0
      and (every receipt in before.receipts { receipt.is_void })
      and (every cost in before.costs { cost.is_void })
      and (every repair in before.repairs { repair.stage is :declined | :withdrawn })
  }

  houses.remove(staff, edit db, id)
}

// A year's statement brings forward the earlier years' lines, and the last ends at what's in hand.
pub fn show_statement(user: User, db: State, id: Text, year: Int) -> Statement {
  spec ledger = db.saved_book(id)
  claim if succeeds
      and movements.list(user, db, id) returns all
      and all.all(it => it.date.year <= year) {
    result.closing.units == ledger.cents_in_hand()
  }

  statement.for_year(movements.list(user, db, id), year)
}

// ## Payouts

pub fn request_payout(user: User, edit db: State, call: Call, amount: Amount, is_another: Bool) {
  spec before = (old db).saved_book(call.id)
  spec date = call.date()
  spec may_be_a_repeat = any earlier in before.payouts {
    earlier.amount == amount
      and (earlier.status is :requested
        or (earlier.status is :sent(sent_on) and date.day_number() < sent_on.day_number() + 7))
  }

  claim succeeds
    == ((old db).houses.row(call.id)?.owner == user.id
      and amount.units <= before.cents_free()
      and before.payouts.count(payout => payout.requested_on == date) < 10
      and (is_another or not may_be_a_repeat))
  claim if succeeds {
    after = db.saved_book(call.id)
    after == Book { ..before, payouts: after.payouts }
      and after.payouts == before.payouts + [Payout { amount, requested_on: date }]
  }

  payouts.request(user, edit db, call.zone, call.now, call.id, amount, is_another: is_another)
}

// An owner who asks once more, not knowing that the first request arrived, isn't paid twice.
pub fn request_unawares(user: User, edit db: State, call: Call, amount: Amount) {
  claim every earlier in (old db).saved_book(call.id).payouts {
    earlier.amount != amount or match earlier.status {
      :requested => fails
      :sent(date) => fails or call.date().day_number() >= date.day_number() + 7
      :canceled(_) => true
    }
  }

  payouts.request(user, edit db, call.zone, call.now, call.id, amount)
}

pub fn cancel_payout(user: User, edit db: State, edit tx: Tx, call: Call, number: Int) {
  claim succeeds
    == (((old db).houses.row(call.id)?.owner == user.id or user.role >= Role.manager.rank())
      and (old db).saved_book(call.id).payouts.get(number)?.status == :requested)
  claim if succeeds {
    settles_just(
      (old db).saved_book(call.id),
      db.saved_book(call.id),
      number,
      :canceled(call.date()),
    )
  }

  payouts.cancel(user, edit db, edit tx, call.zone, call.now, call.id, number)
}

pub fn send_payout(staff: Staff, edit db: State, edit tx: Tx, call: Call, number: Int, note: Note) {
  spec before = (old db).saved_book(call.id)
  claim if staff.role >= Role.manager.rank() {
    succeeds
      == (before.payouts.get(number) is some(payout)
        and payout.status is :requested
        and payout.amount.units <= before.cents_spare())
  }

  claim if succeeds {
    settles_just((old db).saved_book(call.id), db.saved_book(call.id), number, :sent(call.date()))
  }

  claim if succeeds {
    db.saved_book(call.id).payouts[number].transfer_due_since == call.now
  }

  payouts.send(staff, edit db, edit tx, call.zone, call.now, call.id, number, note)
}

pub fn make_transfer(staff: Staff, edit db: State, id: Text, number: Int) {
  spec before = (old db).saved_book(id)
  claim if staff.role >= Role.manager.rank() {
    succeeds == (before.payouts.get(number)?.status is some(:sent(_)))
  }

  claim if succeeds {
    (after, made) =
      (db.saved_book(id), Payout { ..before.payouts[number], transfer_due_since: none })
    after == Book { ..before, payouts: after.payouts }
      and after.payouts[..] == before.payouts.with_item_at(number, made)
  }

  payouts.mark_transferred(staff, edit db, id, number)
}

// No owner is left unpaid because a manager's first screen wasn't told of their transfer.
pub fn show_transfers(user: User, db: State, call: Call) -> List<Overview> {
  claim if succeeds and user.role >= Role.manager.rank() and db.houses.row(call.id) is not none {
    any it in result {
      it.house.id == call.id and it.to_transfer == payouts.transfers_to_make(db.saved_book(call.id))
    }
  }

  overview.list(user, db, call.zone, call.now)
}

// ## Receipts

// What a manager sends with a receipt.
pub data Entry { seen: Seen<Int>, payment: Payment, confirmed: Warning? }

pub fn collect_rent(staff: Staff, edit db: State, call: Call, month: YearMonth, entry: Entry) {
  spec before = (old db).saved_book(call.id)
  spec is_over = (old db).saved_house(call.id) is some(house)
    and before.cents_of_rent_for(month) + entry.payment.amount.units > house.monthly_rent.units
  claim if succeeds {
    fee = db.saved_book(call.id).receipts[before.receipts.size].fee
    adds_just(before, db.saved_book(call.id), :rent(month), entry.payment, fee, is_over)
      and (old db).saved_house(call.id) is some(house)
      and is_fee_on(fee.units, entry.payment.amount.units, house.fee_rate)
  }

  // A forecast comes true, if its rent is recorded in one receipt before the rate changes.
  claim if succeeds and (old db).saved_house(call.id) is some(house) {
    db.saved_book(call.id).totals()
      == before.totals().with_rent(entry.payment.amount, house.fee_rate)
  }

  claim if is_over and entry.confirmed is none { fails }

  // Nobody unknowingly gives an owner more than a month's rent to draw for one month.
  claim if succeeds and entry.confirmed is none {
    db.saved_house(call.id) is some(house)
      and house.book.cents_of_rent_for(month) <= house.monthly_rent.units
  }

  Entry { seen, payment, confirmed } = entry
  receipts.record_rent(
    staff,
    edit db,
    call.zone,
    call.now,
    call.id,
    seen,
    month,
    payment,
    confirmed: confirmed,
  )
}

pub fn top_up(staff: Staff, edit db: State, call: Call, entry: Entry) {
  spec before = (old db).saved_book(call.id)
  spec is_over = entry.payment.amount.units > -before.cents_spare()
  claim if succeeds {
    adds_just(before, db.saved_book(call.id), :top_up, entry.payment, 0, is_over)
  }

  claim if is_over and entry.confirmed is none { fails }

  // Unless a manager agrees, an owner can't pay money in and draw it straight out again.
  claim if succeeds and entry.confirmed is none { db.saved_book(call.id).cents_spare() <= 0 }

  Entry { seen, payment, confirmed } = entry
  receipts.record_top_up(
    staff,
    edit db,
    call.zone,
    call.now,
    call.id,
    seen,
    payment,
    confirmed: confirmed,
  )
}

pub fn void_receipt(staff: Staff, edit db: State, id: Text, number: Int) {
  spec before = (old db).saved_book(id)

  // Rent that has bounced can always be taken off the books, even if it's been paid out.
  claim if staff.role >= Role.manager.rank() { succeeds == (0 <= number < before.receipts.size) }
  claim if succeeds {
    after = db.saved_book(id)
    after == Book { ..before, receipts: after.receipts }
      and differ_only_at(before.receipts, after.receipts, number)
      and after.receipts[number].is_void
  }

  // The office keeps no fee on rent that didn't come, and loses no other.
  claim if succeeds and not before.receipts[number].is_void {
    db.saved_book(id).cents_in_fees() == before.cents_in_fees() - before.receipts[number].fee.units
  }

  receipts.void(staff, edit db, id, number)
}

// The office is shown the fees of every house that had rent in that month, and no others.
pub fn show_fees(staff: Staff, db: State, call: Call, month: YearMonth) -> FeeList {
  claim if succeeds {
    every it in result.houses {
      it.rent.units == db.saved_book(it.id).cents_of_rent_in(month)
        and it.fees.units == db.saved_book(it.id).cents_of_fees_in(month)
        and it.rent > 0
    }
  }

  claim if succeeds and staff.role >= Role.manager.rank() {
    if db.saved_book(call.id).cents_of_rent_in(month) > 0 {
      any it in result.houses { it.id == call.id }
    }
  }

  // No house is listed twice, which would have the office pay itself twice.
  claim if succeeds { result.houses.strictly_sorted((a, b) => a.id < b.id) }

  fee_list.for_month(staff, db, call.zone, call.now, month)
}

// ## Running costs

pub fn record_cost(staff: Staff, edit db: State, edit tx: Tx, call: Call, cost: NewCost) {
  spec before = (old db).saved_book(call.id)
  spec is_a_repeat = any earlier in before.costs {
    not earlier.is_void
      and (earlier.kind, earlier.amount, earlier.date) == (cost.kind, cost.amount, cost.date)
      and unicode.name_key(earlier.payee) == unicode.name_key(cost.payee)
      and unicode.name_key(earlier.note) == unicode.name_key(cost.note)
  }

  // The house's money has no say in this.
  claim if staff.role >= Role.manager.rank() {
    succeeds
      == ((old db).houses.row(call.id) is not none
        and cost.date <= call.date()
        and cost.date.year >= call.date().year - 10
        and not is_a_repeat)
  }

  claim if succeeds {
    (NewCost { kind, payee, amount, date, note }, after) = (cost, db.saved_book(call.id))
    after == Book { ..before, costs: after.costs }
      and after.costs == before.costs + [Cost { kind, payee, amount, date, note }]
  }

  // The owner is charged just once, and can't draw what the office has spent.
  claim if succeeds {
    db.saved_book(call.id).cents_free() == before.cents_free() - cost.amount.units
  }

  costs.record(staff, edit db, edit tx, call.zone, call.now, call.id, cost)
}

pub fn void_cost(staff: Staff, edit db: State, id: Text, number: Int) {
  spec before = (old db).saved_book(id)
  claim if staff.role >= Role.manager.rank() { succeeds == (0 <= number < before.costs.size) }
  claim if succeeds {
    after = db.saved_book(id)
    after == Book { ..before, costs: after.costs }
      and after.costs[..]
        == before.costs.with_item_at(number, Cost { ..before.costs[number], is_void: true })
  }

  costs.void(staff, edit db, id, number)
}

// ## Repairs

pub fn propose_repair(staff: Staff, edit db: State, edit tx: Tx, call: Call, proposal: Proposal) {
  spec before = (old db).saved_book(call.id)
  claim if succeeds {
    after = db.saved_book(call.id)
    after.totals() == before.totals()
      and after.repairs.size == before.repairs.size + 1
      and after.repairs.last()?.proposal == proposal
  }

  repairs.propose(staff, edit db, edit tx, call.zone, call.now, call.id, proposal)
}

// All the figures that the owner saw are the real ones.
pub fn approve_repair(user: User, edit db: State, call: Call, seen: Seen<Preview>) {
  spec before = (old db).saved_book(call.id)
  claim if succeeds {
    moves_just(before, db.saved_book(call.id), seen.value.number, :approved)
  }

  claim if succeeds { seen.value.current == before.totals() }
  claim if succeeds {
    seen.value.sent_this_month.units == before.cents_sent_in(call.date().year, call.date().month)
  }

  claim if succeeds and db.saved_book(call.id).totals() returns totals {
    seen.value.if_approved == totals
  }

  repairs.approve(user, edit db, call.zone, call.now, call.id, seen)
}

pub fn decline_repair(user: User, edit db: State, call: Call, number: Int, note: Note) {
  spec before = (old db).saved_book(call.id)
  claim if succeeds {
    moves_just(before, db.saved_book(call.id), number, :declined)
  }

  repairs.decline(user, edit db, call.zone, call.now, call.id, number, note)
}

// What a manager sends with a step that they take.
pub data Decision { number: Int, seen: Seen<Int>, note: Note }

pub fn withdraw_repair(staff: Staff, edit db: State, edit tx: Tx, call: Call, decision: Decision) {
  spec before = (old db).saved_book(call.id)
  claim if succeeds {
    moves_just(before, db.saved_book(call.id), decision.number, :withdrawn)
  }

  // Money that a contractor has is never put back in the owner's hand.
  claim db.saved_book(call.id).cents_in_hand() == before.cents_in_hand()

  Decision { number, seen, note } = decision
  repairs.withdraw(staff, edit db, edit tx, call.zone, call.now, call.id, number, seen, note)
}

pub fn record_deposit(
  staff: Staff,
  edit db: State,
  edit tx: Tx,
  call: Call,
  decision: Decision,
  deposit: Deposit,
) {
  spec before = (old db).saved_book(call.id)

  // The house's money has no say in this.
  claim if staff.role >= Role.manager.rank() {
    succeeds
      == (before.repairs.get(decision.number) is some(repair)
        and repair.stage is :approved
        and repair.deposit is none
        and decision.seen.value == repair.history.size
        and deposit.amount <= repair.proposal.quote
        and deposit.date <= call.date()
        and deposit.date.year >= call.date().year - 10)
  }

  claim if succeeds {
    sets_just_deposit(before, db.saved_book(call.id), decision.number, deposit)
  }

  // The money in hand follows the bank's, and the owner isn't offered the rest of the quote.
  claim if succeeds {
    db.saved_book(call.id).cents_in_hand() == before.cents_in_hand() - deposit.amount.units
      and db.saved_book(call.id).cents_free() == before.cents_free()
  }

  Decision { number, seen, note } = decision
  repairs.record_deposit(
    staff,
    edit db,
    edit tx,
    call.zone,
    call.now,
    call.id,
    number,
    seen,
    deposit,
    note,
  )
}

pub fn take_back_deposit(
  staff: Staff,
  edit db: State,
  edit tx: Tx,
  call: Call,
  decision: Decision,
) {
  spec before = (old db).saved_book(call.id)
  claim if staff.role >= Role.manager.rank() {
    succeeds
      == (before.repairs.get(decision.number) is some(repair)
        and repair.stage is :approved
        and repair.deposit is not none
        and decision.seen.value == repair.history.size)
  }

  claim if succeeds {
    sets_just_deposit(before, db.saved_book(call.id), decision.number, none)
  }

  // What comes back is held for the repair, and isn't offered to the owner.
  claim if succeeds and before.repairs[decision.number].deposit is some(deposit) {
    db.saved_book(call.id).cents_in_hand() == before.cents_in_hand() + deposit.amount.units
      and db.saved_book(call.id).cents_free() == before.cents_free()
  }

  Decision { number, seen, note } = decision
  repairs.take_back_deposit(
    staff,
    edit db,
    edit tx,
    call.zone,
    call.now,
    call.id,
    number,
    seen,
    note,
  )
}

pub fn bill_repair(
  staff: Staff,
  edit db: State,
  edit tx: Tx,
  call: Call,
  decision: Decision,
  bill: Bill,
  confirmed: Warning?,
) {
  spec before = (old db).saved_book(call.id)
  claim if succeeds {
    moves_just(before, db.saved_book(call.id), decision.number, :billed(bill))
  }

  // With no confirmation, any bill is taken but one that's under the quote after a deposit.
  claim if staff.role >= Role.manager.rank() and confirmed is none {
    succeeds
      == (before.repairs.get(decision.number) is some(repair)
        and repair.stage is (:approved | :billed(_))
        and decision.seen.value == repair.history.size
        and (repair.deposit is none or bill.amount >= repair.proposal.quote)
        and bill.date <= call.date()
        and bill.date.year >= call.date().year - 10)
  }

  // Unless a manager agrees, billing a repair never offers its owner the deposit that was spent.
  claim if confirmed is none
      and before.repairs.get(decision.number) is some(repair)
      and repair.stage is :approved
      and repair.deposit is not none {
    db.saved_book(call.id).cents_free() <= before.cents_free()
  }

  Decision { number, seen, note } = decision
  repairs.enter_bill(
    staff,
    edit db,
    edit tx,
    call.zone,
    call.now,
    call.id,
    number,
    seen,
    bill,
    note,
    confirmed: confirmed,
  )
}

pub fn take_back_bill(staff: Staff, edit db: State, edit tx: Tx, call: Call, decision: Decision) {
  spec before = (old db).saved_book(call.id)

  // Any bill can be taken back, whatever that leaves, and nothing else can.
  claim if staff.role >= Role.manager.rank() {
    succeeds
      == (before.repairs.get(decision.number) is some(repair)
        and repair.stage is :billed(_)
        and decision.seen.value == repair.history.size)
  }

  claim if succeeds {
    moves_just(before, db.saved_book(call.id), decision.number, :approved)
  }

  // A manager can't use it to hold an owner's money for work that isn't agreed.
  claim every i in 0..before.repairs.size {
    if before.repairs[i].stage is :proposed | :declined | :withdrawn {
      db.saved_book(call.id).repairs.get(i) == before.repairs[i]
    }
  }

  Decision { number, seen, note } = decision
  repairs.take_back_bill(staff, edit db, edit tx, call.zone, call.now, call.id, number, seen, note)
}

// ## How a book changes

spec fn adds_just(
  before: Book,
  after: Book,
  source: Source,
  payment: Payment,
  fee: AmountOrZero,
  is_confirmed: Bool,
) -> Bool {
  Payment { amount, date, note } = payment
  after == Book { ..before, receipts: after.receipts }
    and after.receipts
      == before.receipts + [Receipt { source, amount, date, note, is_confirmed, fee }]
}

spec fn settles_just(before: Book, after: Book, number: Int, status: PayoutStatus) -> Bool {
  after == Book { ..before, payouts: after.payouts }
    and differ_only_at(before.payouts, after.payouts, number)
    and before.payouts[number].status is :requested
    and after.payouts[number].status == status
}

spec fn differ_only_at<T: Equal>(before: [T], after: [T], number: Int) -> Bool {
  0 <= number < before.size
    and after.size == before.size
    and every i in 0..before.size { i == number or after[i] == before[i] }
}
