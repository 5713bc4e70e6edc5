// How a house's book may change. `State.rules` asks these of every change, so each compares the
// book before and after, and doesn't know which mutation was called.
import ../share/fee { FeeRate, fee_on, is_fee_on }
import ../share/money { Usd }
import ./book { Book, Cost, Move, Payout, Receipt, Repair, Stage }

// A payout has to be covered when it's requested, and again when it's sent.
pub fn payouts_are_covered(before: Book, after: Book) -> Bool {
  // This adds up the entries by itself, so a mistake in `totals` can't loosen the rule.
  claim result
    == ((if after.payouts.size > before.payouts.size { after.cents_free() >= 0 })
      and (if after.cents_sent() > before.cents_sent() { after.cents_spare() >= 0 }))

  totals = after.totals()
  net = totals.rent + totals.top_ups - totals.fees - totals.costs
  left = net - totals.bills - totals.sent - totals.reserve - totals.quotes
  is_requesting = after.payouts.size > before.payouts.size
  is_sending = totals.sent > before.totals().sent
  (not is_requesting or totals.requested <= left) and (not is_sending or left >= 0)
}

// A transfer becomes due when its payout is marked as sent, and at no other time.
pub fn transfers_are_tracked(before: Book, after: Book) -> Bool {
  claim result
    == every i in 0..after.payouts.size { is_tracked(before.payouts.get(i), after.payouts[i]) }

  for i, payout in after.payouts {
    if not is_tracked(before.payouts.get(i), payout) { return false }
  }

  true
}

fn is_tracked(before: read Payout?, after: Payout) -> Bool {
  becomes_sent = before?.status is not some(:sent(_)) and after.status is :sent(_)
  is_due = after.transfer_due_since is not none
  if becomes_sent { is_due } else { not is_due or before?.transfer_due_since is not none }
}

// Each new receipt has to be within what was due, or else confirmed.
pub fn receipts_are_due(before: Book, after: Book, monthly_rent: Usd) -> Bool {
  claim result == every i in before.receipts.size..after.receipts.size {
    after.receipts[i].is_confirmed or match after.receipts[i].source {
      :rent(month) => after.cents_of_rent_for(month) <= monthly_rent.units
      :top_up => after.cents_topped_up() - before.cents_topped_up() <= max(0, -before.cents_spare())
    }
  }

  was = before.totals()
  top_ups_fit = after.totals().top_ups - was.top_ups <= was.shortfall()
  for i in before.receipts.size..after.receipts.size {
    is_due = match after.receipts[i].source {
      :rent(month) => after.rent_for(month) <= monthly_rent
      :top_up => top_ups_fit
    }

    if not (is_due or after.receipts[i].is_confirmed) { return false }
  }

  true
}

// New rent bears its fee at `rate`, and a top-up bears none. `keeps_its_entries` then fixes that.
pub fn fees_are_at_rate(before: Book, after: Book, rate: FeeRate) -> Bool {
  claim result == every i in before.receipts.size..after.receipts.size {
    receipt = after.receipts[i]
    match receipt.source {
      :rent(_) => is_fee_on(receipt.fee.units, receipt.amount.units, rate)
      :top_up => receipt.fee == 0
    }
  }

  for i in before.receipts.size..after.receipts.size {
    receipt = after.receipts[i]
    due: Usd = if receipt.source is :top_up { 0 } else { fee_on(receipt.amount, rate) }
    if receipt.fee != due { return false }
  }

  true
}

pub fn repairs_go_in_order(before: Book, after: Book) -> Bool {
  claim result == every i in 0..after.repairs.size {
    may_follow(before.repairs.get(i)?.stage, after.repairs[i].stage)
  }

  for i, repair in after.repairs {
    if not may_follow(before.repairs.get(i)?.stage, repair.stage) { return false }
  }

  true
}

// A bill may be corrected by another, or be taken back, which leaves the repair approved.
fn may_follow(old_stage: Stage?, new_stage: Stage) -> Bool {
  match old_stage {
    none => new_stage is :proposed
    some(:proposed) => new_stage is not :billed(_)
    some(:approved) => new_stage is :approved | :withdrawn | :billed(_)
    some(:billed(_)) => new_stage is :billed(_) | :approved
    some(:declined) => new_stage is :declined
    some(:withdrawn) => new_stage is :withdrawn
  }
}

// A deposit is only recorded or taken back while its repair stays approved, and is never replaced.
pub fn deposits_go_in_order(before: Book, after: Book) -> Bool {
  claim result == every i in 0..after.repairs.size {
    deposit_may_follow(before.repairs.get(i), after.repairs[i])
  }

  for i, repair in after.repairs {
    if not deposit_may_follow(before.repairs.get(i), repair) { return false }
  }

  true
}

fn deposit_may_follow(before: read Repair?, after: Repair) -> Bool {
  if before?.deposit == after.deposit { return true }
  before?.stage == :approved
    and after.stage is :approved
    and (before?.deposit is none or after.deposit is none)
}

// After a deposit, a bill under the quote may be just the balance, so it has to be confirmed.
pub fn low_bills_are_confirmed(before: Book, after: Book) -> Bool {
  claim result == every i in 0..after.repairs.size {
    is_confirmed_if_low(before.repairs.get(i), after.repairs[i])
  }

  for i, repair in after.repairs {
    if not is_confirmed_if_low(before.repairs.get(i), repair) { return false }
  }

  true
}

fn is_confirmed_if_low(before: read Repair?, after: Repair) -> Bool {
  :billed(bill) = after.stage else return true
  is_new = has_moved(before, after) or before?.history.size != after.history.size
  is_low = after.deposit is not none and bill.amount < after.proposal.quote
  not (is_new and is_low) or after.history.last()?.is_confirmed == true
}

// Each move of a repair adds one step to its history, which has that move and the name `by`.
pub fn steps_are_signed(before: Book, after: Book, by: Str) -> Bool {
  claim result
    == every i in 0..after.repairs.size { is_signed(before.repairs.get(i), after.repairs[i], by) }

  for i, repair in after.repairs {
    if not is_signed(before.repairs.get(i), repair, by) { return false }
  }

  true
}

fn is_signed(before: read Repair?, after: Repair, by: Str) -> Bool {
  steps_before = before?.history.size else 0
  if after.history.size == steps_before { return not has_moved(before, after) }
  step = after.history.last() else return false

  // A bill may be entered again unchanged, with a new note.
  (has_moved(before, after) or after.stage is :billed(_))
    and after.history.size == steps_before + 1
    and step.move == move_between(before, after)
    and step.by == by
}

fn has_moved(before: read Repair?, after: Repair) -> Bool {
  before?.stage != after.stage or before?.deposit != after.deposit
}

fn move_between(before: read Repair?, after: Repair) -> Move {
  if before?.deposit != after.deposit {
    if after.deposit is some(deposit) { return :paid_deposit(deposit) }
    if before?.deposit is some(deposit) { return :took_back_deposit(deposit) }
  }

  match after.stage {
    :proposed => :proposed
    :approved => if before?.stage is some(:billed(bill)) { :took_back(bill) } else { :approved }
    :declined => :declined
    :withdrawn => :withdrawn
    :billed(bill) => :billed(bill)
  }
}

pub fn keeps_its_entries(before: Book, after: Book) -> Bool {
  all_kept(before.receipts, after.receipts, is_same_receipt)
    and all_kept(before.costs, after.costs, is_same_cost)
    and all_kept(before.repairs, after.repairs, is_same_repair)
    and all_kept(before.payouts, after.payouts, is_same_payout)
}

fn all_kept<T>(before: [T], after: [T], is_same: pure fn(T, T) -> Bool) -> Bool {
  claim result
    == (before.size <= after.size and every i in 0..before.size { is_same(before[i], after[i]) })

  if after.size < before.size { return false }
  for i, entry in before {
    if not is_same(entry, after[i]) { return false }
  }

  true
}

fn is_same_receipt(before: Receipt, after: Receipt) -> Bool {
  after == before or after == Receipt { ..before, is_void: true }
}

fn is_same_cost(before: Cost, after: Cost) -> Bool {
  after == before or after == Cost { ..before, is_void: true }
}

// Its history is the only record of who approved it, and of a bill's earlier amounts.
fn is_same_repair(before: Repair, after: Repair) -> Bool {
  after.proposal == before.proposal
    and before.history.size <= after.history.size
    and after.history[..before.history.size] == before.history
}

fn is_same_payout(before: Payout, after: Payout) -> Bool {
  if before.status is :requested and after.status is not :requested {
    return after.amount == before.amount and after.requested_on == before.requested_on
  }

  after == before or after == Payout { ..before, transfer_due_since: none }
}

// Whether the change requests a payout, or answers a quote.
pub fn needs_the_owner(before: Book, after: Book) -> Bool {
  moves_a_repair(before, after, as_owner: true) or after.payouts.size > before.payouts.size
}

// Whether the change does more than answer quotes, and request or cancel payouts.
pub fn needs_a_manager(before: Book, after: Book) -> Bool {
  moves_a_repair(before, after, as_owner: false)
    or after.reserve != before.reserve
    or after.receipts != before.receipts
    or after.costs != before.costs
    or count_sent(after) != count_sent(before)
    or count_to_transfer(after) != count_to_transfer(before)
}

fn count_sent(ledger: Book) -> Int { ledger.payouts.count(payout => payout.status is :sent(_)) }

fn count_to_transfer(ledger: Book) -> Int {
  ledger.payouts.count(payout => payout.transfer_due_since is not none)
}

fn moves_a_repair(before: Book, after: Book, as_owner: Bool) -> Bool {
  claim result
    == any i in 0..after.repairs.size { is_move(before.repairs.get(i), after.repairs[i], as_owner) }

  for i, repair in after.repairs {
    if is_move(before.repairs.get(i), repair, as_owner) { return true }
  }

  false
}

// Approving and declining are the owner's moves, and the rest are a manager's.
fn is_move(before: read Repair?, after: Repair, as_owner: Bool) -> Bool {
  (has_moved(before, after) or before?.history.size != after.history.size)
    and (move_between(before, after) is :approved | :declined) == as_owner
}
