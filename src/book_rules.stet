// How a house's book may change. `State.rules` asks these of every change, so each compares the
// book before and after, and doesn't know which mutation was called.
import ./book { Book, Payout, Receipt, Repair, Stage }

// A payout has to be covered when it's requested, and again when it's sent.
pub fn payouts_are_covered(before: Book, after: Book) -> Bool {
  totals = after.totals()
  left = totals.rent + totals.top_ups - totals.bills - totals.sent - totals.reserve - totals.quotes
  is_requesting = after.payouts.size > before.payouts.size
  is_sending = totals.sent > before.totals().sent
  (not is_requesting or totals.requested <= left) and (not is_sending or left >= 0)
}

pub fn repairs_go_in_order(before: Book, after: Book) -> Bool {
  for id, repair in after.repairs {
    if not may_follow(before.repairs.get(id)?.stage, repair.stage) { return false }
  }

  true
}

// A bill may follow a bill, which corrects it.
fn may_follow(old_stage: Stage?, new_stage: Stage) -> Bool {
  match old_stage {
    none => new_stage is :proposed
    some(:proposed) => new_stage is not :billed(_)
    some(:approved) => new_stage is :approved | :withdrawn | :billed(_)
    some(:billed(_)) => new_stage is :billed(_)
    some(:declined) => new_stage is :declined
    some(:withdrawn) => new_stage is :withdrawn
  }
}

pub fn keeps_its_entries(before: Book, after: Book) -> Bool {
  all_kept(before.receipts, after.receipts, is_same_receipt)
    and all_kept(before.repairs, after.repairs, is_same_repair)
    and all_kept(before.payouts, after.payouts, is_same_payout)
}

fn all_kept<T>(before: [T], after: [T], is_same: fn(T, T) -> Bool) -> Bool {
  if after.size < before.size { return false }
  for id, entry in before {
    if not is_same(entry, after[id]) { return false }
  }

  true
}

fn is_same_receipt(before: Receipt, after: Receipt) -> Bool {
  after == before or after == Receipt { ..before, is_void: true }
}

fn is_same_repair(before: Repair, after: Repair) -> Bool { after.proposal == before.proposal }

fn is_same_payout(before: Payout, after: Payout) -> Bool {
  after == before or (before.status is :requested and after.amount == before.amount)
}

// Whether the change requests a payout, or answers a quote.
pub fn needs_the_owner(before: Book, after: Book) -> Bool {
  for id, repair in after.repairs {
    is_answer = repair.stage is :approved | :declined
    if is_answer and before.repairs.get(id)?.stage != repair.stage { return true }
  }

  after.payouts.size > before.payouts.size
}

// Whether the change does more than answer quotes, and request or cancel payouts.
pub fn needs_a_manager(before: Book, after: Book) -> Bool {
  for id, repair in after.repairs {
    is_answer = repair.stage is :approved | :declined
    if not is_answer and before.repairs.get(id)?.stage != repair.stage { return true }
  }

  after.reserve != before.reserve
    or after.receipts != before.receipts
    or after.totals().sent != before.totals().sent
}
