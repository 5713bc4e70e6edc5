// What each step of a repair does to a book. repairs.stet says who may take it.
import calls
import time { Date }
import unicode
import ../share/money { dollars }
import ../share/refusals
import ../share/totals { Totals }
import ./book { Bill, Book, Deposit, Move, Note, Proposal, Repair, Stage, Step }
import ./book_rules
import ./warnings { Warning, check_is_confirmed }

// Who takes a step and when, and what they have to say about it.
pub data Signature { by: Text, date: Date, note: Note = "" }

pub fn find(ledger: Book, number: Int) -> read Repair {
  ledger.repairs.get(number) else fail calls.not_found("We can't find that repair.")
}

// What an owner is shown before they approve a repair.
pub fn totals_if_approved(totals: Totals, proposal: Proposal) -> Totals {
  Totals { ..totals, quotes: totals.quotes + proposal.quote }
}

// A repair that was entered twice, as after a lost reply, could be approved and held twice.
pub fn propose(edit ledger: Book, proposal: Proposal, signature: Signature) {
  claim fails == (old ledger).repairs.any(earlier => is_repeat(proposal, earlier))
  claim ledger.totals() == (old ledger).totals()
  claim if succeeds {
    ledger.repairs.size == (old ledger).repairs.size + 1
      and ledger.repairs.last()?.proposal == proposal
  }

  // An owner is never asked about a quote that they're already being asked about, or have approved.
  claim every earlier in (old ledger).repairs {
    if earlier.proposal == proposal and earlier.stage is (:proposed | :approved) { fails }
  }

  if ledger.repairs.any(earlier => is_repeat(proposal, earlier)) {
    fail calls.invalid(already_proposed)
  }

  ledger.repairs.push(Repair { proposal, stage: :proposed, history: [step(:proposed, signature)] })
}

// A job that's over may be needed again, at the same price.
fn is_repeat(proposal: Proposal, earlier: Repair) -> Bool {
  earlier.stage is (:proposed | :approved)
    and earlier.proposal.quote == proposal.quote
    and unicode.name_key(earlier.proposal.title) == unicode.name_key(proposal.title)
    and unicode.name_key(earlier.proposal.contractor) == unicode.name_key(proposal.contractor)
}

const already_proposed =
  "This repair has already been proposed. If it's another job, say so in what needs doing."

pub fn approve(edit ledger: Book, number: Int, signature: Signature) {
  spec was = (old ledger).totals()
  claim succeeds == ((old ledger).repairs.get(number)?.stage == :proposed)
  claim if succeeds { moves_just(old ledger, ledger, number, :approved) }
  claim if succeeds {
    ledger.totals() == totals_if_approved(was, ledger.repairs[number].proposal)
  }

  // Every cent of the quote shows, as less to pay out or as more of a shortfall.
  claim if succeeds {
    was.sendable() - ledger.totals().sendable() + ledger.totals().shortfall() - was.shortfall()
      == ledger.repairs[number].proposal.quote
  }

  stage = find(ledger, number).stage
  if stage is not :proposed { fail calls.invalid(why_not(stage)) }
  advance(edit ledger.repairs[number], :approved, signature)
}

pub fn decline(edit ledger: Book, number: Int, signature: Signature) {
  claim succeeds == ((old ledger).repairs.get(number)?.stage == :proposed)
  claim if succeeds { moves_just(old ledger, ledger, number, :declined) }
  claim ledger.totals() == (old ledger).totals()

  stage = find(ledger, number).stage
  if stage is not :proposed { fail calls.invalid(why_not(stage)) }
  advance(edit ledger.repairs[number], :declined, signature)
}

pub fn withdraw(edit ledger: Book, number: Int, signature: Signature) {
  spec was = (old ledger).totals()
  spec old_stage = (old ledger).repairs.get(number)?.stage
  spec has_deposit = (old ledger).repairs.get(number)?.deposit is not none
  claim succeeds == (old_stage is some(:proposed | :approved) and not has_deposit)
  claim if succeeds { moves_just(old ledger, ledger, number, :withdrawn) }

  // It frees the quote if that was held, and no other total moves.
  claim ledger.totals() == Totals { ..was, quotes: ledger.totals().quotes }
  claim was.quotes - ledger.totals().quotes
    == if old_stage == :approved and not has_deposit {
      ledger.repairs[number].proposal.quote
    } else {
      0
    }

  stage = find(ledger, number).stage
  if stage is not (:proposed | :approved) { fail calls.invalid(why_not(stage)) }

  // A withdrawn repair counts as nothing, so the owner would be offered what the contractor has.
  if ledger.repairs[number].deposit is not none {
    fail calls.invalid(refusals.settle_deposit_first)
  }

  advance(edit ledger.repairs[number], :withdrawn, signature)
}

// The deposit moves from what's held to what's paid, so the owner can draw just what they could.
pub fn record_deposit(edit ledger: Book, number: Int, deposit: Deposit, signature: Signature) {
  spec was = (old ledger).totals()
  claim succeeds
    == ((old ledger).repairs.get(number) is some(repair)
      and repair.stage is :approved
      and repair.deposit is none
      and deposit.amount <= repair.proposal.quote)
  claim if succeeds { sets_just_deposit(old ledger, ledger, number, deposit) }
  claim ledger.cents_for_repairs() == (old ledger).cents_for_repairs()
  claim if succeeds {
    ledger.totals().bills == was.bills + deposit.amount
      and ledger.totals().quotes == was.quotes - deposit.amount
  }

  claim was == Totals { ..ledger.totals(), bills: was.bills, quotes: was.quotes }

  repair = find(ledger, number)
  if repair.stage is not :approved { fail calls.invalid(why_not(repair.stage)) }
  if repair.deposit is some(earlier) {
    fail calls.invalid(
      "A deposit of {dollars(earlier.amount)} has already been recorded for this repair."
    )
  }

  if deposit.amount > repair.proposal.quote {
    fail calls.invalid(
      "That's more than the quote of {dollars(repair.proposal.quote)} that the owner approved.",
      field: "amount",
    )
  }

  advance(edit ledger.repairs[number], :paid_deposit(deposit), signature)
}

pub fn take_back_deposit(edit ledger: Book, number: Int, signature: Signature) {
  spec was = (old ledger).totals()
  spec earlier = (old ledger).repairs.get(number)?.deposit
  claim succeeds == ((old ledger).repairs.get(number)?.stage == :approved and earlier is not none)
  claim if succeeds { sets_just_deposit(old ledger, ledger, number, none) }
  claim ledger.cents_for_repairs() == (old ledger).cents_for_repairs()
  claim book_rules.steps_are_signed(old ledger, ledger, signature.by)
  claim not book_rules.needs_the_owner(old ledger, ledger)
  claim if succeeds and earlier is some(deposit) {
    ledger.cents_in_hand() == (old ledger).cents_in_hand() + deposit.amount.units
  }

  claim if succeeds and earlier is some(deposit) {
    ledger.totals().bills == was.bills - deposit.amount
      and ledger.totals().quotes == was.quotes + deposit.amount
  }

  claim was == Totals { ..ledger.totals(), bills: was.bills, quotes: was.quotes }

  repair = find(ledger, number)
  deposit = repair.deposit else fail calls.invalid("This repair has no deposit to take back.")
  if repair.stage is not :approved { fail calls.invalid(why_not(repair.stage)) }
  advance(edit ledger.repairs[number], :took_back_deposit(deposit), signature)
}

// The bill takes the place of the quote and any deposit, or of an earlier bill that was wrong.
pub fn enter_bill(
  edit ledger: Book,
  number: Int,
  bill: Bill,
  signature: Signature,
  confirmed: Warning?,
) {
  spec was = (old ledger).totals()
  spec deposited = (old ledger).repairs.get(number)?.deposit?.amount else 0
  claim if succeeds and (old ledger).repairs[number].stage is :approved {
    ledger.totals().quotes == was.quotes - (ledger.repairs[number].proposal.quote - deposited)
      and ledger.totals().bills == was.bills + bill.amount - deposited
  }

  // A correction isn't added to the earlier bill, and doesn't free the quote a second time.
  claim if succeeds and (old ledger).repairs[number].stage is :billed(earlier) {
    ledger.totals().bills == was.bills - earlier.amount + bill.amount
      and ledger.totals().quotes == was.quotes
  }

  claim succeeds
    == ((old ledger).repairs.get(number)?.stage is some(:approved | :billed(_))
      and bill.amount >= deposited
      and (warning_for((old ledger).repairs[number], bill) is none
        or confirmed == warning_for((old ledger).repairs[number], bill)))
  claim if succeeds { moves_just(old ledger, ledger, number, :billed(bill)) }
  claim was == Totals { ..ledger.totals(), bills: was.bills, quotes: was.quotes }

  stage = find(ledger, number).stage
  if stage is not (:approved | :billed(_)) { fail calls.invalid(why_not(stage)) }

  // A smaller bill would put some of the deposit back in hand, whether or not it was refunded.
  if ledger.repairs[number].deposit is some(deposit) and bill.amount < deposit.amount {
    what = if stage is :billed(_) { "back the bill and then the deposit" } else { "it back" }
    fail calls.invalid(
      "That's less than the deposit of {dollars(deposit.amount)}. Enter the bill for the whole job. If some of the deposit was refunded, first take {what}, and record the part that was kept.",
      field: "amount",
    )
  }

  warning = warning_for(ledger.repairs[number], bill)
  check_is_confirmed(warning, confirmed, refusals.under_the_quote)
  advance(edit ledger.repairs[number], :billed(bill), signature, is_confirmed: warning is not none)
}

// A contractor's last invoice often shows just the balance. If that were taken for the whole job,
// the owner would be offered the deposit, which has been spent.
fn warning_for(repair: Repair, bill: Bill) -> Warning? {
  claim (result is none) == (repair.deposit is none or bill.amount >= repair.proposal.quote)

  deposit = (try repair.deposit).amount
  if bill.amount >= repair.proposal.quote { return none }
  (entered, left, whole) = (bill.amount, bill.amount - deposit, bill.amount + deposit)
  "The whole job would cost {dollars(entered)}, which leaves {dollars(left)} to pay after the deposit of {dollars(deposit)}. If {dollars(entered)} is only the balance, go back and enter {dollars(whole)}."
}

// Any deposit stays paid. The rest of the quote is held again, even if the house can't afford it.
pub fn take_back_bill(edit ledger: Book, number: Int, signature: Signature) {
  spec was = (old ledger).totals()
  claim succeeds == ((old ledger).repairs.get(number)?.stage is some(:billed(_)))
  claim if succeeds { moves_just(old ledger, ledger, number, :approved) }
  claim if (old ledger).repairs.get(number) is some(repair) and repair.stage is :billed(earlier) {
    deposited = repair.deposit?.amount else 0
    ledger.totals().bills == was.bills - earlier.amount + deposited
      and ledger.totals().quotes == was.quotes + repair.proposal.quote - deposited
  }

  claim was == Totals { ..ledger.totals(), bills: was.bills, quotes: was.quotes }

  :billed(bill) =
    find(ledger, number).stage else fail calls.invalid("This repair has no bill to take back.")
  advance(edit ledger.repairs[number], :took_back(bill), signature)
}

// Whether that repair is now at `stage`, and its deposit and the rest of the book are as they were.
pub spec fn moves_just(before: Book, after: Book, number: Int, stage: Stage) -> Bool {
  changes_just(before, after, number)
    and after.repairs.get(number)?.stage == stage
    and after.repairs.get(number)?.deposit == before.repairs.get(number)?.deposit
}

// Whether that repair is approved and has `deposit`, and the rest of the book is as it was.
pub spec fn sets_just_deposit(before: Book, after: Book, number: Int, deposit: Deposit?) -> Bool {
  changes_just(before, after, number)
    and after.repairs.get(number)?.stage == :approved
    and after.repairs.get(number)?.deposit == deposit
}

spec fn changes_just(before: Book, after: Book, number: Int) -> Bool {
  identical(after, Book { ..before, repairs: after.repairs })
    and after.repairs.size == before.repairs.size
    and every i in 0..before.repairs.size {
      i == number or identical(after.repairs[i], before.repairs[i])
    }
}

fn advance(edit repair: Repair, move: Move, signature: Signature, is_confirmed: Bool = false) {
  repair.stage = match move {
    :proposed => :proposed
    :approved | :took_back(_) | :paid_deposit(_) | :took_back_deposit(_) => :approved
    :declined => :declined
    :withdrawn => :withdrawn
    :billed(bill) => :billed(bill)
  }

  if move is :paid_deposit(deposit) { repair.deposit = deposit }
  if move is :took_back_deposit(_) { repair.deposit = none }
  repair.history.push(Step { ..step(move, signature), is_confirmed })
}

fn step(move: Move, signature: Signature) -> Step {
  Step { move, date: signature.date, by: signature.by, note: signature.note }
}

// Why a step can't be taken from this stage.
fn why_not(stage: Stage) -> Str {
  match stage {
    :proposed => "The owner hasn't approved this repair yet."
    :approved => "This repair has already been approved."
    :declined => "This repair has been declined."
    :withdrawn => "This repair has been withdrawn."
    :billed(_) => "This repair has already been billed."
  }
}
