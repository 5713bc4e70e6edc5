// What each step of a repair does.
import calls { Seen }
import server/backend { Staff, Tx, User }
import ../book { Bill, Deposit, Note, Proposal }
import ../promises { Call }
import ../repair_steps { moves_just, sets_just_deposit }
import ../repairs { Preview }
import ../roles { Role }
import ../state { State }
import ../warnings { Warning }

pub fn propose_repair(staff: Staff, edit db: State, edit tx: Tx, call: Call, proposal: Proposal) {
  spec before = (old db).saved_book(call.id)
  claim if succeeds {
    after = db.saved_book(call.id)
    after.totals() == before.totals()
      and after.repairs.size == before.repairs.size + 1
      and after.repairs.last()?.proposal == proposal
  }

  repairs.propose(staff, edit db, edit tx, call.zone, call.now, call.id, proposal)
}

// All the figures that the owner saw are the real ones.
pub fn approve_repair(user: User, edit db: State, call: Call, seen: Seen<Preview>) {
  spec before = (old db).saved_book(call.id)
  claim if succeeds {
    moves_just(before, db.saved_book(call.id), seen.value.number, :approved)
  }

  claim if succeeds { seen.value.current == before.totals() }
  claim if succeeds {
    seen.value.sent_this_month.units == before.cents_sent_in(call.date().year, call.date().month)
  }

  claim if succeeds and db.saved_book(call.id).totals() returns totals {
    seen.value.if_approved == totals
  }

  repairs.approve(user, edit db, call.zone, call.now, call.id, seen)
}

pub fn decline_repair(user: User, edit db: State, call: Call, number: Int, note: Note) {
  spec before = (old db).saved_book(call.id)
  claim if succeeds {
    moves_just(before, db.saved_book(call.id), number, :declined)
  }

  repairs.decline(user, edit db, call.zone, call.now, call.id, number, note)
}

// What a manager sends with a step that they take.
pub data Decision { number: Int, seen: Seen<Int>, note: Note }

pub fn withdraw_repair(staff: Staff, edit db: State, edit tx: Tx, call: Call, decision: Decision) {
  spec before = (old db).saved_book(call.id)
  claim if succeeds {
    moves_just(before, db.saved_book(call.id), decision.number, :withdrawn)
  }

  // Money that a contractor has is never put back in the owner's hand.
  claim db.saved_book(call.id).cents_in_hand() == before.cents_in_hand()

  Decision { number, seen, note } = decision
  repairs.withdraw(staff, edit db, edit tx, call.zone, call.now, call.id, number, seen, note)
}

pub fn record_deposit(
  staff: Staff,
  edit db: State,
  edit tx: Tx,
  call: Call,
  decision: Decision,
  deposit: Deposit,
) {
  spec before = (old db).saved_book(call.id)

  // The house's money has no say in this.
  claim if staff.role >= Role.manager.rank() {
    succeeds
      == (before.repairs.get(decision.number) is some(repair)
        and repair.stage is :approved
        and repair.deposit is none
        and decision.seen.value == repair.history.size
        and deposit.amount <= repair.proposal.quote
        and deposit.date <= call.date()
        and deposit.date.year >= call.date().year - 10)
  }

  claim if succeeds {
    sets_just_deposit(before, db.saved_book(call.id), decision.number, deposit)
  }

  // The money in hand follows the bank's, and the owner isn't offered the rest of the quote.
  claim if succeeds {
    db.saved_book(call.id).cents_in_hand() == before.cents_in_hand() - deposit.amount.units
      and db.saved_book(call.id).cents_free() == before.cents_free()
  }

  Decision { number, seen, note } = decision
  repairs.record_deposit(
    staff,
    edit db,
    edit tx,
    call.zone,
    call.now,
    call.id,
    number,
    seen,
    deposit,
    note,
  )
}

pub fn take_back_deposit(
  staff: Staff,
  edit db: State,
  edit tx: Tx,
  call: Call,
  decision: Decision,
) {
  spec before = (old db).saved_book(call.id)
  claim if staff.role >= Role.manager.rank() {
    succeeds
      == (before.repairs.get(decision.number) is some(repair)
        and repair.stage is :approved
        and repair.deposit is not none
        and decision.seen.value == repair.history.size)
  }

  claim if succeeds {
    sets_just_deposit(before, db.saved_book(call.id), decision.number, none)
  }

  // What comes back is held for the repair, and isn't offered to the owner.
  claim if succeeds and before.repairs[decision.number].deposit is some(deposit) {
    db.saved_book(call.id).cents_in_hand() == before.cents_in_hand() + deposit.amount.units
      and db.saved_book(call.id).cents_free() == before.cents_free()
  }

  Decision { number, seen, note } = decision
  repairs.take_back_deposit(
    staff,
    edit db,
    edit tx,
    call.zone,
    call.now,
    call.id,
    number,
    seen,
    note,
  )
}

pub fn bill_repair(
  staff: Staff,
  edit db: State,
  edit tx: Tx,
  call: Call,
  decision: Decision,
  bill: Bill,
  confirmed: Warning?,
) {
  spec before = (old db).saved_book(call.id)
  claim if succeeds {
    moves_just(before, db.saved_book(call.id), decision.number, :billed(bill))
  }

  // With no confirmation, any bill is taken but one that's under the quote after a deposit.
  claim if staff.role >= Role.manager.rank() and confirmed is none {
    succeeds
      == (before.repairs.get(decision.number) is some(repair)
        and repair.stage is (:approved | :billed(_))
        and decision.seen.value == repair.history.size
        and (repair.deposit is none or bill.amount >= repair.proposal.quote)
        and bill.date <= call.date()
        and bill.date.year >= call.date().year - 10)
  }

  // Unless a manager agrees, billing a repair never offers its owner the deposit that was spent.
  claim if confirmed is none
      and before.repairs.get(decision.number) is some(repair)
      and repair.stage is :approved
      and repair.deposit is not none {
    db.saved_book(call.id).cents_free() <= before.cents_free()
  }

  Decision { number, seen, note } = decision
  repairs.enter_bill(
    staff,
    edit db,
    edit tx,
    call.zone,
    call.now,
    call.id,
    number,
    seen,
    bill,
    note,
    confirmed: confirmed,
  )
}

pub fn take_back_bill(staff: Staff, edit db: State, edit tx: Tx, call: Call, decision: Decision) {
  spec before = (old db).saved_book(call.id)

  // Any bill can be taken back, whatever that leaves, and nothing else can.
  claim if staff.role >= Role.manager.rank() {
    succeeds
      == (before.repairs.get(decision.number) is some(repair)
        and repair.stage is :billed(_)
        and decision.seen.value == repair.history.size)
  }

  claim if succeeds {
    moves_just(before, db.saved_book(call.id), decision.number, :approved)
  }

  // A manager can't use it to hold an owner's money for work that isn't agreed.
  claim every i in 0..before.repairs.size {
    if before.repairs[i].stage is :proposed | :declined | :withdrawn {
      db.saved_book(call.id).repairs.get(i) == before.repairs[i]
    }
  }

  Decision { number, seen, note } = decision
  repairs.take_back_bill(staff, edit db, edit tx, call.zone, call.now, call.id, number, seen, note)
}
