// A manager proposes a repair, its owner approves or declines it, and a manager records any
// deposit and enters its bill.
import calls { CallError, Seen }
import time { Date }
import server/backend { Now, ServerZone, Staff, Tx, User }
import ../share/calendar { month_of }
import ../share/money { Usd }
import ../share/refusals { figures_have_changed }
import ../share/totals { Totals }
import ./access
import ./account
import ./book { Bill, Book, Deposit, Note, Proposal, Repair }
import ./dates { check_entry_date, today }
import ./owner_mail { News }
import ./repair_steps { Signature, totals_if_approved }
import ./state { State }
import ./warnings { Warning }

// What approving a repair would do. An approval brings this back, to show what the owner saw.
pub data Preview { number: Int, sent_this_month: Usd, current: Totals, if_approved: Totals }

// Only a repair that's waiting for an answer has a preview.
pub data ListedRepair { key number: Int, repair: Repair, preview: Preview? }

fn preview_of(ledger: Book, number: Int, date: Date) -> Preview? {
  repair = try ledger.repairs.get(number)
  if repair.stage is not :proposed { return none }
  current = ledger.totals()
  if_approved = totals_if_approved(current, repair.proposal)
  Preview { number, sent_this_month: ledger.sent_in(month_of(date)), current, if_approved }
}

pub fn listed(ledger: Book, date: Date) -> List<ListedRepair> {
  var found = List<ListedRepair>()
  for number, repair in ledger.repairs {
    found.push(ListedRepair { number, repair, preview: preview_of(ledger, number, date) })
  }

  found
}

export query list(
  user: User,
  db: State,
  zone: ServerZone,
  now: Now,
  id: Text,
) -> List<ListedRepair> {
  listed(access.house(db, user, id).house.book, today(zone, now))
}

export mutation propose(
  staff: Staff,
  edit db: State,
  edit tx: Tx,
  zone: ServerZone,
  now: Now,
  id: Text,
  proposal: Proposal,
) {
  var visible = access.managed_house(db, staff, id)
  repair_steps.propose(edit visible.house.book, proposal, signed(db, tx.user_id, today(zone, now)))
  owner_mail.tell(edit tx, visible, :quote)
  access.save(edit db, visible)
}

export mutation approve(
  user: User,
  edit db: State,
  zone: ServerZone,
  now: Now,
  id: Text,
  seen: Seen<Preview>,
) {
  var visible = access.owned_house(db, user, id)
  (number, date) = (seen.value.number, today(zone, now))

  // If there's no preview, the repair isn't waiting for an answer, and `approve` says why.
  if preview_of(visible.house.book, number, date) is some(preview) {
    seen.check_unchanged(preview, message: figures_have_changed)
  }

  repair_steps.approve(edit visible.house.book, number, signed(db, user.id, date))
  access.save(edit db, visible)
}

export mutation decline(
  user: User,
  edit db: State,
  zone: ServerZone,
  now: Now,
  id: Text,
  number: Int,
  note: Note,
) {
  var visible = access.owned_house(db, user, id)
  repair_steps.decline(edit visible.house.book, number, signed(db, user.id, today(zone, now), note))
  access.save(edit db, visible)
}

fn signed(db: State, user_id: Str, date: Date, note: Note = "") -> Signature {
  Signature { by: account.name_of(db, user_id), date, note }
}

// ## A manager's steps after proposing

// What comes with each of them. `steps_seen` is the size of the history that their screen showed.
data StepCall { id: Text, number: Int, steps_seen: Seen<Int>, note: Note, date: Date }

// Has `step` edit the house's book, saves that, and mails any `news` to the owner.
fn take_step(
  staff: Staff,
  edit db: State,
  edit tx: Tx,
  call: StepCall,
  news: News?,
  step: fn(edit Book, Signature) fails CallError,
) {
  var visible = access.managed_house(db, staff, call.id)

  // This counts steps, since a repair that's billed and taken back is at the stage that it was.
  call.steps_seen.check_unchanged(repair_steps.find(visible.house.book, call.number).history.size)
  step(edit visible.house.book, signed(db, tx.user_id, call.date, call.note))
  if news is some(subject) { owner_mail.tell(edit tx, visible, subject) }
  access.save(edit db, visible)
}

export mutation withdraw(
  staff: Staff,
  edit db: State,
  edit tx: Tx,
  zone: ServerZone,
  now: Now,
  id: Text,
  number: Int,
  steps_seen: Seen<Int>,
  note: Note,
) {
  call = StepCall { id, number, steps_seen, note, date: today(zone, now) }
  take_step(staff, edit db, edit tx, call, news: none, (ledger, signature) => {
    repair_steps.withdraw(edit ledger, number, signature)
  })
}

export mutation record_deposit(
  staff: Staff,
  edit db: State,
  edit tx: Tx,
  zone: ServerZone,
  now: Now,
  id: Text,
  number: Int,
  steps_seen: Seen<Int>,
  deposit: Deposit,
  note: Note,
) {
  call = StepCall { id, number, steps_seen, note, date: today(zone, now) }
  take_step(staff, edit db, edit tx, call, news: :deposit, (ledger, signature) => {
    check_entry_date(deposit.date, signature.date)
    repair_steps.record_deposit(edit ledger, number, deposit, signature)
  })
}

export mutation take_back_deposit(
  staff: Staff,
  edit db: State,
  edit tx: Tx,
  zone: ServerZone,
  now: Now,
  id: Text,
  number: Int,
  steps_seen: Seen<Int>,
  note: Note,
) {
  call = StepCall { id, number, steps_seen, note, date: today(zone, now) }
  take_step(staff, edit db, edit tx, call, news: :deposit_taken_back, (ledger, signature) => {
    repair_steps.take_back_deposit(edit ledger, number, signature)
  })
}

export mutation enter_bill(
  staff: Staff,
  edit db: State,
  edit tx: Tx,
  zone: ServerZone,
  now: Now,
  id: Text,
  number: Int,
  steps_seen: Seen<Int>,
  bill: Bill,
  note: Note,
  confirmed: Warning? = none,
) {
  call = StepCall { id, number, steps_seen, note, date: today(zone, now) }
  take_step(staff, edit db, edit tx, call, news: :bill, (ledger, signature) => {
    check_entry_date(bill.date, signature.date)
    repair_steps.enter_bill(edit ledger, number, bill, signature, confirmed)
  })
}

export mutation take_back_bill(
  staff: Staff,
  edit db: State,
  edit tx: Tx,
  zone: ServerZone,
  now: Now,
  id: Text,
  number: Int,
  steps_seen: Seen<Int>,
  note: Note,
) {
  call = StepCall { id, number, steps_seen, note, date: today(zone, now) }
  take_step(staff, edit db, edit tx, call, news: :bill_taken_back, (ledger, signature) => {
    repair_steps.take_back_bill(edit ledger, number, signature)
  })
}
