// Every mutation that names a house, so that one claim can cover them all. Add a case for each new
// one. Nothing runs this code, which is only for `stet prove`.
import calls { Edit, Seen }
import time { YearMonth }
import server/backend { Now, ServerZone, Staff, Tx, User }
import ../share/money { Amount }
import ./book { Bill, Book, Deposit, Note, Proposal }
import ./costs { NewCost }
import ./houses { Terms }
import ./payouts
import ./receipts { Payment }
import ./repairs { Preview }
import ./state { State }
import ./warnings { Warning }

// Anyone who is signed in can make these calls.
pub type UserCall =
  | request(amount: Amount, is_another: Bool)
  | cancel(number: Int)
  | approve(Seen<Preview>)
  | decline(number: Int, note: Note)

pub type StaffCall =
  | change(Edit<Terms>)
  | remove
  | record_rent(seen: Seen<Int>, month: YearMonth, payment: Payment, confirmed: Warning?)
  | record_top_up(seen: Seen<Int>, payment: Payment, confirmed: Warning?)
  | void(number: Int)
  | record_cost(NewCost)
  | void_cost(number: Int)
  | propose(Proposal)
  | withdraw(number: Int, seen: Seen<Int>, note: Note)
  | record_deposit(number: Int, seen: Seen<Int>, deposit: Deposit, note: Note)
  | take_back_deposit(number: Int, seen: Seen<Int>, note: Note)
  | enter_bill(number: Int, seen: Seen<Int>, bill: Bill, note: Note, confirmed: Warning?)
  | take_back_bill(number: Int, seen: Seen<Int>, note: Note)
  | send(number: Int, note: Note)
  | mark_transferred(number: Int)

pub fn as_user(
  user: User,
  edit db: State,
  edit tx: Tx,
  zone: ServerZone,
  now: Now,
  id: Text,
  call: UserCall,
) {
  claim db.houses.differs_only_at(old db.houses, id)
  claim keeps_transfers((old db).saved_book(id), db.saved_book(id), made: none)

  match call {
    :request(amount, is_another) =>
      payouts.request(user, edit db, zone, now, id, amount, is_another: is_another)
    :cancel(number) => payouts.cancel(user, edit db, edit tx, zone, now, id, number)
    :approve(seen) => repairs.approve(user, edit db, zone, now, id, seen)
    :decline(number, note) => repairs.decline(user, edit db, zone, now, id, number, note)
  }
}

pub fn as_staff(
  staff: Staff,
  edit db: State,
  edit tx: Tx,
  zone: ServerZone,
  now: Now,
  id: Text,
  call: StaffCall,
) {
  claim db.houses.differs_only_at(old db.houses, id)
  spec made = if call is :mark_transferred(number) { some(number) } else { none }
  claim keeps_transfers((old db).saved_book(id), db.saved_book(id), made: made)
  claim if call is not (:change(_) | :remove) {
    db.saved_house(id)?.fee_rate == (old db).saved_house(id)?.fee_rate
  }

  match call {
    :change(terms) => _ = houses.change(staff, edit db, edit tx, id, terms)
    :remove => houses.remove(staff, edit db, id)
    :record_rent(seen, month, payment, confirmed) => receipts.record_rent(
      staff,
      edit db,
      zone,
      now,
      id,
      seen,
      month,
      payment,
      confirmed: confirmed,
    )
    :record_top_up(seen, payment, confirmed) =>
      receipts.record_top_up(staff, edit db, zone, now, id, seen, payment, confirmed: confirmed)
    :void(number) => receipts.void(staff, edit db, id, number)
    :record_cost(cost) => costs.record(staff, edit db, edit tx, zone, now, id, cost)
    :void_cost(number) => costs.void(staff, edit db, id, number)
    :propose(proposal) => repairs.propose(staff, edit db, edit tx, zone, now, id, proposal)
    :withdraw(number, seen, note) =>
      repairs.withdraw(staff, edit db, edit tx, zone, now, id, number, seen, note)
    :record_deposit(number, seen, deposit, note) =>
      repairs.record_deposit(staff, edit db, edit tx, zone, now, id, number, seen, deposit, note)
    :take_back_deposit(number, seen, note) =>
      repairs.take_back_deposit(staff, edit db, edit tx, zone, now, id, number, seen, note)
    :enter_bill(number, seen, bill, note, confirmed) => repairs.enter_bill(
      staff,
      edit db,
      edit tx,
      zone,
      now,
      id,
      number,
      seen,
      bill,
      note,
      confirmed: confirmed,
    )
    :take_back_bill(number, seen, note) =>
      repairs.take_back_bill(staff, edit db, edit tx, zone, now, id, number, seen, note)
    :send(number, note) => payouts.send(staff, edit db, edit tx, zone, now, id, number, note)
    :mark_transferred(number) => payouts.mark_transferred(staff, edit db, id, number)
  }
}

// Whether each transfer that was due, apart from `made`, is just as it was.
spec fn keeps_transfers(before: Book, after: Book, made: Int?) -> Bool {
  every i in 0..before.payouts.size {
    if before.payouts[i].awaits_transfer() and made != i {
      after.payouts.get(i) == before.payouts[i]
    }
  }
}

// Adding a house never replaces or changes another.
pub fn add(staff: Staff, edit db: State, edit tx: Tx, owner_id: Text, terms: Terms) -> Text {
  claim if succeeds {
    (old db.houses).row(result) is none
      and db.houses.row(result)?.owner == owner_id
      and db.houses.differs_only_at(old db.houses, result)
  }

  houses.add(staff, edit db, edit tx, owner_id, terms)
}
