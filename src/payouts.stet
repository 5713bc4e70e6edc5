// An owner requests a payout, and a manager sends it, and then makes its transfer. Each mutation is
// one transaction, so of two requests that arrive together, the second is checked against a book
// that has the first.
import calls
import time { Date }
import server/backend { Now, ServerZone, Staff, Tx, User }
import ../share/money { Amount, dollars }
import ../share/refusals
import ./access
import ./book { Book, Note, Payout }
import ./book_rules
import ./dates { today }
import ./owner_mail
import ./state { State }

// A payout is on hold if the money for it has gone since it was requested.
pub data ListedPayout { key number: Int, payout: Payout, is_on_hold: Bool }

pub fn listed(ledger: Book) -> List<ListedPayout> {
  claim every it in result {
    it.is_on_hold
      == (it.payout.status is :requested and it.payout.amount.units > ledger.cents_spare())
  }

  sendable = ledger.totals().sendable()
  var found = List<ListedPayout>()
  for number, payout in ledger.payouts {
    found.push(ListedPayout { number, payout, is_on_hold: payout.waiting() > sendable })
  }

  found
}

// A payout that's marked as sent, and that a manager has still to make at the bank.
pub data Transfer { number: Int, amount: Amount, sent_on: Date, due_since: Moment }

pub fn transfers_to_make(ledger: Book) -> List<Transfer> {
  claim every i in 0..ledger.payouts.size {
    ledger.payouts[i].awaits_transfer()
      == any it in result { it.number == i and it.amount == ledger.payouts[i].amount }
  }

  var found = List<Transfer>()
  for number, payout in ledger.payouts {
    if payout.status is :sent(sent_on) and payout.transfer_due_since is some(due_since) {
      found.push(Transfer { number, amount: payout.amount, sent_on, due_since })
    }
  }

  found
}

export query list(user: User, db: State, id: Text) -> List<ListedPayout> {
  listed(access.house(db, user, id).house.book)
}

// Canceled payouts stay in the book, so without this limit an owner could make it grow without end.
const max_requests_a_day = 10

// `is_another` says that the owner has been told of an equal request, and wants this one as well.
export mutation request(
  user: User,
  edit db: State,
  zone: ServerZone,
  now: Now,
  id: Text,
  amount: Amount,
  is_another: Bool = false,
) {
  var visible = access.owned_house(db, user, id)
  date = today(zone, now)
  if visible.house.book.payouts.count(payout => payout.requested_on == date) >= max_requests_a_day {
    fail calls.invalid(
      "You've made {max_requests_a_day} requests for this house today. Try again tomorrow."
    )
  }

  if not is_another { check_is_no_repeat(visible.house.book, amount, date) }
  add_request(edit visible.house.book, amount, date)
  access.save(edit db, visible)
}

// An owner who got no reply may ask again, after a reload or on another device.
fn check_is_no_repeat(ledger: Book, amount: Amount, date: Date) {
  times = ledger.payouts.count(payout => payout.amount == amount and is_recent(payout, date))
  if times == 0 { return }
  how_often: Text = if times == 1 { "once" } else { "{times} times" }
  fail calls.invalid("{dollars(amount)} has already been requested {how_often} for this house.")
    .with_code(refusals.repeated_request)
}

// A payout that was sent this many days ago has had time to show at the owner's bank.
const days_to_arrive = 7

fn is_recent(payout: Payout, date: Date) -> Bool {
  match payout.status {
    :requested => true
    :sent(sent_on) => date.day_number() - sent_on.day_number() < days_to_arrive
    :canceled(_) => false
  }
}

fn add_request(edit ledger: Book, amount: Amount, date: Date) {
  spec was = (old ledger).totals()
  claim succeeds == (amount <= was.available())
  claim succeeds == (amount.units <= (old ledger).cents_free())
  claim if succeeds { ledger.totals().requested == was.requested + amount }
  claim identical(ledger, Book { ..old ledger, payouts: ledger.payouts })
  claim not book_rules.needs_a_manager(old ledger, ledger)
  claim ledger.cents_sent() == (old ledger).cents_sent()

  // The manager never promises an owner money that they don't have, or will need for a repair.
  claim if succeeds {
    ledger.cents_promised() + ledger.cents_for_repairs() + ledger.reserve.units
      <= ledger.cents_net()
  }

  available = ledger.totals().available()
  if amount > available {
    fail calls.invalid(
      "That's more than the {dollars(available)} that you can draw now.",
      field: "amount",
    )
  }

  ledger.payouts.push(Payout { amount, requested_on: date })
}

// The owner and the managers may each do this, and nobody else can see the house.
export mutation cancel(
  user: User,
  edit db: State,
  edit tx: Tx,
  zone: ServerZone,
  now: Now,
  id: Text,
  number: Int,
) {
  var visible = access.house(db, user, id)
  check_is_waiting(visible.house.book, number)
  spec before = visible.house.book
  visible.house.book.payouts[number].status = :canceled(today(zone, now))
  prove book_rules.keeps_its_entries(before, visible.house.book)
  if not access.is_owner(user, visible) { owner_mail.tell(edit tx, visible, :payout_canceled) }
  access.save(edit db, visible)
}

export mutation send(
  staff: Staff,
  edit db: State,
  edit tx: Tx,
  zone: ServerZone,
  now: Now,
  id: Text,
  number: Int,
  note: Note,
) {
  var visible = access.managed_house(db, staff, id)
  mark_sent(edit visible.house.book, number, today(zone, now), now, note)
  owner_mail.tell(edit tx, visible, :payout_sent)
  access.save(edit db, visible)
}

fn mark_sent(edit ledger: Book, number: Int, date: Date, now: Moment, note: Note) {
  spec was = (old ledger).totals()
  claim succeeds
    == ((old ledger).payouts.get(number) is some(payout)
      and payout.status is :requested
      and payout.amount <= was.sendable())
  claim if succeeds and ledger.totals() returns totals { totals.shortfall() == 0 }
  claim identical(ledger, Book { ..old ledger, payouts: ledger.payouts })
  claim if succeeds {
    sent = Payout {
      ..(old ledger).payouts[number],
      status: :sent(date),
      note,
      transfer_due_since: now,
    }

    identical(ledger.payouts[..], (old ledger).payouts.with_item_at(number, sent))
  }

  // The manager never sends money that they don't have, or will need for a repair.
  claim if succeeds {
    ledger.cents_sent() == (old ledger).cents_sent() + ledger.payouts[number].amount.units
      and ledger.cents_spare() >= 0
  }

  check_is_waiting(ledger, number)
  sendable = ledger.totals().sendable()
  if ledger.payouts[number].amount > sendable {
    fail calls.invalid(
      "This payout is on hold, since the house can only spare {dollars(sendable)} now."
    )
  }

  ledger.payouts[number] = Payout {
    ..ledger.payouts[number],
    status: :sent(date),
    note,
    transfer_due_since: now,
  }
}

// Doing this again changes nothing, so a screen that's out of date can do no harm.
export mutation mark_transferred(staff: Staff, edit db: State, id: Text, number: Int) {
  var visible = access.managed_house(db, staff, id)
  edit payout = visible.house.book.payouts.get(number) else fail calls.not_found(no_such_payout)
  if payout.status is not :sent(_) {
    fail calls.invalid("That payout hasn't been marked as sent.")
  }

  payout.transfer_due_since = none
  access.save(edit db, visible)
}

const no_such_payout = "We can't find that payout."

fn check_is_waiting(ledger: Book, number: Int) {
  payout = ledger.payouts.get(number) else fail calls.not_found(no_such_payout)
  match payout.status {
    :requested => {}
    :canceled(_) => fail calls.invalid("That payout has been canceled.")
    :sent(_) => fail calls.invalid("That payout has already been sent.")
  }
}
