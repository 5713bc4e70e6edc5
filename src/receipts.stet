// The money that comes in for a house: its rent, and its owner's top-ups.
import calls { Seen }
import time { Date, YearMonth }
import unicode
import server/backend { Now, ServerZone, Staff, User }
import ../share/money { Amount, dollars }
import ./access
import ./book { Book, Note, Receipt }
import ./dates { check_entry_date, max_years_back, today }
import ./state { State }

pub data Payment { amount: Amount, date: Date, note: Note = "" }

// Each receipt's position in this list is its number.
export query list(user: User, db: State, id: Text) -> List<Receipt> {
  access.house(db, user, id).house.book.receipts
}

// `changes_seen` keeps two managers from recording the same check at once, which would let the
// owner draw money that isn't there.
export mutation record_rent(
  staff: Staff,
  edit db: State,
  zone: ServerZone,
  now: Now,
  id: Text,
  changes_seen: Seen<Int>,
  month: YearMonth,
  payment: Payment,
) {
  var visible = access.managed_house(db, staff, id)
  changes_seen.check_unchanged(visible.house.book.receipt_changes(), message: may_be_the_same)
  (Payment { amount, date, note }, current) = (payment, today(zone, now))
  check_entry_date(date, current)
  if not (current.year - max_years_back <= month.year <= current.year + 1) {
    fail calls.invalid("That month is too far from now.", field: "month")
  }

  add_receipt(edit visible.house.book, Receipt { source: :rent(month), amount, date, note })
  access.save(edit db, visible)
}

const may_be_the_same =
  "Someone has just changed this house's receipts. Check that this isn't the same payment."

// A top-up is limited to the shortfall, so that it never makes money to draw by itself.
export mutation record_top_up(
  staff: Staff,
  edit db: State,
  zone: ServerZone,
  now: Now,
  id: Text,
  changes_seen: Seen<Int>,
  payment: Payment,
) {
  var visible = access.managed_house(db, staff, id)
  changes_seen.check_unchanged(visible.house.book.receipt_changes(), message: may_be_the_same)
  Payment { amount, date, note } = payment
  check_entry_date(date, today(zone, now))
  shortfall = visible.house.book.totals().shortfall()
  if amount > shortfall {
    fail calls.invalid(
      "A top-up can't be more than the shortfall, which is {dollars(shortfall)}.",
      field: "amount",
    )
  }

  add_receipt(edit visible.house.book, Receipt { source: :top_up, amount, date, note })
  access.save(edit db, visible)
}

// The page's own retries are saved once. But if its reply is lost and it's reloaded, a manager may
// enter the payment again, and only what they typed shows that it's the same one.
fn add_receipt(edit ledger: Book, receipt: Receipt) {
  claim if succeeds {
    ledger.cents_topped_up() == (old ledger).cents_topped_up() + receipt.as_top_up().units
  }

  if ledger.receipts.any(earlier => is_repeat(receipt, earlier)) {
    fail calls.invalid(already_recorded)
  }

  ledger.receipts.push(receipt)
}

fn is_repeat(receipt: Receipt, earlier: Receipt) -> Bool {
  not earlier.is_void
    and earlier.source == receipt.source
    and earlier.amount == receipt.amount
    and earlier.date == receipt.date
    and unicode.name_key(earlier.note) == unicode.name_key(receipt.note)
}

const already_recorded =
  "This payment has already been recorded. If there really was a second one, say so in its note."

// Nothing else about a receipt can change, so a screen that's out of date can't mislead anyone.
export mutation void(staff: Staff, edit db: State, id: Text, number: Int) {
  var visible = access.managed_house(db, staff, id)
  edit receipt =
    visible.house.book.receipts.get(number) else fail calls.not_found("We can't find that receipt.")
  receipt.is_void = true
  access.save(edit db, visible)
}
