// The money that comes in for a house: its rent, and its owner's top-ups.
import calls { Seen }
import time { Date, YearMonth }
import unicode
import server/backend { Now, ServerZone, Staff, User }
import ../share/calendar { rent_years }
import ../share/fee { fee_on }
import ../share/money { Amount, dollars }
import ../share/refusals { may_be_the_same }
import ./access
import ./book { Book, Note, Receipt }
import ./dates { check_entry_date, today }
import ./state { House, State }
import ./warnings { Warning, check_is_confirmed }

pub data Payment { amount: Amount, date: Date, note: Note = "" }

// Each receipt's position in this list is its number.
export query list(user: User, db: State, id: Text) -> List<Receipt> {
  access.house(db, user, id).house.book.receipts
}

// `changes_seen` keeps two managers from recording the same check at once, which would let the
// owner draw money that isn't there.
export mutation record_rent(
  staff: Staff,
  edit db: State,
  zone: ServerZone,
  now: Now,
  id: Text,
  changes_seen: Seen<Int>,
  month: YearMonth,
  payment: Payment,
  confirmed: Warning? = none,
) {
  var visible = access.managed_house(db, staff, id)
  changes_seen.check_unchanged(visible.house.book.receipt_changes(), message: may_be_the_same)
  (Payment { amount, date, note }, current) = (payment, today(zone, now))
  check_entry_date(date, current)
  (first_year, last_year) = rent_years(current.year)
  if not (first_year <= month.year <= last_year) {
    fail calls.invalid("That month is too far from now.", field: "month")
  }

  receipt = Receipt {
    source: :rent(month),
    amount,
    date,
    note,
    fee: fee_on(amount, visible.house.fee_rate),
  }

  add_receipt(edit visible.house, receipt, confirmed)
  access.save(edit db, visible)
}

export mutation record_top_up(
  staff: Staff,
  edit db: State,
  zone: ServerZone,
  now: Now,
  id: Text,
  changes_seen: Seen<Int>,
  payment: Payment,
  confirmed: Warning? = none,
) {
  var visible = access.managed_house(db, staff, id)
  changes_seen.check_unchanged(visible.house.book.receipt_changes(), message: may_be_the_same)
  Payment { amount, date, note } = payment
  check_entry_date(date, today(zone, now))
  add_receipt(edit visible.house, Receipt { source: :top_up, amount, date, note }, confirmed)
  access.save(edit db, visible)
}

fn add_receipt(edit house: House, receipt: Receipt, confirmed: Warning?) {
  if house.book.receipts.any(earlier => is_repeat(receipt, earlier)) {
    fail calls.invalid(already_recorded)
  }

  warning = warning_for(house, receipt)
  check_is_confirmed(warning, confirmed, refusals.more_than_due)
  house.book.receipts.push(Receipt { ..receipt, is_confirmed: warning is not none })
}

// Returns none if the receipt is no more than is due.
fn warning_for(house: House, receipt: Receipt) -> Warning? {
  match receipt.source {
    :rent(month) => {
      so_far = house.book.rent_for(month)
      if so_far + receipt.amount <= house.monthly_rent { return none }
      "{time.month_names[month.month - 1]} {month.year} already has {dollars(so_far)}. With this it would have {dollars(so_far + receipt.amount)}, and the monthly rent is {dollars(house.monthly_rent)}."
    }
    :top_up => {
      shortfall = house.book.totals().shortfall()
      if receipt.amount <= shortfall { return none }
      "This is {dollars(receipt.amount - shortfall)} more than the shortfall, which is {dollars(shortfall)}."
    }
  }
}

// The page's own retries are saved once. But if its reply is lost and it's reloaded, a manager may
// enter the payment again, and only what they typed shows that it's the same one.
fn is_repeat(receipt: Receipt, earlier: Receipt) -> Bool {
  not earlier.is_void
    and earlier.source == receipt.source
    and earlier.amount == receipt.amount
    and earlier.date == receipt.date
    and unicode.name_key(earlier.note) == unicode.name_key(receipt.note)
}

const already_recorded =
  "This payment has already been recorded. If there really was a second one, say so in its note."

// Nothing else about a receipt can change, so a screen that's out of date can't mislead anyone.
export mutation void(staff: Staff, edit db: State, id: Text, number: Int) {
  var visible = access.managed_house(db, staff, id)
  edit receipt =
    visible.house.book.receipts.get(number) else fail calls.not_found("We can't find that receipt.")
  receipt.is_void = true
  access.save(edit db, visible)
}
