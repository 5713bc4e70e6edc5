// What recording rent or a top-up does, and voiding one.
import calls { Seen }
import time { YearMonth }
import server/backend { Staff }
import ../../share/fee { is_fee_on }
import ../../share/money { AmountOrZero }
import ../book { Book, Receipt, Source }
import ../promises { Call }
import ../receipts { Payment }
import ../roles { Role }
import ../state { State }
import ../warnings { Warning }

// What a manager sends with a receipt.
pub data Entry { seen: Seen<Int>, payment: Payment, confirmed: Warning? }

pub fn collect_rent(staff: Staff, edit db: State, call: Call, month: YearMonth, entry: Entry) {
  spec before = (old db).saved_book(call.id)
  spec is_over = (old db).saved_house(call.id) is some(house)
    and before.cents_of_rent_for(month) + entry.payment.amount.units > house.monthly_rent.units
  claim if succeeds {
    fee = db.saved_book(call.id).receipts[before.receipts.size].fee
    adds_just(before, db.saved_book(call.id), :rent(month), entry.payment, fee, is_over)
      and (old db).saved_house(call.id) is some(house)
      and is_fee_on(fee.units, entry.payment.amount.units, house.fee_rate)
  }

  // A forecast comes true, if its rent is recorded in one receipt before the rate changes.
  claim if succeeds and (old db).saved_house(call.id) is some(house) {
    db.saved_book(call.id).totals()
      == before.totals().with_rent(entry.payment.amount, house.fee_rate)
  }

  claim if is_over and entry.confirmed is none { fails }

  // Nobody unknowingly gives an owner more than a month's rent to draw for one month.
  claim if succeeds and entry.confirmed is none {
    db.saved_house(call.id) is some(house)
      and house.book.cents_of_rent_for(month) <= house.monthly_rent.units
  }

  Entry { seen, payment, confirmed } = entry
  receipts.record_rent(
    staff,
    edit db,
    call.zone,
    call.now,
    call.id,
    seen,
    month,
    payment,
    confirmed: confirmed,
  )
}

pub fn top_up(staff: Staff, edit db: State, call: Call, entry: Entry) {
  spec before = (old db).saved_book(call.id)
  spec is_over = entry.payment.amount.units > -before.cents_spare()
  claim if succeeds {
    adds_just(before, db.saved_book(call.id), :top_up, entry.payment, 0, is_over)
  }

  claim if is_over and entry.confirmed is none { fails }

  // Unless a manager agrees, an owner can't pay money in and draw it straight out again.
  claim if succeeds and entry.confirmed is none { db.saved_book(call.id).cents_spare() <= 0 }

  Entry { seen, payment, confirmed } = entry
  receipts.record_top_up(
    staff,
    edit db,
    call.zone,
    call.now,
    call.id,
    seen,
    payment,
    confirmed: confirmed,
  )
}

// Whether the book has gained just this receipt.
spec fn adds_just(
  before: Book,
  after: Book,
  source: Source,
  payment: Payment,
  fee: AmountOrZero,
  is_confirmed: Bool,
) -> Bool {
  Payment { amount, date, note } = payment
  after == Book { ..before, receipts: after.receipts }
    and after.receipts
      == before.receipts + [Receipt { source, amount, date, note, is_confirmed, fee }]
}

pub fn void_receipt(staff: Staff, edit db: State, id: Text, number: Int) {
  spec before = (old db).saved_book(id)

  // Rent that has bounced can always be taken off the books, even if it's been paid out.
  claim if staff.role >= Role.manager.rank() { succeeds == (0 <= number < before.receipts.size) }
  claim if succeeds {
    after = db.saved_book(id)
    after == Book { ..before, receipts: after.receipts }
      and after.receipts[..] == before.receipts.with_item_at(number, Receipt {
        ..before.receipts[number],
        is_void: true,
      })
  }

  // The office keeps no fee on rent that didn't come, and loses no other.
  claim if succeeds and not before.receipts[number].is_void {
    db.saved_book(id).cents_in_fees() == before.cents_in_fees() - before.receipts[number].fee.units
  }

  receipts.void(staff, edit db, id, number)
}
