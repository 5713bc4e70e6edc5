// What an owner's statement and the office's list of fees show.
import time { YearMonth }
import server/backend { Staff, User }
import ../../share/statement { Statement }
import ../fee_list { FeeList }
import ../movements
import ../promises { Call }
import ../roles { Role }
import ../state { State }

// A year's statement brings forward the earlier years' lines, and the last ends at what's in hand.
pub fn show_statement(user: User, db: State, id: Text, year: Int) -> Statement {
  spec ledger = db.saved_book(id)
  claim if succeeds
      and movements.list(user, db, id) returns all
      and all.all(it => it.date.year <= year) {
    result.closing.units == ledger.cents_in_hand()
  }

  statement.for_year(movements.list(user, db, id), year)
}

// The office is shown the fees of every house that had rent in that month, and no others.
pub fn show_fees(staff: Staff, db: State, call: Call, month: YearMonth) -> FeeList {
  claim if succeeds {
    every it in result.houses {
      it.rent.units == db.saved_book(it.id).cents_of_rent_in(month)
        and it.fees.units == db.saved_book(it.id).cents_of_fees_in(month)
        and it.rent > 0
    }
  }

  claim if succeeds and staff.role >= Role.manager.rank() {
    if db.saved_book(call.id).cents_of_rent_in(month) > 0 {
      any it in result.houses { it.id == call.id }
    }
  }

  // No house is listed twice, which would have the office pay itself twice.
  claim if succeeds { result.houses.strictly_sorted((a, b) => a.id < b.id) }

  fee_list.for_month(staff, db, call.zone, call.now, month)
}
