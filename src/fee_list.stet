// The fees that the office has earned in a month, so that it can pay itself.
import time { YearMonth }
import server/backend { Now, ServerZone, Staff, User }
import ../share/calendar { month_of }
import ../share/money { Usd }
import ./access { Visible }
import ./account
import ./dates { today }
import ./state { State }

pub data HouseFees { id: Text, address: Text, owner: Text, rent: Usd, fees: Usd }

pub data FeeList { month: YearMonth, houses: List<HouseFees> }

// With no month, it's this one by the office's clock.
export query for_month(
  staff: Staff,
  db: State,
  zone: ServerZone,
  now: Now,
  month: YearMonth?,
) -> FeeList {
  chosen = month else month_of(today(zone, now))
  all = access.houses(db, User.of_staff(staff)).map(visible => fees_of(db, visible, chosen))
  FeeList { month: chosen, houses: all.filter(it => it.rent > 0) }
}

// This goes by the day that the rent came, and not by the month that it pays for.
fn fees_of(db: State, visible: Visible, month: YearMonth) -> HouseFees {
  claim result.id == visible.id
  claim result.rent.units == visible.house.book.cents_of_rent_in(month)
  claim result.fees.units == visible.house.book.cents_of_fees_in(month)

  received = visible.house.book.receipts.filter(receipt => month_of(receipt.date) == month)
  HouseFees {
    id: visible.id,
    address: visible.house.address,
    owner: account.name_of(db, visible.owner_id),
    rent: received.sum(receipt => receipt.as_rent()),
    fees: received.sum(receipt => receipt.fee_taken()),
  }
}
