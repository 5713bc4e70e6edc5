// The houses that are managed, and where each one's money stands.
import calls { Edit }
import time { Date }
import server/backend { Now, ServerZone, Staff, Tx, User }
import server/private_rows { Private }
import ../share/calendar { month_of }
import ../share/fee { FeeRate }
import ../share/money { AmountOrZero, Usd }
import ../share/totals { Totals }
import ./access { Visible }
import ./account
import ./book { Book }
import ./owner_mail
import ./state { Address, House, State, address_key }
import ./dates { today }

// The part of a house that a manager types in.
pub data Terms {
  address: Address,
  monthly_rent: AmountOrZero,
  reserve: AmountOrZero,
  fee_rate: FeeRate,
}

pub data Standing {
  key id: Text,
  terms: Terms,
  owner_id: Text,
  owner: Text,
  today: Date,
  totals: Totals,
  rent_due: AmountOrZero,  // the part of this month's that hasn't come in
  sent_this_month: Usd,
  receipt_changes: Int,  // This goes up whenever a receipt is recorded or voided.
  figure_changes: Int,   // This goes up whenever `totals` changes.
  may_draw: Bool,
  may_manage: Bool,
  may_remove: Bool,
}

fn terms_of(house: House) -> Terms {
  Terms {
    address: house.address,
    monthly_rent: house.monthly_rent,
    reserve: house.book.reserve,
    fee_rate: house.fee_rate,
  }
}

// How many times anything that moves a total has happened. A total can change and change back, but
// this only goes up, so a quote that was open while its owner was signed out can tell.
fn figure_changes_of(house: House) -> Int {
  Book { costs, payouts, repairs, .. } = house.book

  // Each of these moves a total as it's added, and once more if it's voided, sent or canceled.
  cost_changes = costs.size + costs.count(cost => cost.is_void)
  payout_changes = payouts.size + payouts.count(payout => payout.status is not :requested)

  // A repair counts as nothing until it's approved, so the steps of any other are left out.
  repair_changes = repairs.sum(repair => {
    if repair.history.any(step => step.move is :approved) { repair.history.size } else { 0 }
  })

  entry_changes = house.book.receipt_changes() + cost_changes + payout_changes + repair_changes
  entry_changes + house.reserve_changes
}

pub fn standing(db: State, user: User, visible: Visible, date: Date) -> Standing {
  (house, month) = (visible.house, month_of(date))
  Standing {
    id: visible.id,
    terms: terms_of(house),
    owner_id: visible.owner_id,
    owner: account.name_of(db, visible.owner_id),
    today: date,
    totals: house.book.totals(),
    rent_due: max(0, house.monthly_rent - house.book.rent_for(month)),
    sent_this_month: house.book.sent_in(month),
    receipt_changes: house.book.receipt_changes(),
    figure_changes: figure_changes_of(house),
    may_draw: access.is_owner(user, visible),
    may_manage: access.is_manager(user),
    may_remove: access.is_manager(user) and house.book.is_blank(),
  }
}

export query one(user: User, db: State, zone: ServerZone, now: Now, id: Text) -> Standing {
  standing(db, user, access.house(db, user, id), today(zone, now))
}

export mutation add(
  staff: Staff,
  edit db: State,
  edit tx: Tx,
  owner_id: Text,
  terms: Terms,
) -> Text {
  if not db.names.has(owner_id) { fail calls.invalid("Choose an owner.", field: "owner_id") }
  Terms { address, monthly_rent, reserve, fee_rate } = terms
  check_address_is_free(db, staff, owner_id, address)
  id = tx.new_id()
  house = House { address, monthly_rent, book: Book { reserve }, fee_rate }
  db.houses.insert(id, Private(owner_id, house))
  id
}

export mutation change(
  staff: Staff,
  edit db: State,
  edit tx: Tx,
  id: Text,
  change: Edit<Terms>,
) -> Terms {
  var visible = access.managed_house(db, staff, id)
  terms = change.over(terms_of(visible.house))
  if address_key(terms.address) != address_key(visible.house.address) {
    check_address_is_free(db, staff, visible.owner_id, terms.address)
  }

  if terms.fee_rate != visible.house.fee_rate { owner_mail.tell(edit tx, visible, :fee_rate) }
  if terms.reserve != visible.house.book.reserve { visible.house.reserve_changes += 1 }
  visible.house.address = terms.address
  visible.house.monthly_rent = terms.monthly_rent
  visible.house.fee_rate = terms.fee_rate
  visible.house.book.reserve = terms.reserve
  access.save(edit db, visible)
  terms
}

// With two books, a house's repairs could be in one while its rent is drawn from the other.
fn check_address_is_free(db: State, staff: Staff, owner_id: Text, address: Str) {
  owned = db.houses.all_with_key(it => it.owner, owner_id).keys()
  taken = owned.map(id => address_key(access.managed_house(db, staff, id).house.address))
  if taken.has(address_key(address)) { fail calls.invalid(already_added, field: "address") }
}

const already_added =
  "This house has already been added for this owner. If it's another unit, say so in its address."

// This is for a house that was added by mistake, or under the wrong owner.
export mutation remove(staff: Staff, edit db: State, id: Text) {
  if not access.managed_house(db, staff, id).house.book.is_blank() {
    fail calls.invalid("This house has entries in its book, so it can't be removed.")
  }

  db.houses.remove(id)
}
