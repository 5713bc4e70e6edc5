// The running costs that the office has paid for a house.
import calls
import time { Date }
import unicode
import server/backend { Now, ServerZone, Staff, Tx, User }
import ../share/cost_kind { CostKind }
import ../share/money { Amount }
import ./access
import ./book { Cost, Name, Note }
import ./dates { check_entry_date, today }
import ./owner_mail
import ./state { State }

pub data NewCost { kind: CostKind, payee: Name, amount: Amount, date: Date, note: Note = "" }

// Each cost's position in this list is its number.
export query list(user: User, db: State, id: Text) -> List<Cost> {
  access.house(db, user, id).house.book.costs
}

// The money has already gone, so this is accepted whether or not the house can afford it.
export mutation record(
  staff: Staff,
  edit db: State,
  edit tx: Tx,
  zone: ServerZone,
  now: Now,
  id: Text,
  cost: NewCost,
) {
  var visible = access.managed_house(db, staff, id)
  NewCost { kind, payee, amount, date, note } = cost
  check_entry_date(date, today(zone, now))
  if visible.house.book.costs.any(earlier => is_repeat(cost, earlier)) {
    fail calls.invalid(already_recorded)
  }

  visible.house.book.costs.push(Cost { kind, payee, amount, date, note })
  owner_mail.tell(edit tx, visible, :cost)
  access.save(edit db, visible)
}

fn is_repeat(cost: NewCost, earlier: Cost) -> Bool {
  not earlier.is_void
    and earlier.kind == cost.kind
    and earlier.amount == cost.amount
    and earlier.date == cost.date
    and unicode.name_key(earlier.payee) == unicode.name_key(cost.payee)
    and unicode.name_key(earlier.note) == unicode.name_key(cost.note)
}

const already_recorded =
  "This cost has already been recorded. If there really was a second one, say so in its note."

// Nothing else about a cost can change, so a screen that's out of date can't mislead anyone.
export mutation void(staff: Staff, edit db: State, id: Text, number: Int) {
  var visible = access.managed_house(db, staff, id)
  edit cost =
    visible.house.book.costs.get(number) else fail calls.not_found("We can't find that cost.")
  cost.is_void = true
  access.save(edit db, visible)
}
