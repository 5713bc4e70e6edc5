// What recording or voiding a running cost does.
import unicode
import server/backend { Staff, Tx }
import ../book { Book, Cost }
import ../costs { NewCost }
import ../promises { Call }
import ../roles { Role }
import ../state { State }

pub fn record_cost(staff: Staff, edit db: State, edit tx: Tx, call: Call, cost: NewCost) {
  spec before = (old db).saved_book(call.id)
  spec is_a_repeat = any earlier in before.costs {
    not earlier.is_void
      and (earlier.kind, earlier.amount, earlier.date) == (cost.kind, cost.amount, cost.date)
      and unicode.name_key(earlier.payee) == unicode.name_key(cost.payee)
      and unicode.name_key(earlier.note) == unicode.name_key(cost.note)
  }

  // The house's money has no say in this.
  claim if staff.role >= Role.manager.rank() {
    succeeds
      == ((old db).houses.row(call.id) is not none
        and cost.date <= call.date()
        and cost.date.year >= call.date().year - 10
        and not is_a_repeat)
  }

  claim if succeeds {
    (NewCost { kind, payee, amount, date, note }, after) = (cost, db.saved_book(call.id))
    after == Book { ..before, costs: after.costs }
      and after.costs == before.costs + [Cost { kind, payee, amount, date, note }]
  }

  // The owner is charged just once, and can't draw what the office has spent.
  claim if succeeds {
    db.saved_book(call.id).cents_free() == before.cents_free() - cost.amount.units
  }

  costs.record(staff, edit db, edit tx, call.zone, call.now, call.id, cost)
}

pub fn void_cost(staff: Staff, edit db: State, id: Text, number: Int) {
  spec before = (old db).saved_book(id)
  claim if staff.role >= Role.manager.rank() { succeeds == (0 <= number < before.costs.size) }
  claim if succeeds {
    after = db.saved_book(id)
    after == Book { ..before, costs: after.costs }
      and after.costs[..]
        == before.costs.with_item_at(number, Cost { ..before.costs[number], is_void: true })
  }

  costs.void(staff, edit db, id, number)
}
