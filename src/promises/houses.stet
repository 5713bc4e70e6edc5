// What opening, adding, editing and removing a house do.
import calls { Edit }
import server/backend { Staff, Tx, User }
import ../book { Book }
import ../houses { Standing, Terms }
import ../promises { Call }
import ../roles { Role }
import ../state { State }

pub fn show_house(user: User, db: State, call: Call) -> Standing {
  spec owner = db.houses.row(call.id)?.owner
  claim succeeds == (owner == user.id or (owner is not none and user.role >= Role.manager.rank()))
  claim if succeeds { result.totals == db.saved_book(call.id).totals() }

  houses.one(user, db, call.zone, call.now, call.id)
}

pub fn add_house(staff: Staff, edit db: State, edit tx: Tx, owner_id: Text, typed: Terms) -> Text {
  claim if succeeds { has_terms(db, result, typed) }
  claim if succeeds { db.saved_book(result) == Book { reserve: typed.reserve } }

  houses.add(staff, edit db, edit tx, owner_id, typed)
}

pub fn change_terms(staff: Staff, edit db: State, edit tx: Tx, id: Text, was: Terms, typed: Terms) {
  claim if succeeds { has_terms(db, id, typed) }
  claim if succeeds {
    db.saved_book(id) == Book { ..(old db).saved_book(id), reserve: typed.reserve }
  }

  _ = houses.change(staff, edit db, edit tx, id, Edit.of(was, typed))
}

spec fn has_terms(db: State, id: Str, terms: Terms) -> Bool {
  db.saved_house(id) is some(house)
    and house.address == terms.address
    and house.monthly_rent == terms.monthly_rent
    and house.book.reserve == terms.reserve
    and house.fee_rate == terms.fee_rate
}

pub fn remove_house(staff: Staff, edit db: State, id: Text) {
  spec before = (old db).saved_book(id)
  claim if succeeds {
    before.payouts.size == 0
      and (every receipt in before.receipts { receipt.is_void })
      and (every cost in before.costs { cost.is_void })
      and (every repair in before.repairs { repair.stage is :declined | :withdrawn })
  }

  houses.remove(staff, edit db, id)
}
