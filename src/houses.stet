// The houses that are managed, and who owns each.
import calls
import server/backend { Staff, Tx, User }
import server/private_rows { Private }
import ../share/money { AmountOrZero }
import ./access
import ./account
import ./book { Book }
import ./state { Address, House, State }

pub data Terms { address: Address, monthly_rent: AmountOrZero, reserve: AmountOrZero }

pub data Summary { key id: Text, address: Text, owner: Text }

export query list(user: User, db: State) -> List<Summary> {
  access.houses(db, user).map(visible => Summary {
    id: visible.id,
    address: visible.house.address,
    owner: account.name_of(db, visible.owner_id),
  })
}

export mutation add(_: Staff, edit db: State, edit tx: Tx, owner_id: Text, terms: Terms) -> Text {
  if not db.names.has(owner_id) { fail calls.invalid("Choose an owner.", field: "owner_id") }
  id = tx.new_id()
  Terms { address, monthly_rent, reserve } = terms
  house = House { address, monthly_rent, book: Book { reserve } }
  db.houses.insert(id, Private(owner_id, house))
  id
}
