// Proves that no reply to an owner depends on someone else's house. Nothing runs this code.
import server/backend { Now, ServerZone, Tx, User }
import server/private_rows { Private }
import ../share/statement { Movement }
import ./access
import ./book { Cost, Receipt }
import ./costs
import ./house_calls { UserCall }
import ./houses { Standing }
import ./movements
import ./overview { Overview }
import ./payouts { ListedPayout }
import ./receipts
import ./repairs { ListedRepair }
import ./roles { Role }
import ./state { House, State }

// Every query that names a house. Add a case for each new one.
pub type Query = house | receipts | costs | repairs | payouts | movements

type Reply =
  | house(Standing)
  | receipts(List<Receipt>)
  | costs(List<Cost>)
  | repairs(List<ListedRepair>)
  | payouts(List<ListedPayout>)
  | movements(List<Movement>)

fn reply_to(user: User, db: State, zone: ServerZone, now: Now, id: Text, asked: Query) -> Reply {
  match asked {
    :house => :house(houses.one(user, db, zone, now, id))
    :receipts => :receipts(receipts.list(user, db, id))
    :costs => :costs(costs.list(user, db, id))
    :repairs => :repairs(repairs.list(user, db, zone, now, id))
    :payouts => :payouts(payouts.list(user, db, id))
    :movements => :movements(movements.list(user, db, id))
  }
}

// A refusal can give a secret away too.
type Outcome<T, E> = replied(T) | refused(E)

fn outcome<T, E>(call: fn() -> T fails E) -> Outcome<T, E> {
  :replied(call() catch refusal { return :refused(refusal) })
}

// Adds a house, replaces it or removes it.
pub data Secret { id: Text, row: Private<House>? }

// This doesn't ask access.stet, or a mistake there would change the rule along with the code.
fn Secret.is_hidden_from(self, user: User, db: State) -> Bool {
  user.role < Role.manager.rank()
    and db.houses.get(@id)?.owner != user.id
    and @row?.owner != user.id
}

fn Secret.apply(self, edit db: State) {
  if @row is some(row) { db.houses.put(@id, row) } else { db.houses.remove(@id) }
}

// `id` may be the secret's own, so a stranger can't even tell whether that house exists.
pub fn changes_no_query(
  secret: Secret,
  user: User,
  edit db: State,
  zone: ServerZone,
  now: Now,
  id: Text,
  asked: Query,
) -> ProofOnly<Bool> fails nothing {
  claim result

  if not secret.is_hidden_from(user, db) { return proof_only(true) }
  before = outcome(() => reply_to(user, db, zone, now, id, asked))
  secret.apply(edit db)
  after = outcome(() => reply_to(user, db, zone, now, id, asked))
  proof_only(identical(before, after))
}

// The first screen walks an index. So this shows that it finds the same ids, and so the same
// houses.
pub fn changes_no_overview(
  secret: Secret,
  user: User,
  edit db: State,
  zone: ServerZone,
  now: Now,
) -> ProofOnly<Bool> fails nothing {
  claim result

  if not secret.is_hidden_from(user, db) { return proof_only(true) }
  ids_before = access.house_ids(db, user)
  houses_before = outcome(() => access.houses(db, user))
  before = outcome(() => overview.list(user, db, zone, now))
  secret.apply(edit db)
  ids_after = access.house_ids(db, user)
  proof same_members_sorted(ids_before, ids_after, (a, b) => a < b)
  houses_after = outcome(() => access.houses(db, user))
  prove identical(houses_before, houses_after)
  after = outcome(() => overview.list(user, db, zone, now))
  proof_only(identical(before, after))
}

// This compares what's saved too, or a mutation could copy the secret to where the user can read
// it.
pub fn changes_no_mutation(
  secret: Secret,
  user: User,
  edit db: State,
  edit tx: Tx,
  zone: ServerZone,
  now: Now,
  id: Text,
  call: UserCall,
) -> ProofOnly<Bool> fails nothing {
  claim result

  if not secret.is_hidden_from(user, db) { return proof_only(true) }
  var other_db = copy db, other_tx = copy tx

  // allow(lost-edit): The copy is only for comparing.
  secret.apply(edit other_db)
  before = outcome(() => house_calls.as_user(user, edit db, edit tx, zone, now, id, call))

  // allow(lost-edit): This run is never saved.
  after =
    outcome(() => house_calls.as_user(user, edit other_db, edit other_tx, zone, now, id, call))
  spec saves_the_same = identical(db.names, other_db.names) and every key: Text {
    key == secret.id or identical(db.houses.row(key), other_db.houses.row(key))
  }

  proof_only(identical(before, after) and saves_the_same)
}
