// Who may see and do what. Queries and mutations get their houses from these functions, and don't
// test the user themselves.
import calls
import server/backend { Staff, User }
import server/private_rows { Private }
import ./roles { Role }
import ./state { House, State }

pub fn is_manager(user: User) -> Bool { user.role >= Role.manager.rank() }

// Returns none unless the user owns the house or is a manager. main.stet claims that no query or
// mutation has another way to look inside one.
pub fn open(user: User, stored: Private<House>) -> read House? {
  from stored

  claim (result is not none) == (stored.owner == user.id or user.role >= Role.manager.rank())

  if stored.owner != user.id and not is_manager(user) { return none }
  stored.read(private_rows.read_as(stored.owner))
}

// A house that a user may see.
pub data Visible { id: Text, owner_id: Text, house: House }

// Someone else's house gets the same answer as one that doesn't exist.
pub fn house(db: State, user: User, id: Str) -> Visible {
  stored = db.houses.get(id) else fail calls.not_found(no_such_house)
  opened = open(user, stored) else fail calls.not_found(no_such_house)
  Visible { id, owner_id: stored.owner, house: opened }
}

const no_such_house = "We can't find that house."

pub fn is_owner(user: User, visible: Visible) -> Bool { visible.owner_id == user.id }

pub fn owned_house(db: State, user: User, id: Str) -> Visible {
  visible = house(db, user, id)
  if not is_owner(user, visible) { fail calls.forbidden("Only the house's owner can do that.") }
  visible
}

// Only a manager can get a `Staff`, and they may manage any house.
pub fn managed_house(db: State, staff: Staff, id: Str) -> Visible {
  house(db, User.of_staff(staff), id)
}

pub fn save(edit db: State, take visible: Visible) {
  Visible { id, owner_id, house: changed } = take visible
  db.houses.put(id, Private(owner_id, changed))
}

// All the houses that a user may see, oldest first.
pub fn houses(db: State, user: User) -> List<Visible> {
  house_ids(db, user).map(id => house(db, user, id))
}

pub fn house_ids(db: State, user: User) -> List<Text> {
  spec sees_all = user.role >= Role.manager.rank()
  claim every id: Text {
    result.has(id) == (db.houses.row(id) is some(stored) and (stored.owner == user.id or sees_all))
  }

  claim result.strictly_sorted((a, b) => a < b)

  if is_manager(user) {
    db.houses.all().keys()
  } else {
    db.houses.all_with_key(it => it.owner, user.id).keys()
  }
}
