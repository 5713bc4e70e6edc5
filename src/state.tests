// These tests break each rule in `State.rules` on purpose. The mutations never do, so nothing else
// would notice if a rule were weakened or removed.
import ./book { busy_book }

fn elm_street() -> House {
  House { address: "12 Elm Street", monthly_rent: 2_000, book: busy_book() }
}

// Returns whether the rules let `user_id` make this edit, starting from a State in which Ann owns
// one house. Meg is a manager.
fn is_allowed(user_id: Str, make_edit: fn(edit State)) -> Bool {
  var before = State {}
  before.houses.insert("elm", Private("ann", elm_street()))
  role = if user_id == "meg" { Role.manager } else { Role.owner }
  var after = copy before, tx = saved_state.fake_tx(user_id, Moment.epoch(), role.rank())
  make_edit(edit after)
  saved_state.run_rules(before, after, edit tx)
  tx.broken_rule is none
}

test "only a manager can set someone else's name" {
  expect is_allowed(each("ann", "meg"), current => current.names.put("ann", "Ann"))
  expect not is_allowed("bo", current => current.names.put("ann", "Ann"))
}

test "a house never changes owner" {
  bos_house = Private("bo", elm_street())
  expect not is_allowed(each("ann", "bo", "meg"), current => current.houses.put("elm", bos_house))
}
