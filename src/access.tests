import server/access_test { Customer }
import server/scenarios { TestClient, anonymous }
import server/two_worlds
import ./account { signed_in }
import ./main { play }
import ./office { Office, bos_house, cost_of, office_of, open_office, rent_call, terms_for }
import ./people { invited }
import ./costs { NewCost }
import ./houses
import ./payouts

// This fails if a user can see or change what's another's, or use what's only for staff. It finds
// each export by itself.
test "each route keeps users apart" with scenarios {
  set_time_limit(5m)
  access_test.run(play, set_up_users, [
    :shared("/_calls/account/join"),
    :shared("/_calls/reset/*"),
  ])
}

// The test above lets a `:shared` route send anything. This one plays a scene twice, changing only
// a secret, and fails if any route then sends an outsider something different.
test "only managers can tell what an owner's email address is" with scenarios {
  set_time_limit(5m)
  two_worlds.run(play, worlds => {
    (admin, (bo, _)) = (signed_in("admin"), invited("bo"))
    _ = worlds.secretly_either(
      owner: admin,
      outsiders: [bo, anonymous()],
      () => admin.post_call(Server.people.invite("Ann", "ann@example.com", :owner)),
      () => admin.post_call(Server.people.invite("Ann", "amy@example.com", :owner)),
    )
    try_to_record_rent([bo, anonymous()], "any-house")
    for person in admin.send(Server.people.list()) {
      for outsider in [bo, anonymous()] {
        expect outsider.send(Server.people.invite_again(person.id)) fails _
      }
    }
  })
}

test "an owner can't tell what goes on at someone else's house" with scenarios {
  set_time_limit(5m)
  two_worlds.run(play, worlds => {
    (firm, bo) = (open_office(), bos_house().owner)
    _ = worlds.secretly(owner: firm.owner, outsiders: [bo, anonymous()], () => {
      fill_book(firm, "ann")
      firm.owner.post_call(Server.payouts.request(firm.house_id, 5))
    })

    try_to_record_rent([bo, anonymous()], firm.house_id)
  })
}

// Above, the house is in both worlds, so its address, its owner or a count of houses could leak.
test "an owner can't tell that someone else has a house" with scenarios {
  set_time_limit(5m)
  two_worlds.run(play, worlds => {
    ((ann, ann_id), oak) = (invited("ann"), bos_house())
    fill_book(oak, "bo")
    _ = worlds.secretly(owner: ann, outsiders: [oak.owner, anonymous()], () => {
      oak.manager.post_call(Server.houses.add(ann_id, terms_for("12 Elm Street")))
    })

    try_to_record_rent([oak.owner, anonymous()], oak.house_id)
    oak.owner.send(Server.payouts.request(oak.house_id, 5))
  })
}

// `two_worlds` can't make up this call's arguments by itself.
fn try_to_record_rent(outsiders: [TestClient], id: Str) {
  for outsider in outsiders { expect outsider.send(rent_call(id, 2, 5)) fails _ }
}

const only_for_managers: List<Text> = [
  "/_calls/people/*",
  "/_calls/costs/record",
  "/_calls/costs/void",
  "/_calls/fee_list/*",
  "/_calls/houses/add",
  "/_calls/houses/change",
  "/_calls/houses/remove",
  "/_calls/payouts/send",
  "/_calls/payouts/mark_transferred",
  "/_calls/receipts/record_rent",
  "/_calls/receipts/record_top_up",
  "/_calls/receipts/void",
  "/_calls/repairs/propose",
  "/_calls/repairs/withdraw",
  "/_calls/repairs/record_deposit",
  "/_calls/repairs/take_back_deposit",
  "/_calls/repairs/enter_bill",
  "/_calls/repairs/take_back_bill",
]

// List what a lower role may use after `except`, so that a route that's added later is refused too.
const only_for_admins = """
  /_calls/people/* except /_calls/people/list /_calls/people/invite /_calls/people/withdraw
  /_calls/people/invite_again /_calls/people/set_disabled
  """

// This is called for each of two users, on one server. If the test can't make an export work, it
// prints a line to add here, and a release waits for that.
fn set_up_users(name: Str) -> Customer {
  (firm, (signed_out, _)) = (office_of(name, terms_for("{name} Street")), invited("old-{name}"))
  expect signed_out.post("/_calls/sign_out", "").status() == 204
  ((clerk, _), (leaver, leaver_id)) =
    (invited("clerk-{name}", :manager), invited("left-{name}", :manager))
  fill_book(firm, name)
  Customer {
    people: [firm.owner],
    staff: [copy firm.manager, copy clerk],  // They may see every user's data.
    staff_only: only_for_managers,
    refused: [(signed_out, "/_calls/account/my_name"), (clerk, only_for_admins)],
    leavers: [(leaver, firm.manager.new_call(Server.people.set_disabled(leaver_id, true)))],
  }
}

fn fill_book(firm: Office, name: Str) {
  firm.top_up(5)
  firm.set_rate(8)
  firm.collect(2_000, note: "{name}'s tenant")
  firm.pay(NewCost { ..cost_of(60), payee: "{name}'s county" })
  firm.owner.send(Server.payouts.request(firm.house_id, 10))
  firm.draw(20)
  firm.manager.send(Server.payouts.send(firm.house_id, 1, "To {name}'s bank"))
  _ = firm.propose("{name}'s gate", 30)
  firm.approve(firm.propose("{name}'s roof", 40))
  porch = firm.propose("{name}'s porch", 50)
  firm.approve(porch)
  firm.pay_deposit(porch, 15)
}
