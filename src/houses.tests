import test_tabs { css }
import server/scenarios { anonymous }
import ./main { play }
import ./office { Office, open_office, terms_for }
import ./people { invited }

test "an owner's list has only their houses, and a manager's has all" with scenarios, test_tabs {
  play(() => {
    (Office { manager, ann, .. }, (_, bo_id)) = (open_office(), invited("bo"))
    _ = manager.send(Server.houses.add(bo_id, terms_for("7 Oak Lane")))
    expect ann.open_tab("/").texts(css(".address")) == ["12 Elm Street"]
    expect manager.open_tab("/").texts(css(".address")) == ["12 Elm Street", "7 Oak Lane"]
    expect anonymous().send(Server.houses.list()) fails e and e.kind is :signed_out
  })
}

test "only a manager adds a house, and only for someone who has an account" with scenarios {
  play(() => {
    Office { manager, ann, ann_id, .. } = open_office()
    terms = terms_for("7 Oak Lane")
    expect ann.send(Server.houses.add(ann_id, terms)) fails e and e.kind is :forbidden
    expect manager.send(Server.houses.add("nobody", terms)) fails e
      and e.message == "Choose an owner."
  })
}
