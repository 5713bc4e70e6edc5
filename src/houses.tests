import test_tabs { css }
import server/scenarios { anonymous, start }
import ../share/money { Amount }
import ./book { day }
import ./main { play }
import ./office {
  Office, bos_house, office_of, office_with_rent, open_office, sum_lines, table_rows, terms_for,
}
import ./people { invited }
import ./overview

test "an owner's list has only their houses, and a manager's has all" with scenarios, test_tabs {
  play(() => {
    (Office { manager, owner, .. }, _) = (open_office(), bos_house())
    expect owner.open_tab("/").texts(css(".address")) == ["12 Elm Street"]
    expect manager.open_tab("/").texts(css(".address")) == ["7 Oak Lane", "12 Elm Street"]
    expect anonymous().send(Server.overview.list()) fails e and e.kind is :signed_out
  })
}

test "only a manager adds a house, and only for someone who has an account" with scenarios {
  play(() => {
    Office { manager, owner, owner_id, .. } = open_office()
    terms = terms_for("7 Oak Lane")
    expect owner.send(Server.houses.add(owner_id, terms)) fails e and e.kind is :forbidden
    expect manager.send(Server.houses.add("nobody", terms)) fails e
      and e.message == "Choose an owner."
  })
}

test "a manager adds a house, changes its reserve, and removes it" with scenarios, test_tabs {
  play(() => {
    tab = open_office().manager.open_tab("/")
    tab.click("Add a house")
    tab.type("Address", "7 Oak Lane")
    tab.type(css("[role=combobox]"), "ann")
    tab.press("enter")
    tab.type("Monthly rent", "1850")
    tab.type("Standing reserve", "-1")
    tab.click("Add house")
    expect tab.is_visible("Enter an amount from $0 to $1,000,000.")
    tab.type("Standing reserve", "400")
    tab.click("Add house")
    expect tab.is_visible("Owned by ann · $1,850.00 a month · 0% management fee")
    expect sum_lines(tab).last() == "Shortfall −$400.00"
    expect tab.has_text(css(".rent-due"), "With it, there would be $1,450.00 to draw.")

    tab.click("Edit house")
    tab.type("Standing reserve", "2000")
    tab.click("Save")
    expect tab.has_text(css(".rent-due"), "With it, the house would still be $150.00 short.")

    tab.click("Edit house")
    tab.click("Remove this house")
    tab.click("Remove")
    expect tab.texts(css(".address")) == ["12 Elm Street"]
  })
}

test "a house with no rent is vacant, and only a top-up can cover its shortfall"
    with scenarios, test_tabs {
  play(() => {
    firm = office_with_rent(fee_rate: 8).managed_by("meg")
    desk = firm.manager.open_tab("/houses/{firm.house_id}")
    desk.click("Edit house")
    desk.type("Monthly rent", "0")
    desk.click("Save")
    expect desk.is_visible("Owned by ann · Vacant · 8% management fee")
    desk.visit("/")
    expect table_rows(desk) == ["12 Elm Street | ann | $1,840.00 | $500.00 | $1,340.00 | Vacant"]

    _ = firm.propose("Roof", 1_500)
    tab = firm.owner.open_tab("/")
    tab.click("Review Roof")
    expect tab.texts(css(".verdict")) == [
      "Approving takes $1,340.00 off March's payout, and the house would be $160.00 short. It's vacant, so you'd need to send your manager a top-up.",
    ]
  })
}

test "a house can't be given the address of its owner's other house" with scenarios, test_tabs {
  play(() => {
    Office { manager, owner_id, .. } = open_office()
    oak = manager.send(Server.houses.add(owner_id, terms_for("7 oak lane")))
    tab = manager.open_tab("/houses/{oak}")
    tab.click("Edit house")
    tab.type("Address", "12 elm street ")
    tab.click("Save")
    expect tab.has_text(css(".form-dialog"), already_added)
    tab.type("Address", "7 Oak Lane")
    tab.click("Save")
    expect tab.texts(css("h1")) == ["7 Oak Lane"]

    // A house that's sold gets a new book under its new owner.
    _ = office_of("bo", terms_for("12 Elm Street"))
  })
}

test "an owner can't change their house, or open someone else's" with scenarios, test_tabs {
  play(() => {
    (Office { owner, house_id, .. }, (bo, _)) = (open_office(), invited("bo"))
    terms = terms_for("12 Elm Street")
    no_reserve = Edit.of(terms, Terms { ..terms, reserve: 0 })
    expect not owner.open_tab("/houses/{house_id}").is_visible("Edit house")
    expect owner.send(Server.houses.change(house_id, no_reserve)) fails e and e.kind is :forbidden
    expect owner.send(Server.houses.remove(house_id)) fails e and e.kind is :forbidden
    expect bo.open_tab("/houses/{house_id}").is_visible("We can't find that house.")
  })
}

test "an invitation isn't deleted while its owner has a house" with scenarios {
  play(() => {
    manager = open_office().manager
    manager.send(Server.people.invite("Cy", "cy@example.com", :owner))
    everyone = manager.send(Server.people.list())
    cy = everyone.first_where(person => person.is_invited) else panic("Cy was just invited")
    oak = manager.send(Server.houses.add(cy.id, terms_for("7 Oak Lane")))
    expect manager.send(Server.people.withdraw(cy.id)) fails e and e.message.contains("own a house")
    manager.send(Server.houses.remove(oak))
    manager.send(Server.people.withdraw(cy.id))
  })
}

test "each part of a house's bar is as wide as its amount" with scenarios, test_tabs {
  play(() => {
    firm = office_with_rent()
    firm.draw(250)
    firm.approve(firm.propose("Boiler", 400))
    tab = firm.owner.open_tab("/houses/{firm.house_id}")
    drawn = ["reserve", "repairs", "requested", "available"].map(purpose => {
      part = css("rect.for-{purpose}")
      "{tab.attribute(part, "width") else ""} from {tab.attribute(part, "x") else ""}"
    })

    expect drawn == ["25% from 0%", "20% from 25%", "12.5% from 45%", "42.5% from 57.5%"]
  })
}

test "the bar's key says how much of the reserve or the repairs is covered"
    with scenarios, test_tabs {
  play(() => {
    firm = open_office()
    firm.approve(firm.propose("Roof", 1_400))
    var keys = List<Text>()
    for amount in [Amount(300), 800, 800] {
      firm.collect(amount, note: "Check {keys.size}")
      keys.push(firm.owner.open_tab("/").texts(css("figcaption span")).join(" | "))
    }

    expect keys == [
      "Reserve $300.00 of $500.00 | Short $1,600.00",
      "Reserve $500.00 | Repairs $600.00 of $1,400.00 | Short $800.00",
      "Reserve $500.00 | Repairs $1,400.00",
    ]
  })
}

test "a month begins by the office's clock, and not by UTC" with scenarios {
  play(() => {
    firm = office_with_rent()
    start(["TZ=HST10"])
    house = firm.owner.send(Server.houses.one(firm.house_id))
    expect house.today == day("2027-02-28") and house.rent_due == 2_000
  })
}
