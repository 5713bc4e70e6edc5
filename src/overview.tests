import test_tabs { css }
import server/scenarios
import ./account { signed_in }
import ./main { play }
import ./office { Office, office_of, office_with_rent, table_rows, terms_for }
import ./people { invited }

with scenarios

// Ann has $750 to draw from Elm Street, and Oak Lane is $80 short. Bo's house has had no rent.
fn busy_office() -> Office {
  firm = office_with_rent()
  firm.draw(100)
  firm.manager.send(Server.payouts.send(firm.house_id, 0, ""))
  firm.draw(250)
  firm.approve(firm.propose("Boiler", 400))

  oak = Office {
    ..firm,
    house_id: firm.manager.send(Server.houses.add(firm.owner_id, terms_for("7 Oak Lane"))),
  }

  oak.collect(450)
  oak.approve(oak.propose("Lock", 30))
  _ = oak.propose("Fence", 900)
  _ = office_of("bo", terms_for("90 Pine Road"))
  firm
}

test "an owner's first screen adds up her own houses, and has her quotes" with test_tabs {
  play(() => {
    tab = busy_office().owner.open_tab("/")
    expect tab.texts(css(".stats dd")) == ["$750.00", "$250.00", "$100.00", "$430.00", "$80.00"]
    expect tab.texts(css(".headline strong")) == ["$750.00", "$0.00"]
    expect tab.texts(css(".to-answer p")) == ["$900.00 · Fence"]
    tab.click("Review Fence")
    expect tab.has_text(css(".verdict"), "no payout left for this to come out of")
    tab.click("Approve")
    tab.click("Request a payout from 12 Elm Street")
    tab.click("Request")
    expect tab.texts(css(".stats dd")) == ["$0.00", "$1,000.00", "$100.00", "$1,330.00", "$980.00"]
  })
}

test "a manager's first screen has every house, and what's waiting" with test_tabs {
  play(() => {
    tab = busy_office().manager.open_tab("/")
    expect tab.texts(css(".stats dd")) == ["$2,350.00", "$3,550.00", "$250.00", "$580.00"]
    expect table_rows(tab) == [
      "7 Oak Lane | ann | $450.00 | $530.00 | $80.00 short | Record $1,550.00",
      "12 Elm Street | ann | $1,900.00 | $900.00 | $750.00 | Paid",
      "90 Pine Road | bo | $0.00 | $500.00 | $500.00 short | Record $2,000.00",
    ]
    expect tab.texts(css(".to-send p")) == ["$250.00 · ann (ann@example.com), since Mar 1"]
    tab.click("To bill (2)")
    expect tab.texts(css(".to-bill p")) == ["$400.00 · Boiler", "$30.00 · Lock"]
    tab.click("With owners (1)")
    expect tab.texts(css(".to-answer p")) == ["$900.00 · Fence"]

    tab.click("Record $1,550.00 for 7 Oak Lane")
    tab.click("Record")
    expect table_rows(tab)[0] == "7 Oak Lane | ann | $2,000.00 | $530.00 | $1,470.00 | Paid"
  })
}

test "a payout that's on hold has its badge right after its words" with test_tabs {
  play(() => {
    firm = office_with_rent()
    firm.draw(1_400)
    firm.draw(100)
    firm.approve(firm.propose("Boiler", 400))
    tab = firm.manager.open_tab("/")
    expect tab.texts(css(".to-send p")) == [
      "$1,400.00 · ann (ann@example.com), since Mar 1 On hold",
      "$100.00 · ann (ann@example.com), since Mar 1",
    ]
    expect tab.texts(css(".to-send p > .badge")) == ["On hold"]
  })
}

test "with no houses, each person is told what comes next" with test_tabs {
  play(() => {
    expect signed_in("admin").open_tab("/").is_visible("Invite an owner")
    expect invited("ann").0.open_tab("/").has_text(css(".empty"), "hasn't added a house for you")
  })
}
