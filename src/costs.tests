import test_tabs { css }
import server/scenarios { becomes_true }
import ./book { day }
import ./houses
import ./main { play }
import ./office { Office, cost_of, office_with_rent, open_office, sum_lines, table_rows }
import ./payouts
import ./people { invited }
import ./races { race, race_two_managers }
import ./repairs

with scenarios

test "a cost is accepted though it leaves a shortfall, and holds a payout until it's voided" {
  play(() => {
    firm = office_with_rent(fee_rate: 8)
    Office { manager, owner, house_id, .. } = firm
    firm.draw(1_340)
    firm.pay(cost_of(1_900))
    expect firm.totals().balance() == -60 and firm.totals().shortfall() == 560
    expect owner.send(Server.payouts.list(house_id))[0].is_on_hold
    expect manager.send(Server.payouts.send(house_id, 0, "")) fails e
      and e.message.contains("on hold")
    firm.top_up(560)
    expect firm.totals().fees == 160 and firm.totals().shortfall() == 0

    for _ in 0..2 { manager.send(Server.costs.void(house_id, 0)) }
    expect owner.send(Server.costs.list(house_id)).map(it => it.is_void) == [true]
    expect firm.totals().balance() == 2_400 and firm.totals().available() == 560
    manager.send(Server.payouts.send(house_id, 0, ""))
  })
}

test "a cost is only taken for a repeat if it's just like one that still counts" {
  play(() => {
    firm = open_office()
    tax = NewCost { ..cost_of(1_900), note: "First half" }
    firm.pay(tax)
    for same in [
      tax,
      NewCost { ..tax, payee: " lake county" },
      NewCost { ..tax, note: "FIRST HALF " },
    ] {
      expect firm.pay(same) fails e and e.message == already_recorded
    }

    firm.manager.send(Server.costs.void(firm.house_id, 0))
    firm.pay(tax)
    firm.pay(NewCost { ..tax, kind: :utilities })
    firm.pay(NewCost { ..tax, payee: "Cook County" })
    firm.pay(NewCost { ..tax, amount: 1_900.01 })
    firm.pay(NewCost { ..tax, date: day("2027-02-28") })
    firm.pay(NewCost { ..tax, note: "Second half" })
    expect firm.totals().costs == 11_400.01
  })
}

test "a cost can't be dated tomorrow, or over ten years back" {
  play(() => {
    firm = open_office()
    for date in ["2027-03-02", "2016-12-31"] {
      expect firm.pay(NewCost { ..cost_of(1_900), date: day(date) }) fails e and e.kind is :invalid
    }

    firm.pay(NewCost { ..cost_of(1_900), date: day("2017-01-01") })
  })
}

test "an owner can't record or void a cost, and sees only her own houses'" {
  play(() => {
    (firm, (bo, _)) = (open_office(), invited("bo"))
    Office { manager, owner, house_id, .. } = firm
    firm.pay(cost_of(50))
    expect owner.send(Server.costs.record(house_id, cost_of(5))) fails e and e.kind is :forbidden
    expect owner.send(Server.costs.void(house_id, 0)) fails e and e.kind is :forbidden
    expect bo.send(Server.costs.list(house_id)) fails e and e.kind is :not_found
    expect manager.send(Server.costs.void(house_id, each(-1, 1))) fails e and e.kind is :not_found
    expect owner.send(Server.costs.list(house_id)).map(it => it.amount) == [50]
  })
}

test "a house with a cost isn't removed until that's voided" {
  play(() => {
    firm = open_office()
    Office { manager, house_id, .. } = firm
    firm.pay(NewCost { ..cost_of(50), kind: :utilities })
    expect not manager.send(Server.houses.one(house_id)).may_remove
    expect manager.send(Server.houses.remove(house_id)) fails e
      and e.message.contains("has entries")
    manager.send(Server.costs.void(house_id, 0))
    manager.send(Server.houses.remove(house_id))
  })
}

test "two managers who record the same cost at once record it once" {
  play(() => {
    firm = open_office()
    _ = race_two_managers(firm, Server.costs.record(firm.house_id, cost_of(400)))
    expect firm.totals().costs == 400
  })
}

test "a payout that's sent as a cost arrives either goes first or is put on hold" {
  play(() => {
    firm = office_with_rent(fee_rate: 8)
    firm.draw(1_340)
    replies = race([
      (firm.manager, Server.costs.record(firm.house_id, cost_of(1))),
      (firm.manager, Server.payouts.send(firm.house_id, 0, "")),
    ])
    is_held = replies[1].contains("can only spare $1,339.00")
    expect firm.totals().costs == 1 and firm.totals().sent == if is_held { 0 } else { 1_340 }
  })
}

// ## Through the page

test "a manager records a cost and voids it, and its owner sees both" with test_tabs {
  play(() => {
    firm = office_with_rent(fee_rate: 8)
    desk = firm.manager.open_tab("/houses/{firm.house_id}?tab=costs")
    expect desk.is_visible("No cost has been recorded yet.")
    desk.click("Record a cost")
    expect desk.texts(css(".form-dialog option"))
      == ["Choose one", "Property tax", "Insurance", "Utilities", "Association dues"]
    desk.type("Paid to", "Lake County")
    desk.type("Amount", "1,900")
    desk.type("Paid on", "2027-02-26")
    desk.type("Note (optional)", "First half")
    desk.click("Record")
    expect desk.count(css(".field-error")) == 1 and firm.totals().costs == 0
    desk.type("Kind", "Property tax")
    desk.click("Record")

    tab = firm.owner.open_tab("/houses/{firm.house_id}?tab=costs")
    row = "Property tax | Feb 26, 2027 | Lake County | First half | $1,900.00"
    expect table_rows(tab) == [row] and not tab.is_visible("Record a cost")
    expect sum_lines(tab)[1..3] == ["Management fees −$160.00", "Running costs −$1,900.00"]
    expect sum_lines(tab)[5] == "In hand −$60.00" and sum_lines(tab).last() == "Shortfall −$560.00"

    desk.click("Void $1,900.00")
    desk.click("Void it")
    tab.reload()
    expect table_rows(tab) == ["{row} | Voided"]
    expect sum_lines(tab)[2..5] == ["Repair bills $0.00", "Payouts sent $0.00", "In hand $1,840.00"]
  })
}

test "a cost changes what an owner is shown before approving" with test_tabs {
  play(() => {
    firm = office_with_rent(fee_rate: 8)
    seen = firm.preview(firm.propose("Boiler", 1_000))
    tab = firm.owner.open_tab("/houses/{firm.house_id}")
    tab.click("Review Boiler")
    expect tab.texts(css(".outlook strong")) == ["$1,340.00", "$340.00"]

    firm.pay(NewCost { ..cost_of(400), kind: :insurance, payee: "Acme Mutual" })
    expect firm.owner.send(Server.repairs.approve(firm.house_id, seen)) fails e
      and e.message.starts_with("The figures have changed")
    expect becomes_true(15s, () => tab.has_text(css(".verdict"), "would be $60.00 short"))
    expect tab.texts(css(".outlook strong")) == ["$940.00", "$0.00"]
    expect tab.texts(css(".if-approved figcaption span"))
      == ["Reserve $500.00", "Repairs $940.00 of $1,000.00", "Short $60.00"]
  })
}
