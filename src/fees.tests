// The management fee: a house's rate, and what that takes from its rent.
import calls { Edit }
import test_tabs { css }
import server/scenarios
import ../share/money { Amount }
import ./houses { Terms }
import ./main { play }
import ./office { confirming, office_with_rent, open_office, sum_lines, table_rows }
import ./payouts
import ./races { count_accepted, race }
import ./receipts

with scenarios

// ## The rate

test "a manager gives a new house a rate, which its owner sees and can't change" with test_tabs {
  play(() => {
    firm = open_office()
    desk = firm.manager.open_tab("/")
    desk.click("Add a house")
    desk.type("Address", "7 Oak Lane")
    desk.type(css("[role=combobox]"), "ann")
    desk.press("enter")
    desk.type("Monthly rent", "2000")
    desk.type("Standing reserve", "500")
    desk.type("Management fee", "8")
    desk.click("Add house")

    tab = firm.owner.open_tab("/")
    tab.click("7 Oak Lane")
    expect tab.is_visible("Owned by ann · $2,000.00 a month · 8% management fee")
    change = Edit.of(firm.terms(), Terms { ..firm.terms(), fee_rate: 1 })
    expect firm.owner.send(Server.houses.change(firm.house_id, change)) fails e
      and e.kind is :forbidden
  })
}

test "the form takes a rate from 0% to 50%, with two decimals at most" with test_tabs {
  play(() => {
    firm = open_office(fee_rate: 8)
    desk = firm.manager.open_tab("/houses/{firm.house_id}")
    for rate in ["0", "50", "8.25"] {
      desk.click("Edit house")
      desk.type("Management fee", rate)
      desk.click("Save")
      expect desk.has_text(css("main > header"), " · {rate}% management fee")
    }

    desk.click("Edit house")
    for rate in ["50.01", "-1", "8.255"] {
      desk.type("Management fee", rate)
      desk.click("Save")
      reason = if rate == "8.255" { "at most 2 decimal places" } else { "from 0% to 50%" }
      expect desk.has_text(css(".field-error"), reason)
      expect firm.terms().fee_rate == 8.25
    }
  })
}

test "the server refuses any other rate, whatever the page does" {
  play(() => {
    firm = open_office()
    rate = each("0", "50", "8.25", "50.01", "-1", "8.255")
    terms =
      `{"address": "7 Oak Lane", "monthly_rent": 2000, "reserve": 0, "fee_rate": ` + rate + "}"
    reply = firm.manager.post(
      "/_calls/houses/add",
      "\{\"owner_id\": \"{firm.owner_id}\", \"terms\": {terms}}",
    )
    expect reply.status() == if rate is "0" | "50" | "8.25" { 200 } else { 400 }
  })
}

// ## What it takes

test "the fee comes off the money in hand, and can't be drawn" with test_tabs {
  play(() => {
    firm = office_with_rent(fee_rate: 8)
    tab = firm.owner.open_tab("/houses/{firm.house_id}?tab=receipts")
    expect table_rows(tab) == ["Rent for March 2027 | Mar 1, 2027 | $2,000.00 | $160.00"]
    expect sum_lines(tab) == [
      "Rent collected to date $2,000.00",
      "Management fees −$160.00",
      "Repair bills $0.00",
      "Payouts sent $0.00",
      "In hand $1,840.00",
      "Standing reserve −$500.00",
      "Approved quotes $0.00",
      "Free to draw $1,340.00",
    ]
    expect firm.draw(1_340.01) fails e and e.message.contains("more than the $1,340.00")
    firm.draw(1_340)
  })
}

test "of two requests that arrive together, and only fit before the fee, one is accepted" {
  play(() => {
    firm = office_with_rent(fee_rate: 8)
    replies = race([
      (firm.owner, Server.payouts.request(firm.house_id, 700)),
      (firm.owner, Server.payouts.request(firm.house_id, 701)),
    ])
    expect count_accepted(replies) == 1
    expect firm.totals().requested == 700 or firm.totals().requested == 701
  })
}

test "each fee is rounded down, and what's due goes by what the tenant paid" with test_tabs {
  play(() => {
    firm = open_office(fee_rate: 8.25)
    firm.collect(1_234.57)
    firm.collect(765.43)
    house = firm.owner.send(Server.houses.one(firm.house_id))
    expect house.rent_due == 0 and house.totals.available() == 1_335.01
    warning = confirming(confirmed => firm.collect(0.01, confirmed: confirmed)) else ""
    expect warning.starts_with("March 2027 already has $2,000.00.")

    tab = firm.owner.open_tab("/houses/{firm.house_id}?tab=receipts")
    expect table_rows(tab) == [
      "Rent for March 2027 | Mar 1, 2027 | $0.01 | $0.00",
      "Rent for March 2027 | Mar 1, 2027 | $765.43 | $63.14",
      "Rent for March 2027 | Mar 1, 2027 | $1,234.57 | $101.85",
    ]
    tab.click("Statement")
    expect table_rows(tab) == [
      "Rent | Mar 1, 2027 | $1,234.57 | $1,234.57",
      "Rent | Mar 1, 2027 | $765.43 | $2,000.00",
      "Rent | Mar 1, 2027 | $0.01 | $2,000.01",
      "Management fee | Mar 1, 2027 | On $1,234.57 of rent | −$101.85 | $1,898.16",
      "Management fee | Mar 1, 2027 | On $765.43 of rent | −$63.14 | $1,835.02",
    ]
  })
}

test "a fee is taken from a house that's short, and a top-up bears none" with test_tabs {
  play(() => {
    firm = open_office(fee_rate: 8)
    firm.collect(100)
    expect firm.totals().shortfall() == 408
    firm.top_up(408)
    expect table_rows(firm.owner.open_tab("/houses/{firm.house_id}?tab=receipts")) == [
      "Owner's top-up | Mar 1, 2027 | $408.00",
      "Rent for March 2027 | Mar 1, 2027 | $100.00 | $8.00",
    ]
    expect firm.totals().fees == 8 and firm.totals().shortfall() == 0
  })
}

test "a new rate changes no earlier fee, and voiding a receipt cancels its own" {
  play(() => {
    firm = office_with_rent(fee_rate: 8)
    firm.set_rate(10)
    expect firm.totals().fees == 160 and firm.totals().available() == 1_340
    firm.collect(2_000, for_month: "2027-04")
    expect firm.totals().fees == 360 and firm.totals().available() == 3_140
    firm.manager.send(Server.receipts.void(firm.house_id, 0))
    expect firm.totals().fees == 200 and firm.totals().available() == 1_300
    firm.collect(2_000)
    expect firm.totals().fees == 400 and firm.totals().available() == 3_100
  })
}

test "rent bears the rate when it's saved, and not the one when its form opened" with test_tabs {
  play(() => {
    firm = open_office(fee_rate: 8)
    desk = firm.manager.open_tab("/houses/{firm.house_id}")
    desk.click("Record rent")
    firm.set_rate(10)
    desk.click("Record")
    expect firm.totals().fees == 200
  })
}

test "a receipt isn't taken for a new one because the rate has changed" {
  play(() => {
    firm = open_office(fee_rate: 8)
    firm.collect(100)
    firm.set_rate(10)
    expect firm.collect(100) fails e and e.message.contains("already been recorded")
  })
}

// ## Forecasts

test "an owner is told what the rent would leave after its fee" with test_tabs {
  play(() => {
    firm = open_office(fee_rate: 8)
    _ = firm.propose("Roof", 3_400)
    tab = firm.owner.open_tab(each("/", "/houses/{firm.house_id}"))
    expect tab.texts(css(".rent-due"))
      == ["$2,000.00 of March's rent hasn't come in. With it, there would be $1,340.00 to draw."]
    tab.click("Review Roof")
    expect tab.has_text(css(".verdict"), "$3,900.00 short. 3 months' rent would cover that")
    expect tab.has_text(css(".review .rent-due"), "the house would still be $2,060.00 short.")
  })
}

test "a forecast puts the present rate on just the rent that's still due" with test_tabs {
  play(() => {
    firm = open_office(fee_rate: 8)
    firm.collect(1_000)
    firm.set_rate(10)
    expect firm.owner.open_tab("/").has_text(css(".rent-due"), "there would be $1,320.00 to draw.")
    firm.collect(1_000, note: "The rest")
    expect firm.totals().available() == 1_320
  })
}

test "a month's rent covers a shortfall only as far as what's left after its fee" with test_tabs {
  quote: Amount = each(1_340, 1_340.01)
  period = if quote == 1_340 { "A month's" } else { "2 months'" }
  play(() => {
    firm = open_office(fee_rate: 8)
    _ = firm.propose("Roof", quote)
    tab = firm.owner.open_tab("/")
    tab.click("Review Roof")
    expect tab.has_text(css(".verdict"), "{period} rent would cover that")
  })
}
