// The management fee: a house's rate, and what that takes from its rent.
import calls { Edit }
import test_tabs { css }
import server/scenarios
import ./houses { Terms }
import ./main { play }
import ./office { open_office }

with scenarios

// ## The rate

test "a manager gives a new house a rate, which its owner sees and can't change" with test_tabs {
  play(() => {
    firm = open_office()
    desk = firm.manager.open_tab("/")
    desk.click("Add a house")
    desk.type("Address", "7 Oak Lane")
    desk.type(css("[role=combobox]"), "ann")
    desk.press("enter")
    desk.type("Monthly rent", "2000")
    desk.type("Standing reserve", "500")
    desk.type("Management fee", "8")
    desk.click("Add house")

    tab = firm.ann.open_tab("/")
    tab.click("7 Oak Lane")
    expect tab.is_visible("Owned by ann · $2,000.00 a month · 8% management fee")
    change = Edit.of(firm.terms(), Terms { ..firm.terms(), fee_rate: 1 })
    expect firm.ann.send(Server.houses.change(firm.elm, change)) fails e and e.kind is :forbidden
  })
}

test "the form takes a rate from 0% to 50%, with two decimals at most" with test_tabs {
  play(() => {
    firm = open_office(fee_rate: 8)
    desk = firm.manager.open_tab("/houses/{firm.elm}")
    for rate in ["0", "50", "8.25"] {
      desk.click("Edit house")
      desk.type("Management fee", rate)
      desk.click("Save")
      expect desk.has_text(css("main > header"), " · {rate}% management fee")
    }

    desk.click("Edit house")
    for rate in ["50.01", "-1", "8.255"] {
      desk.type("Management fee", rate)
      desk.click("Save")
      reason = if rate == "8.255" { "at most 2 decimal places" } else { "from 0% to 50%" }
      expect desk.has_text(css(".field-error"), reason)
      expect firm.terms().fee_rate == 8.25
    }
  })
}

test "the server refuses any other rate, whatever the page does" {
  play(() => {
    firm = open_office()
    rate = each("0", "50", "8.25", "50.01", "-1", "8.255")
    terms =
      `{"address": "7 Oak Lane", "monthly_rent": 2000, "reserve": 0, "fee_rate": ` + rate + "}"
    reply = firm.manager.post(
      "/_calls/houses/add",
      "\{\"owner_id\": \"{firm.ann_id}\", \"terms\": {terms}}",
    )
    expect reply.status() == if rate is "0" | "50" | "8.25" { 200 } else { 400 }
  })
}
