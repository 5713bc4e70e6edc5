// A form that's open as its session ends comes back once the person has signed in again.
import test_tabs { css }
import server/scenarios
import ./account { end_session, sign_in_again }
import ./houses
import ./main { play }
import ./office { cost_of, office_with_rent, open_office }
import ./people { invited }
import ./receipts

with scenarios, test_tabs

test "rent is stopped only if someone recorded a check while the manager was signed out" {
  is_recorded = each(false, true)
  play(() => {
    firm = open_office(fee_rate: 8)
    tab = invited("meg", :manager).0.open_tab("/houses/{firm.elm}")
    tab.click("Record rent")
    tab.type("Amount", "1000")
    tab.type("Note (optional)", "Check 55")
    end_session(tab, "meg")
    if is_recorded { firm.collect(1_000) }
    sign_in_again(tab, "meg")
    tab.click("Record")
    expect firm.totals().rent == 1_000 and firm.totals().available() == 420
    expect firm.ann.send(Server.receipts.list(firm.elm))[0].note
      == if is_recorded { "" } else { "Check 55" }
    if is_recorded {
      expect tab.has_text(css(".form-error"), "Check that this isn't the same payment.")
    }
  })
}

test "an approval is stopped once if the figures changed while the owner was signed out" {
  play(() => {
    firm = office_with_rent(fee_rate: 8)
    _ = firm.propose("Roof", 1_000)
    tab = firm.ann.open_tab("/houses/{firm.elm}")
    tab.click("Review Roof")
    expect tab.has_text(css(".verdict"), "leaves no shortfall")
    end_session(tab, "ann")
    firm.pay(cost_of(1_200))
    sign_in_again(tab, "ann")
    tab.click("Approve")
    expect firm.manager.send(Server.houses.one(firm.elm)).totals.quotes == 0
    expect tab.has_text(css(".verdict"), "the house would be $860.00 short")
    expect tab.has_text(css(".form-dialog"), "Look again before you approve.")
    tab.click("Approve")
    expect firm.manager.send(Server.houses.one(firm.elm)).totals.quotes == 1_000
  })
}

test "a bill doesn't replace one that was entered while the manager was signed out" {
  play(() => {
    firm = office_with_rent(fee_rate: 8)
    firm.approve(firm.propose("Roof", 1_000))
    tab = invited("meg", :manager).0.open_tab("/houses/{firm.elm}")
    tab.click("Enter bill for Roof")
    tab.type("Amount billed", "1000")
    end_session(tab, "meg")
    firm.bill(0, 1_300)
    sign_in_again(tab, "meg")
    tab.click("Save bill")
    expect firm.totals().bills == 1_300
    expect tab.has_text(css(".form-dialog"), "takes the place of the bill of $1,300.00")
    tab.click("Save bill")
    expect firm.totals().bills == 1_000
  })
}
