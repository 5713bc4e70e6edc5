// A form that's open as its session ends comes back once the person has signed in again.
import test_tabs { css }
import server/scenarios { anonymous, as_user, wait }
import ./account { end_session, sign_in_again, sign_in_by_form, signed_in }
import ./houses
import ./main { play }
import ./office { cost_of, office_with_rent, open_office }
import ./people { invited }
import ./receipts

with scenarios, test_tabs

test "rent is stopped only if someone recorded a check while the manager was signed out" {
  is_recorded = each(false, true)
  play(() => {
    firm = open_office(fee_rate: 8)
    tab = invited("meg", :manager).0.open_tab("/houses/{firm.house_id}")
    tab.click("Record rent")
    tab.type("Amount", "1000")
    tab.type("Note (optional)", "Check 55")
    end_session(tab, "meg")
    if is_recorded { firm.collect(1_000) }
    sign_in_again(tab, "meg")
    tab.click("Record")
    expect firm.totals().rent == 1_000 and firm.totals().available() == 420
    expect firm.owner.send(Server.receipts.list(firm.house_id))[0].note
      == if is_recorded { "" } else { "Check 55" }
    if is_recorded {
      expect tab.has_text(css(".form-error"), "Check that this isn't the same payment.")
    }
  })
}

test "an approval is stopped once if the figures changed while the owner was signed out" {
  play(() => {
    firm = office_with_rent(fee_rate: 8)
    _ = firm.propose("Roof", 1_000)
    tab = firm.owner.open_tab("/houses/{firm.house_id}")
    tab.click("Review Roof")
    expect tab.has_text(css(".verdict"), "leaves no shortfall")
    end_session(tab, "ann")
    firm.pay(cost_of(1_200))
    sign_in_again(tab, "ann")
    tab.click("Approve")
    expect firm.manager.send(Server.houses.one(firm.house_id)).totals.quotes == 0
    expect tab.has_text(css(".verdict"), "the house would be $860.00 short")
    expect tab.has_text(css(".form-dialog"), "Look again before you approve.")
    tab.click("Approve")
    expect firm.manager.send(Server.houses.one(firm.house_id)).totals.quotes == 1_000
  })
}

test "a bill doesn't replace one that was entered while the manager was signed out" {
  play(() => {
    firm = office_with_rent(fee_rate: 8)
    firm.approve(firm.propose("Roof", 1_000))
    tab = invited("meg", :manager).0.open_tab("/houses/{firm.house_id}")
    tab.click("Enter bill for Roof")
    tab.type("Amount billed", "1000")
    end_session(tab, "meg")
    firm.bill(0, 1_300)
    sign_in_again(tab, "meg")
    tab.click("Save bill")
    expect firm.totals().bills == 1_300
    expect tab.has_text(css(".form-dialog"), "takes the place of the bill of $1,300.00")
    tab.click("Save bill")
    expect firm.totals().bills == 1_000
  })
}

type WayBack = after_a_wrong_password | in_another_tab | twice | after_a_press | from_a_question

test "however the manager comes to sign in again, their first press is stopped" {
  way = each(WayBack.all)
  play(() => {
    (firm, (meg, _)) = (open_office(), invited("meg", :manager))
    tab = meg.open_tab("/")
    tab.click("Record $2,000.00 for 12 Elm Street")
    tab.type("Amount", if way is :from_a_question { "2500" } else { "1000" })
    tab.type("Note (optional)", "Check 55")
    if way is :from_a_question { tab.click("Record") }
    if way is :after_a_press {
      tab.set_network(:offline)
      signed_in("meg").send(Server.account.change_password("a-password", "another-password"))
      tab.click("Record")
      tab.set_network(:ok)
      wait(10s)
    } else {
      end_session(tab, "meg")
    }

    firm.collect(1_000)
    if way is :after_a_wrong_password { sign_in_by_form(tab, "meg", "a-wrong-one") }
    sign_in_again(if way is :in_another_tab { meg.open_tab("/") } else { tab }, "meg")
    if way is :twice {
      signing_in = Server.account.sign_in("meg@example.com", "another-password")
      phone = as_user("megs-phone").with_login(anonymous().post_call(signing_in))
      phone.send(Server.account.change_password("another-password", "a-password"))
      wait(5s)
      sign_in_by_form(tab, "meg", "a-password")
    }

    wait(5s)
    tab.click(if way is :from_a_question { "Record anyway" } else { "Record" })
    expect tab.has_text(css(".form-error"), "Check that this isn't the same payment.")
    expect firm.totals().rent == 1_000
  })
}
