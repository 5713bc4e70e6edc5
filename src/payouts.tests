import test_tabs { css }
import server/scenarios { becomes_true, kill, start, wait }
import ./account
import ./main { play }
import ./office { Office, cost_of, office_with_rent, sum_lines, table_rows }
import ./people { invited }
import ./races { count_accepted, race }
import ./receipts

with scenarios

test "an owner requests payouts, and a manager sends one while she cancels another" with test_tabs {
  play(() => {
    Office { manager, owner, house_id, .. } = office_with_rent()
    tab = owner.open_tab("/houses/{house_id}?tab=payouts")
    tab.click("Request a payout")
    tab.type("Amount", "1500.01")
    tab.click("Request")
    expect tab.is_visible("That's more than the $1,500.00 that you can draw now.")
    tab.type("Amount", "1100")
    tab.click("Request")
    tab.click("Request a payout")
    tab.click("Request")
    expect tab.is_disabled("Request a payout") and not tab.is_visible("Send $400.00")
    expect sum_lines(tab)[6..] == ["Payouts requested −$1,500.00", "Free to draw $0.00"]

    desk = manager.open_tab("/houses/{house_id}?tab=payouts")
    desk.click("Send $1,100.00")
    desk.type("Reference (optional)", "ACH 881")
    desk.click("Mark as sent")
    expect desk.is_visible(
      "It's marked as sent. Now transfer $1,100.00 to ann (ann@example.com), if it's still under “Transfers to make”."
    )
    tab.click("Cancel $400.00")
    tab.click("Cancel payout")
    expect table_rows(tab) == [
      "Mar 1, 2027 | Canceled Mar 1, 2027 | $400.00",
      "Mar 1, 2027 | Sent Mar 1, 2027 | ACH 881 | $1,100.00",
    ]
    expect sum_lines(tab)[2..4] == ["Payouts sent −$1,100.00", "In hand $900.00"]
    expect tab.texts(css(".headline strong")) == ["$400.00"]
  })
}

test "a manager is reminded of a transfer until they dismiss that" with test_tabs {
  play(() => {
    firm = office_with_rent()
    firm.draw(1_100)
    desk = firm.manager.open_tab("/")
    desk.click("Send $1,100.00")
    desk.click("Mark as sent")
    wait(2m)
    expect desk.is_visible(
      "It's marked as sent. Now transfer $1,100.00 to ann (ann@example.com), if it's still under “Transfers to make”."
    )
    desk.click("Dismiss")
    expect not desk.screen().contains("Now transfer")
  })
}

test "a manager is shown the email address of whom to pay, whatever her name" with test_tabs {
  play(() => {
    firm = office_with_rent()
    _ = firm.owner.send(Server.account.rename(calls.Edit.of("ann", "Admin")))
    firm.draw(500)
    desk = firm.manager.open_tab(each("/", "/houses/{firm.house_id}?tab=payouts"))
    desk.click("Send $500.00")
    expect desk.texts(css(".form-dialog h2")) == ["Send $500.00 to Admin (ann@example.com)"]
    expect firm.owner.send(Server.account.emails()).values() == ["ann@example.com"]
  })
}

test "of five requests that arrive together, only those that fit are accepted" {
  play(() => {
    firm = office_with_rent()
    another = Server.payouts.request(firm.house_id, 600, is_another: true)
    expect count_accepted(race(List.filled(5, (firm.owner, another)))) == 2
    expect firm.totals().requested == 1_200
  })
}

test "an owner is asked before an equal request is added, and may still have it" with test_tabs {
  play(() => {
    firm = office_with_rent()
    firm.draw(500)
    firm.draw(500)
    tab = firm.owner.open_tab("/houses/{firm.house_id}")
    tab.click("Request a payout")
    tab.click("Request")
    expect tab.is_visible("$500.00 has already been requested 2 times for this house.")

    is_wanted = each(false, true)
    tab.click(if is_wanted { "Request another" } else { "No, that's all" })
    expect firm.totals().requested == if is_wanted { 1_500 } else { 1_000 }
    expect tab.is_visible("Your manager has your request.") == is_wanted
    expect tab.count(css(".form-dialog")) == 0
  })
}

test "a payout stops counting as a repeat once it's canceled, or a week after it's sent" {
  play(() => {
    Office { manager, owner, house_id, .. } = office_with_rent()
    request = Server.payouts.request(house_id, 100)
    owner.send(request)
    owner.send(Server.payouts.cancel(house_id, 0))
    owner.send(request)
    manager.send(Server.payouts.send(house_id, 1, ""))
    wait(144h)
    expect owner.send(request) fails e and e.code == refusals.repeated_request
    wait(24h)
    owner.send(request)
  })
}

test "a request that another device overtakes is told what's left" with test_tabs {
  play(() => {
    firm = office_with_rent()
    phone = firm.owner.open_tab("/houses/{firm.house_id}")
    phone.click("Request a payout")
    phone.set_network(:late_request(2s))
    phone.click("Request")
    firm.draw(1_000)
    expect becomes_true(
      10s,
      () => phone.is_visible("That's more than the $500.00 that you can draw now."),
    )
    expect firm.totals().requested == 1_000
  })
}

test "a request is saved once, even if the server crashes or its disk fails" {
  play(() => {
    firm = office_with_rent()
    same_call = firm.owner.with_header("idempotency-key", "first-request")
    _ = simulate(() => same_call.post_call(Server.payouts.request(firm.house_id, 600)))
    same_call.send(Server.payouts.request(firm.house_id, 600))
    kill()
    start([])
    expect firm.totals().requested == 600
  })
}

test "a payout is on hold from when its rent bounces until that's made good" with test_tabs {
  play(() => {
    firm = office_with_rent()
    Office { manager, house_id, .. } = firm
    firm.draw(1_500)
    manager.send(Server.receipts.void(house_id, 0))
    firm.collect(1_999.99)
    desk = manager.open_tab("/houses/{house_id}?tab=payouts")
    expect desk.is_visible("On hold") and not desk.is_visible("Send $1,500.00")
    expect sum_lines(desk).last() == "Toward the $1,500.00 requested $1,499.99"
    expect manager.send(Server.payouts.send(house_id, 0, "")) fails e
      and e.message.contains("can only spare $1,499.99")
    expect desk.has_text(
      css(".on-hold"),
      "$1,500.00 has been requested, but the house can spare only $1,499.99",
    )
    firm.collect(0.01)
    expect becomes_true(15s, () => desk.is_visible("Send $1,500.00"))
    expect desk.count(css(".on-hold")) == 0
    manager.send(Server.payouts.send(house_id, 0, ""))
  })
}

test "of two payouts that each fit alone, either can be sent, which puts the other on hold"
    with test_tabs {
  (sent, other) = each(("$700.00", "$600.00"), ("$600.00", "$700.00"))
  play(() => {
    firm = office_with_rent(fee_rate: 8).managed_by("meg")
    firm.draw(700)
    firm.draw(600)
    firm.pay(cost_of(500))
    desk = firm.manager.open_tab("/")
    expect not desk.is_visible("On hold") and desk.is_visible("Send {other}")
    desk.click("Send {sent}")
    desk.click("Mark as sent")
    expect desk.texts(css(".to-send p")) == ["{other} · ann (ann@example.com), since Mar 1 On hold"]
    expect not desk.is_visible("Send {other}")
    expect desk.texts(css(".to-transfer p")) == ["{sent} · ann (ann@example.com), since Mar 1"]
  })
}

test "a payout that's sent and canceled at once ends up as just one of those" {
  play(() => {
    firm = office_with_rent()
    firm.draw(900)
    replies = race([
      (firm.manager, Server.payouts.send(firm.house_id, 0, "")),
      (firm.owner, Server.payouts.cancel(firm.house_id, 0)),
    ])
    if replies[0].status() == 200 {
      expect replies[1].contains("already been sent") and firm.totals().available() == 600
    } else {
      expect replies[0].contains("has been canceled") and firm.totals().available() == 1_500
    }
  })
}

test "only the owner requests, only a manager sends, and a stranger can do nothing" {
  play(() => {
    (firm, (bo, _)) = (office_with_rent(), invited("bo"))
    Office { manager, owner, house_id, .. } = firm
    firm.draw(5)
    expect manager.send(Server.payouts.request(house_id, 5)) fails e and e.kind is :forbidden
    expect owner.send(Server.payouts.send(house_id, 0, "")) fails e and e.kind is :forbidden
    expect bo.send(Server.payouts.request(house_id, 5)) fails e and e.kind is :not_found
    expect bo.send(Server.payouts.cancel(house_id, 0)) fails e and e.kind is :not_found
  })
}

test "an eleventh request waits for the next day" {
  play(() => {
    firm = office_with_rent()
    for _ in 0..10 { firm.draw(1) }
    expect firm.draw(1) fails e and "{e}".contains("Try again tomorrow.")
    wait(15h)
    firm.draw(1)
  })
}
