import calls { Edit }
import server/scenarios { checkpoint, last_as_reply, wait }
import ./costs
import ./houses { Terms }
import ./main { play }
import ./office { cost_of, office_with_rent }
import ./payouts
import ./people

with scenarios

// Returns the one mail that `act` causes Ann to get, or none if she gets none.
fn mail_after(act: fn()) -> Text? {
  since = checkpoint()
  act()
  wait(20s)
  sent = since.outgoing_calls("MAIL ann@example.com")
  expect sent.size <= 1
  if sent.is_empty() { none } else { last_as_reply(sent).body }
}

test "an owner is mailed about what a manager does, and not about what she does" {
  play(() => {
    firm = office_with_rent()
    quoted = mail_after(() => _ = firm.propose("Boiler", 600)) else ""
    expect quoted.starts_with(News.quote.subject)
    expect quoted.contains("https://app.example/houses/{firm.house_id}")
    expect mail_after(() => firm.approve(0)) is none
    expect (mail_after(() => firm.pay_deposit(0, 400)) else "").starts_with(News.deposit.subject)
    refunded = mail_after(() => firm.take_back_deposit(0)) else ""
    expect refunded.starts_with(News.deposit_taken_back.subject)
    expect (mail_after(() => firm.bill(0, 600)) else "").starts_with(News.bill.subject)
    expect (mail_after(() => firm.take_back_bill(0)) else "").starts_with(
      News.bill_taken_back.subject
    )

    expect (mail_after(() => firm.pay(cost_of(50))) else "").starts_with(News.cost.subject)
    expect mail_after(() => firm.manager.send(Server.costs.void(firm.house_id, 0))) is none

    for _ in 0..3 { firm.draw(10) }
    sent = mail_after(() => firm.manager.send(Server.payouts.send(firm.house_id, 0, ""))) else ""
    expect sent.starts_with(News.payout_sent.subject)
    expect mail_after(() => firm.manager.send(Server.payouts.mark_transferred(firm.house_id, 0)))
      is none
    canceled = mail_after(() => firm.manager.send(Server.payouts.cancel(firm.house_id, 1))) else ""
    expect canceled.starts_with(News.payout_canceled.subject)
    expect mail_after(() => firm.owner.send(Server.payouts.cancel(firm.house_id, 2))) is none
  })
}

test "an owner is mailed when her fee rate changes, and not when other terms do" {
  play(() => {
    firm = office_with_rent(fee_rate: 8)
    raised = mail_after(() => firm.set_rate(10)) else ""
    expect raised.starts_with(News.fee_rate.subject)
    expect raised.contains("https://app.example/houses/{firm.house_id}")
    no_reserve = Edit.of(firm.terms(), Terms { ..firm.terms(), reserve: 0 })
    expect mail_after(() => _ = firm.manager.send(Server.houses.change(firm.house_id, no_reserve)))
      is none
  })
}

test "an owner who has been disabled isn't mailed" {
  play(() => {
    firm = office_with_rent()
    firm.draw(10)
    firm.manager.send(Server.people.set_disabled(firm.owner_id, true))
    expect mail_after(() => firm.manager.send(Server.payouts.cancel(firm.house_id, 0))) is none
  })
}
