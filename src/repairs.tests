import test_tabs { css }
import server/scenarios { becomes_true, wait }
import ./account { signed_in }
import ./book { bill_of }
import ./houses { Terms }
import ./main { play }
import ./office {
  Office, is_heading_in_view, office_with_rent, open_on_phone, proposal_of, sum_lines, table_rows,
  while_hidden,
}
import ./payouts
import ./people { invited }
import ./races { count_accepted, race, race_two_managers }

with scenarios

test "a quote is held from its approval until a bill takes its place" {
  play(() => {
    firm = office_with_rent()
    boiler = firm.propose("Boiler", 600)
    expect firm.totals().available() == 1_500
    firm.approve(boiler)
    expect firm.totals() == Totals { rent: 2_000, reserve: 500, quotes: 600 }
    expect firm.draw(900.01) fails _
    firm.bill(boiler, 7_250)
    firm.bill(boiler, 725)
    expect firm.totals() == Totals { rent: 2_000, reserve: 500, bills: 725 }
  })
}

test "an approval is refused if the figures aren't those that the owner saw" {
  play(() => {
    firm = office_with_rent()
    seen = firm.preview(firm.propose("Boiler", 600))
    firm.draw(1_000)
    expect firm.owner.send(Server.repairs.approve(firm.house_id, seen)) fails e
      and e.message == figures_have_changed
    expect firm.totals().quotes == 0
  })
}

test "an approval and a request that arrive together don't both get the same money" {
  play(() => {
    firm = office_with_rent()
    seen = firm.preview(firm.propose("Boiler", 600))
    replies = race([
      (firm.owner, Server.repairs.approve(firm.house_id, seen)),
      (firm.owner, Server.payouts.request(firm.house_id, 1_500)),
    ])
    expect count_accepted(replies) == 1
  })
}

test "a repair isn't billed before it's approved, or once it's declined" {
  play(() => {
    firm = office_with_rent()
    boiler = firm.propose("Boiler", 600)
    expect firm.bill(boiler, 600) fails e and "{e}".contains("hasn't approved this repair yet")
    firm.owner.send(Server.repairs.decline(firm.house_id, boiler, ""))
    expect firm.bill(boiler, 600) fails e and "{e}".contains("has been declined")
    expect firm.totals().available() == 1_500
  })
}

test "a screen that's out of date can't approve, decline, bill or withdraw" {
  play(() => {
    firm = office_with_rent()
    Office { manager, owner, house_id, .. } = firm
    (gate, roof) = (firm.propose("Gate", 100), firm.propose("Roof", 200))
    seen = firm.preview(gate)
    manager.send(Server.repairs.withdraw(house_id, gate, Seen.of(1), ""))
    expect owner.send(Server.repairs.approve(house_id, seen)) fails e
      and e.message.contains("withdrawn")

    firm.approve(roof)
    expect owner.send(Server.repairs.decline(house_id, roof, "")) fails e
      and e.message.contains("already been approved")
    withdrawing = Server.repairs.withdraw(house_id, roof, Seen.of(1), "")
    expect manager.send(withdrawing) fails e and e.code == "changed_elsewhere"

    firm.bill(roof, 210)
    billing = Server.repairs.enter_bill(house_id, roof, Seen.of(2), bill_of(220), "")
    expect manager.send(billing) fails e and e.code == "changed_elsewhere"
  })
}

test "only the owner answers a quote, and only a manager does the rest" {
  play(() => {
    (firm, (bo, _)) = (office_with_rent(), invited("bo"))
    Office { manager, owner, house_id, .. } = firm
    seen = firm.preview(firm.propose("Boiler", 600))
    for answer in [
      Server.repairs.approve(house_id, seen),
      Server.repairs.decline(house_id, 0, ""),
    ] {
      expect manager.send(answer) fails e and e.kind is :forbidden
      expect bo.send(answer) fails e and e.kind is :not_found
    }

    firm.approve(0)
    for_managers = [
      Server.repairs.propose(house_id, proposal_of("Pool", 5)),
      Server.repairs.withdraw(house_id, 0, Seen.of(2), ""),
      Server.repairs.enter_bill(house_id, 0, Seen.of(2), bill_of(1), ""),
    ]
    for call in for_managers { expect owner.send(call) fails e and e.kind is :forbidden }
  })
}

test "a repair can't be proposed again until it's declined, withdrawn or billed" {
  play(() => {
    firm = office_with_rent()
    Office { manager, owner, house_id, .. } = firm
    again = Server.repairs.propose(house_id, proposal_of(" boiler ", 600))
    boiler = firm.propose("Boiler", 600)
    expect manager.send(again) fails e and e.message.contains("already been proposed")
    firm.approve(boiler)
    expect manager.send(again) fails e and e.message.contains("already been proposed")

    firm.bill(boiler, 600)
    owner.send(Server.repairs.decline(house_id, firm.propose("Boiler", 600), ""))
    manager.send(Server.repairs.withdraw(house_id, firm.propose("Boiler", 600), Seen.of(1), ""))
    expect firm.propose("Boiler", 600) == 3
  })
}

test "another job, price or contractor isn't taken for a repeat" {
  play(() => {
    firm = office_with_rent()
    rival = Proposal { title: "Boiler", contractor: "Best Heating", quote: 600 }
    firm.manager.send(Server.repairs.propose(firm.house_id, rival))
    expect firm.propose("Boiler", 600) == 1
    expect firm.propose("Boiler", 599) == 2
    expect firm.propose("Gate", 600) == 3
  })
}

test "two managers who propose the same repair at once propose it once" {
  play(() => {
    firm = office_with_rent()
    same_repair = Server.repairs.propose(firm.house_id, proposal_of("Boiler", 600))
    replies = race_two_managers(firm, same_repair)
    expect replies.count(reply => reply.contains("already been proposed")) == 1
    expect firm.owner.send(Server.repairs.list(firm.house_id)).size == 1
  })
}

test "a bill can't be dated tomorrow" {
  play(() => {
    firm = office_with_rent()
    firm.approve(firm.propose("Boiler", 600))
    expect firm.bill(0, 600, on: "2027-03-02") fails e and "{e}".contains("hasn't come yet")
  })
}

// ## Through the page

test "an owner sees what a quote would take off this month's payout, and approves" with test_tabs {
  play(() => {
    firm = office_with_rent()
    firm.draw(200)
    firm.manager.send(Server.payouts.send(firm.house_id, 0, ""))
    firm.approve(firm.propose("Gate", 50))
    _ = firm.propose("Boiler", 600)
    expect not firm.manager.open_tab("/houses/{firm.house_id}").is_visible("Review Boiler")

    tab = firm.owner.open_tab("/houses/{firm.house_id}")
    tab.click("Review Boiler")
    expect tab.texts(css(".outlook strong")) == ["$1,450.00", "$850.00"]
    expect tab.texts(css(".if-approved figcaption span"))
      == ["Reserve $500.00", "Repairs $650.00", "Free to draw $650.00"]
    expect tab.is_visible("Approving takes $600.00 off March's payout, and leaves no shortfall.")
    tab.click("Approve")
    expect sum_lines(tab)[5..] == ["Approved quotes −$650.00", "Free to draw $650.00"]
  })
}

test "a quote that the house can't afford shows its shortfall, and is declined" with test_tabs {
  play(() => {
    firm = office_with_rent()
    firm.draw(300)
    _ = firm.propose("Roof", 3_600)
    tab = firm.owner.open_tab("/houses/{firm.house_id}")
    tab.click("Review Roof")
    expect tab.texts(css(".outlook strong")) == ["$1,500.00", "$0.00"]
    expect tab.texts(css(".if-approved figcaption span"))
      == ["Reserve $500.00", "Repairs $1,500.00 of $3,600.00", "Short $2,100.00"]
    expect tab.has_text(css(".verdict"), "takes $1,500.00 off March's payout")
    expect tab.has_text(css(".verdict"), "$2,100.00 short. 2 months' rent would cover that")
    expect tab.has_text(css(".puts-on-hold"), "You've requested $300.00, but nothing could be")

    tab.click("Decline")
    tab.type("Tell your manager why (optional)", "Too dear")
    tab.click("Decline repair")
    expect tab.texts(css(".history li")) == [
      "Proposed by Admin (manager) on Mar 1, 2027",
      "Declined by ann (owner) on Mar 1, 2027: “Too dear”",
    ]
    expect firm.totals().quotes == 0
  })
}

test "last month's payouts aren't part of this month's, and rent that's due is shown apart"
    with test_tabs {
  play(() => {
    firm = office_with_rent()
    firm.draw(1_400)
    firm.manager.send(Server.payouts.send(firm.house_id, 0, ""))
    _ = firm.propose("Boiler", 600)
    wait(744h)
    tab = signed_in("ann").open_tab("/houses/{firm.house_id}")
    tab.click("Review Boiler")
    expect tab.texts(css(".outlook strong")) == ["$100.00", "$0.00"]
    expect tab.texts(css(".review .rent-due")) == [
      "$2,000.00 of April's rent hasn't come in. With it and this repair, there would be $1,500.00 to draw.",
    ]
  })
}

test "Approve is stopped once if the figures change while the owner is looking" with test_tabs {
  play(() => {
    firm = office_with_rent()
    firm.approve(firm.propose("Gate", 50))
    _ = firm.propose("Boiler", 600)
    tab = firm.owner.open_tab("/houses/{firm.house_id}")
    tab.click("Review Boiler")
    firm.bill(0, 1_000)
    expect becomes_true(15s, () => tab.has_text(css(".verdict"), "$100.00 short"))
    tab.click("Approve")
    expect tab.has_text(css("body"), "has changed since") and firm.totals().quotes == 0
    tab.click("Approve")
    expect firm.totals().quotes == 600
  })
}

test "a new fee and monthly rent don't stop Approve" with test_tabs {
  play(() => {
    firm = office_with_rent(fee_rate: 8).managed_by("meg")
    _ = firm.propose("Roof", 1_000)
    tab = firm.owner.open_tab("/houses/{firm.house_id}")
    tab.click("Review Roof")
    firm.set_terms(Terms { ..firm.terms(), fee_rate: 10, monthly_rent: 2_100 })
    expect becomes_true(15s, () => tab.screen().contains("$2,100.00 a month · 10% management fee"))
    tab.click("Approve")
    expect firm.totals().quotes == 1_000 and sum_lines(tab).last() == "Free to draw $340.00"
  })
}

test "a new reserve stops Approve once, and shows the shortfall" with test_tabs {
  play(() => {
    firm = office_with_rent(fee_rate: 8).managed_by("meg")
    _ = firm.propose("Roof", 1_000)
    tab = firm.owner.open_tab("/houses/{firm.house_id}")
    tab.click("Review Roof")
    firm.set_terms(Terms { ..firm.terms(), reserve: 900 })
    wait(each(0s, 20s))
    tab.click("Approve")
    expect firm.totals().quotes == 0
    expect tab.has_text(css(".verdict"), "the house would be $60.00 short")
    tab.click("Approve")
    expect firm.totals().quotes == 1_000
  })
}

test "a manager proposes a repair, enters its bill, and corrects that" with test_tabs {
  play(() => {
    firm = office_with_rent()
    tab = firm.manager.open_tab("/houses/{firm.house_id}")
    tab.click("Propose a repair")
    tab.type("What needs doing", "Boiler")
    tab.type("Contractor", "Ace Heating")
    tab.type("Quote", "600")
    tab.click("Propose")
    expect not tab.is_visible("Enter bill for Boiler")
    firm.approve(0)
    expect becomes_true(15s, () => tab.is_visible("Enter bill for Boiler"))
    expect not firm.owner.open_tab("/houses/{firm.house_id}").is_visible("Enter bill for Boiler")

    tab.click("Enter bill for Boiler")
    tab.type("Amount billed", "5400")
    tab.click("Save bill")
    expect tab.is_visible("$4,800.00 over the quote")
    expect tab.texts(css("figcaption span")) == ["Short $3,900.00"]

    tab.click("Correct bill for Boiler")
    tab.type("Amount billed", "540")
    tab.click("Save bill")
    expect tab.texts(css(".cost p > *")) == ["$540.00", "$60.00 under the quote"]
    expect sum_lines(tab) == [
      "Rent collected to date $2,000.00",
      "Repair bills −$540.00",
      "Payouts sent $0.00",
      "In hand $1,460.00",
      "Standing reserve −$500.00",
      "Approved quotes $0.00",
      "Free to draw $960.00",
    ]
  })
}

test "withdrawing an approved repair frees its quote" with test_tabs {
  play(() => {
    firm = office_with_rent()
    _ = firm.propose("Gate", 50)
    firm.approve(firm.propose("Boiler", 600))
    tab = firm.manager.open_tab("/houses/{firm.house_id}")
    tab.click("Withdraw Boiler")
    tab.click("Withdraw repair")
    expect tab.texts(css(".repairs .badge")) == ["Needs an answer", "Withdrawn"]
    expect sum_lines(tab).last() == "Free to draw $1,500.00"
  })
}

test "on a phone, a long quote opens at its title, contractor and price" with test_tabs {
  play(() => {
    firm = office_with_rent()
    roof = Proposal { ..proposal_of("Roof", 3_600), description: "Replace the slates. ".repeat(47) }
    firm.manager.send(Server.repairs.propose(firm.house_id, roof))
    phone = open_on_phone(firm.owner, each("/", "/houses/{firm.house_id}"))
    phone.click("Review Roof")
    expect phone.texts(css(".form-dialog hgroup > *"))
      == ["Roof", "Ace Repairs quotes $3,600.00 for 12 Elm Street."]
    expect is_heading_in_view(phone)
  })
}

test "a history says who was the owner and who a manager, whatever their names" with test_tabs {
  play(() => {
    firm = office_with_rent().managed_by("meg")
    _ = firm.owner.send(Server.account.rename(calls.Edit.of("ann", "Admin")))
    firm.approve(firm.propose("Gate", 100))
    firm.bill(0, 90)
    firm.manager.send(
      Server.repairs.withdraw(firm.house_id, firm.propose("Pool", 5), Seen.of(1), "")
    )
    expect firm.manager.open_tab("/houses/{firm.house_id}").texts(css(".history li")) == [
      "Proposed by meg (manager) on Mar 1, 2027",
      "Withdrawn by meg (manager) on Mar 1, 2027",
      "Proposed by meg (manager) on Mar 1, 2027",
      "Approved by Admin (owner) on Mar 1, 2027",
      "Bill of $90.00 entered by meg (manager) on Mar 1, 2027",
    ]
  })
}

test "each step keeps the name that its manager had then" with test_tabs {
  play(() => {
    firm = office_with_rent(fee_rate: 8).managed_by("meg")
    firm.approve(firm.propose("Roof", 1_000))
    _ = firm.manager.send(Server.account.rename(calls.Edit.of("meg", "Meg Lee")))
    firm.pay_deposit(0, 400)
    expect firm.owner.open_tab("/houses/{firm.house_id}").texts(css(".history li")) == [
      "Proposed by meg (manager) on Mar 1, 2027",
      "Approved by ann (owner) on Mar 1, 2027",
      "Deposit of $400.00 recorded by Meg Lee (manager) on Mar 1, 2027",
    ]
  })
}

// ## Taking back a bill

// A $1,400 roof is billed at $50 by mistake, and Ann requests all that this frees.
fn office_with_wrong_bill() -> Office {
  firm = office_with_rent()
  firm.approve(firm.propose("Roof", 1_400))
  expect firm.totals().available() == 100
  firm.bill(0, 50)
  firm.draw(1_450)
  firm
}

test "a manager takes back a bill, which holds its quote again until it's billed" with test_tabs {
  play(() => {
    firm = office_with_wrong_bill()
    tab = firm.owner.open_tab("/houses/{firm.house_id}")
    expect not tab.is_visible("Take back bill for Roof")
    by_owner = Server.repairs.take_back_bill(firm.house_id, 0, Seen.of(3), "")
    expect firm.owner.send(by_owner) fails e and e.kind is :forbidden

    desk = firm.manager.open_tab("/houses/{firm.house_id}")
    desk.click("Take back bill for Roof")
    desk.type("Note (optional)", "Wrong repair")
    desk.click("Take it back")
    expect firm.totals() == Totals { rent: 2_000, reserve: 500, quotes: 1_400, requested: 1_450 }
    expect firm.take_back_bill(0) fails e and "{e}".contains("no bill to take back")

    tab.reload()
    expect tab.texts(css(".history li")) == [
      "Proposed by Admin (manager) on Mar 1, 2027",
      "Approved by ann (owner) on Mar 1, 2027",
      "Bill of $50.00 entered by Admin (manager) on Mar 1, 2027",
      "Bill of $50.00 taken back by Admin (manager) on Mar 1, 2027: “Wrong repair”",
    ]
    tab.click("Payouts")
    expect tab.is_visible("On hold")
    tab.click("Statement")
    expect table_rows(tab) == ["Rent | Mar 1, 2027 | $2,000.00 | $2,000.00"]

    firm.owner.send(Server.payouts.cancel(firm.house_id, 0))
    desk.click("Enter bill for Roof")
    desk.type("Amount billed", "1300")
    desk.click("Save bill")
    expect firm.totals().available() == 200
  })
}

test "a bill is taken back after what it freed was sent, and the repair can then be withdrawn" {
  play(() => {
    firm = office_with_wrong_bill()
    firm.manager.send(Server.payouts.send(firm.house_id, 0, ""))
    firm.take_back_bill(0)
    totals = firm.totals()
    expect totals.sent == 1_450 and totals.balance() == 550 and totals.shortfall() == 1_350
    firm.withdraw(0)
    expect firm.totals().available() == 50
  })
}

test "a bill is taken back after the same repair was approved again, and both are held" {
  play(() => {
    firm = office_with_rent(fee_rate: 8).managed_by("meg")
    first = firm.propose("Roof", 1_000)
    firm.approve(first)
    firm.bill(first, 900)
    second = firm.propose("Roof", 1_000)
    firm.approve(second)
    expect firm.totals().shortfall() == 560

    firm.take_back_bill(first)
    totals = firm.totals()
    expect totals.balance() == 1_840 and totals.quotes == 2_000 and totals.shortfall() == 660
    firm.withdraw(second)
    expect firm.totals().available() == 340
  })
}

test "a repair that its owner didn't approve, or that's withdrawn, has no bill to take back" {
  play(() => {
    firm = office_with_rent()
    Office { manager, owner, house_id, .. } = firm
    _ = firm.propose("Gate", 100)
    owner.send(Server.repairs.decline(house_id, firm.propose("Pool", 200), ""))
    manager.send(Server.repairs.withdraw(house_id, firm.propose("Roof", 300), Seen.of(1), ""))
    before = owner.send(Server.repairs.list(house_id))
    for number in 0..3 {
      expect firm.take_back_bill(number) fails e and "{e}".contains("no bill to take back")
    }

    expect owner.send(Server.repairs.list(house_id)) == before
  })
}

test "two managers who take back a bill at once take it back once" {
  play(() => {
    firm = office_with_wrong_bill()
    same_call = Server.repairs.take_back_bill(firm.house_id, 0, Seen.of(3), "")
    expect count_accepted(race_two_managers(firm, same_call)) == 1
    expect firm.owner.send(Server.repairs.list(firm.house_id))[0].repair.history.size == 4
  })
}

test "a repair's form is stopped once if the repair has moved, even back to where it was"
    with test_tabs {
  (opener, submit, is_billed) = each(
    ("Enter bill for Roof", "Save bill", false),
    ("Withdraw Roof", "Withdraw repair", false),
    ("Record deposit for Roof", "Save deposit", false),
    ("Correct bill for Roof", "Save bill", true),
    ("Take back bill for Roof", "Take it back", true),
  )
  play(() => {
    firm = office_with_rent()
    firm.approve(firm.propose("Roof", 1_400))
    if is_billed { firm.bill(0, 50) }
    tab = firm.manager.open_tab("/houses/{firm.house_id}")
    tab.click(opener)
    if submit == "Save bill" { tab.type("Amount billed", "60") }
    if submit == "Save deposit" { tab.type("Amount paid", "60") }
    while_hidden(tab, () => {
      if not is_billed { firm.bill(0, 50) }
      firm.take_back_bill(0)
      if is_billed { firm.bill(0, 50) }
    })

    steps = tab.count(css(".history li"))
    tab.click(submit)
    expect tab.count(css(".history li")) == steps
    tab.click(submit)
    expect tab.count(css(".history li")) == steps + 1
  })
}
