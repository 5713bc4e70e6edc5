// A deposit that's paid to a contractor before the bill.
import calls { Seen }
import test_tabs { BrowserTab, css }
import server/scenarios { wait }
import ../share/totals { Totals }
import ./book { bill_of, deposit_of }
import ./main { play }
import ./movements
import ./office {
  Office, confirming, office_with_rent, open_on_phone, stat_lines, sum_lines, table_rows,
  while_hidden,
}
import ./races { count_accepted, race, race_two_managers }
import ./repairs

with scenarios

// Ann has approved a roof for $1,000, so $1,840 is in hand and she can draw $340. Meg manages it.
fn office_with_roof() -> Office {
  firm = office_with_rent(fee_rate: 8).managed_by("meg")
  firm.approve(firm.propose("Roof", 1_000))
  firm
}

// What's in hand, what's held for repairs, and what Ann can draw.
fn figures(firm: Office) -> Text {
  totals = firm.totals()
  "{totals.balance()} in hand, {totals.quotes} held, {totals.available()} to draw"
}

test "of two deposits that arrive together one is saved, and it's taken back before another" {
  play(() => {
    firm = office_with_roof()
    same_call = Server.repairs.record_deposit(firm.house_id, 0, Seen.of(2), deposit_of(400), "")
    expect count_accepted(race_two_managers(firm, same_call)) == 1

    expect firm.pay_deposit(0, 100) fails e and "{e}".contains("$400.00 has already been recorded")
    by_owner = Server.repairs.take_back_deposit(firm.house_id, 0, Seen.of(3), "")
    expect firm.owner.send(by_owner) fails e and e.kind is :forbidden
    expect figures(firm) == "1440.00 in hand, 600.00 held, 340.00 to draw"

    firm.take_back_deposit(0)
    expect firm.take_back_deposit(0) fails e and "{e}".contains("no deposit to take back")
    expect figures(firm) == "1840.00 in hand, 1000.00 held, 340.00 to draw"
    expect firm.owner.send(Server.movements.list(firm.house_id)).map(it => it.kind) == [:rent, :fee]
    expect firm.owner.send(Server.repairs.list(firm.house_id))[0].repair.history[2..]
        .map(it => it.move)
      == [:paid_deposit(deposit_of(400)), :took_back_deposit(deposit_of(400))]

    firm.pay_deposit(0, 300)
    expect figures(firm) == "1540.00 in hand, 700.00 held, 340.00 to draw"
  })
}

test "of a deposit and a bill or a withdrawal that arrive together, one is saved" {
  is_billing = each(false, true)
  play(() => {
    firm = office_with_roof()
    deposit = Server.repairs.record_deposit(firm.house_id, 0, Seen.of(2), deposit_of(400), "")
    rival = if is_billing {
      Server.repairs.enter_bill(firm.house_id, 0, Seen.of(2), bill_of(600), "")
    } else {
      Server.repairs.withdraw(firm.house_id, 0, Seen.of(2), "")
    }

    expect count_accepted(race([(firm.manager, deposit), (firm.manager, rival)])) == 1
  })
}

test "a deposit that isn't a manager's, or has a wrong date, amount or repair, changes nothing" {
  play(() => {
    firm = office_with_roof()
    Office { owner, house_id, .. } = firm
    (waiting, declined) = (firm.propose("Gate", 500), firm.propose("Pool", 500))
    (withdrawn, billed) = (firm.propose("Shed", 500), firm.propose("Lock", 500))
    owner.send(Server.repairs.decline(house_id, declined, ""))
    firm.withdraw(withdrawn)
    firm.approve(billed)
    firm.bill(billed, 500)
    before = (firm.totals(), owner.send(Server.repairs.list(house_id)))

    by_owner = Server.repairs.record_deposit(house_id, 0, Seen.of(2), deposit_of(400), "")
    expect owner.send(by_owner) fails e and e.kind is :forbidden
    expect firm.pay_deposit(0, 400, on: "2027-03-02") fails e and "{e}".contains("hasn't come yet")
    expect firm.pay_deposit(0, 400, on: "2016-12-31") fails e and "{e}".contains("10 years ago")
    expect firm.pay_deposit(0, 1_000.01) fails e and "{e}".contains("more than the quote")
    expect firm.pay_deposit(waiting, 400) fails e and "{e}".contains("hasn't approved")
    expect firm.pay_deposit(declined, 400) fails e and "{e}".contains("has been declined")
    expect firm.pay_deposit(withdrawn, 400) fails e and "{e}".contains("has been withdrawn")
    expect firm.pay_deposit(billed, 400) fails e and "{e}".contains("already been billed")
    expect (firm.totals(), owner.send(Server.repairs.list(house_id))) == before

    firm.pay_deposit(0, 1_000, on: "2017-01-01")
    expect figures(firm) == "340.00 in hand, 0.00 held, 0.00 to draw"
  })
}

test "a deposit stays paid as its bill is entered, corrected and taken back" {
  play(() => {
    firm = office_with_roof()
    firm.pay_deposit(0, 400)
    expect firm.bill(0, 399.99) fails e and "{e}".contains("less than the deposit of $400.00")
    firm.bill(0, 1_100)
    expect firm.take_back_deposit(0) fails e and "{e}".contains("already been billed")
    expect firm.bill(0, 399.99) fails e and "{e}".contains("less than the deposit of $400.00")
    expect figures(firm) == "740.00 in hand, 0.00 held, 240.00 to draw"
    _ = confirming(confirmed => firm.bill(0, 400, confirmed: confirmed))
    expect figures(firm) == "1440.00 in hand, 0.00 held, 940.00 to draw"
    firm.take_back_bill(0)
    expect figures(firm) == "1440.00 in hand, 600.00 held, 340.00 to draw"
  })
}

test "confirming one bill doesn't confirm another, or one that's under the deposit" {
  play(() => {
    firm = office_with_roof()
    firm.pay_deposit(0, 400)
    warning = confirming(confirmed => firm.bill(0, 600, confirmed: confirmed))
    expect firm.bill(0, 601, confirmed: each(warning, some("yes"))) fails e
      and e.message.starts_with("The whole job would cost $601.00")
    expect firm.bill(0, 300, confirmed: warning) fails e and "{e}".contains("less than the deposit")
    expect figures(firm) == "1240.00 in hand, 0.00 held, 740.00 to draw"
  })
}

test "a repair isn't withdrawn until its deposit is taken back" {
  play(() => {
    firm = office_with_roof()
    firm.pay_deposit(0, 400)
    expect firm.withdraw(0) fails e and "{e}".contains("This repair has a deposit")
    expect firm.draw(340.01) fails e and "{e}".contains("more than the $340.00")
    firm.take_back_deposit(0)
    firm.withdraw(0)
    expect firm.totals() == Totals { rent: 2_000, fees: 160, reserve: 500 }
  })
}

// ## Through the page

fn open_house(firm: Office) -> BrowserTab { firm.manager.open_tab("/houses/{firm.house_id}") }

fn fill_in_deposit(tab: BrowserTab, amount: Str) {
  tab.click("Record deposit for Roof")
  tab.type("Amount paid", amount)
}

test "a manager records a deposit, and its owner sees what's paid and what's held" with test_tabs {
  play(() => {
    firm = office_with_roof()
    expect not firm.owner.open_tab("/houses/{firm.house_id}").is_visible("Record deposit for Roof")
    desk = firm.manager.open_tab("/")
    desk.click("To bill (1)")
    fill_in_deposit(desk, "400")
    desk.type("Note (optional)", "Check 114")
    desk.click("Save deposit")
    expect desk.texts(css(".to-bill p")) == ["$1,000.00 · Roof, $400.00 paid as a deposit"]
    expect not desk.is_visible("Record deposit for Roof")

    tab = firm.owner.open_tab("/houses/{firm.house_id}")
    expect not tab.is_visible("Take back deposit for Roof")
    expect tab.texts(css(".cost p > *"))
      == ["$1,000.00", "$400.00 paid as a deposit", "$600.00 held until it's billed"]
    expect tab.texts(css(".history li")).last()
      == "Deposit of $400.00 recorded by meg (manager) on Mar 1, 2027: “Check 114”"
    expect sum_lines(tab)[2..] == [
      "Repair bills −$400.00",
      "Payouts sent $0.00",
      "In hand $1,440.00",
      "Standing reserve −$500.00",
      "Approved quotes −$600.00",
      "Free to draw $340.00",
    ]

    tab.click("Statement")
    expect table_rows(tab)[2..]
      == ["Repair deposit | Mar 1, 2027 | Roof (Ace Repairs) | −$400.00 | $1,440.00"]
    expect stat_lines(tab)[3..]
      == ["Repair bills −$400.00", "Payouts $0.00", "Left in hand $1,440.00"]
  })
}

test "the bill is entered for the whole job, and its line has what was left" with test_tabs {
  play(() => {
    firm = office_with_roof()
    firm.pay_deposit(0, 400)
    tab = open_house(firm)
    tab.click("Enter bill for Roof")
    expect tab.texts(css(".form-dialog hgroup p")) == [
      "This bill takes the place of the quote of $1,000.00. Enter it for the whole job, including the deposit of $400.00 that was paid on Mar 1, 2027.",
    ]
    tab.type("Amount billed", "1100")
    tab.click("Save bill")
    expect tab.texts(css(".cost p > *"))
      == ["$1,100.00", "including a deposit of $400.00", "$100.00 over the quote"]
    expect figures(firm) == "740.00 in hand, 0.00 held, 240.00 to draw"
    expect sum_lines(tab)[2] == "Repair bills −$1,100.00"
    expect not tab.is_visible("Take back deposit for Roof")

    tab.click("Take back bill for Roof")
    expect tab.has_text(
      css(".form-dialog"),
      "$400.00 still will, and the other $600.00 of the quote",
    )
    tab.click("Cancel")

    tab.click("Statement")
    expect stat_lines(tab)[3] == "Repair bills −$1,100.00"
    expect table_rows(tab)[2..] == [
      "Repair deposit | Mar 1, 2027 | Roof (Ace Repairs) | −$400.00 | $1,440.00",
      "Repair bill | Mar 1, 2027 | Roof (Ace Repairs) | −$700.00 | $740.00",
    ]
    tab.click("Download")
    expect tab.downloads()[0].text().replace(`"`, "").lines()[3..] == [
      "2027-03-01,Repair deposit,Roof (Ace Repairs),-400.00,1440.00",
      "2027-03-01,Repair bill,Roof (Ace Repairs),-700.00,740.00",
    ]
  })
}

fn enter_bill(tab: BrowserTab, opener: Str, amount: Str) {
  tab.click("{opener} for Roof")
  tab.type("Amount billed", amount)
  tab.click("Save bill")
}

test "a bill under the quote is asked about, in case it's only the balance" with test_tabs {
  play(() => {
    firm = office_with_roof()
    firm.pay_deposit(0, 400)
    tab = open_house(firm)
    enter_bill(tab, "Enter bill", "600")
    expect figures(firm) == "1440.00 in hand, 600.00 held, 340.00 to draw"
    expect tab.is_visible(
      "The whole job would cost $600.00, which leaves $200.00 to pay after the deposit of $400.00. If $600.00 is only the balance, go back and enter $1,000.00."
    )
    tab.click("Go back")
    expect figures(firm) == "1440.00 in hand, 600.00 held, 340.00 to draw"
    expect tab.value("Amount billed") == "600"

    tab.type("Amount billed", "1000")
    tab.click("Save bill")
    expect figures(firm) == "840.00 in hand, 0.00 held, 340.00 to draw"

    enter_bill(tab, "Correct bill", "999.99")
    expect figures(firm) == "840.00 in hand, 0.00 held, 340.00 to draw"
    tab.click("Save anyway")
    expect figures(firm) == "840.01 in hand, 0.00 held, 340.01 to draw"
    expect tab.count(css("dialog")) == 0
  })
}

test "confirming a bill is stopped if someone enters another meanwhile" with test_tabs {
  play(() => {
    firm = office_with_roof()
    firm.pay_deposit(0, 400)
    tab = open_house(firm)
    enter_bill(tab, "Enter bill", "600")
    firm.bill(0, 1_300)
    wait(each(0s, 20s))
    tab.click("Save anyway")
    expect firm.totals().bills == 1_300 and tab.count(css(".form-error")) == 1
  })
}

test "with no deposit, a bill under the quote is saved with no question" with test_tabs {
  play(() => {
    firm = office_with_roof()
    enter_bill(open_house(firm), "Enter bill", "600")
    expect figures(firm) == "1240.00 in hand, 0.00 held, 740.00 to draw"
  })
}

test "a manager is told at once that a repair with a deposit can't be withdrawn" with test_tabs {
  play(() => {
    firm = office_with_roof()
    firm.pay_deposit(0, 400)
    tab = open_house(firm)
    tab.click("Withdraw Roof")
    expect tab.texts(css(".form-dialog hgroup > *")) == [
      "“Roof” can't be withdrawn yet",
      "This repair has a deposit. Take that back first if it was refunded, or enter it as the bill if the contractor keeps it.",
    ]
    tab.click("Close")
    expect tab.count(css("dialog")) == 0
  })
}

test "an open form for withdrawing gives way when someone records a deposit" with test_tabs {
  play(() => {
    firm = office_with_roof()
    tab = open_house(firm)
    tab.click("Withdraw Roof")
    expect tab.is_visible("Withdraw repair")
    firm.managed_by("max").pay_deposit(0, 400)
    wait(5s)
    expect tab.texts(css(".form-dialog h2")) == ["“Roof” can't be withdrawn yet"]
    expect not tab.is_visible("Withdraw repair")
  })
}

test "a form for withdrawing is stopped once if a deposit has come and gone" with test_tabs {
  play(() => {
    firm = office_with_roof()
    tab = open_house(firm)
    tab.click("Withdraw Roof")
    firm.pay_deposit(0, 400)
    wait(5s)
    firm.take_back_deposit(0)
    wait(5s)
    tab.click("Withdraw repair")
    expect firm.totals().quotes == 1_000
    tab.click("Withdraw repair")
    expect firm.totals().quotes == 0
  })
}

test "a correction to less than the deposit says to take back the bill first" with test_tabs {
  play(() => {
    firm = office_with_roof()
    firm.pay_deposit(0, 400)
    tab = open_house(firm)
    enter_bill(tab, "Enter bill", "1100")
    enter_bill(tab, "Correct bill", "300")
    expect tab.has_text(css(".field-error"), "first take back the bill and then the deposit")
    expect not tab.is_visible("Save anyway")
    tab.click("Cancel")

    for opener in ["Take back bill for Roof", "Take back deposit for Roof"] {
      tab.click(opener)
      tab.click("Take it back")
    }

    fill_in_deposit(tab, "300")
    tab.click("Save deposit")
    enter_bill(tab, "Enter bill", "300")
    tab.click("Save anyway")
    expect figures(firm) == "1540.00 in hand, 0.00 held, 1040.00 to draw"
  })
}

type Progress = proposed | approved | deposit_paid | refunded | billed | unbilled

// Adds a second repair, and takes it that far.
fn gate_at(firm: Office, progress: Progress) -> Int {
  gate = firm.propose("Gate", 200)
  if progress is not :proposed { firm.approve(gate) }
  if progress is not (:proposed | :approved) { firm.pay_deposit(gate, 80) }
  if progress is :refunded { firm.take_back_deposit(gate) }
  if progress is :billed | :unbilled { firm.bill(gate, 200) }
  if progress is :unbilled { firm.take_back_bill(gate) }
  gate
}

test "a withdrawal is offered, with its promise, exactly when it would work" with test_tabs {
  progress = each(Progress.all)
  play(() => {
    firm = office_with_roof()
    gate = gate_at(firm, progress)
    tab = open_house(firm)
    if tab.is_visible("Withdraw Gate") { tab.click("Withdraw Gate") }
    is_promised = tab.screen().contains("Nothing will be held for it")
    expect tab.is_visible("Withdraw repair") == is_promised
    expect (firm.withdraw(gate) fails _) == not is_promised
  })
}

test "whatever a bill under the deposit says to take back can be, in that order" {
  progress = each(Progress.deposit_paid, :billed, :unbilled)
  play(() => {
    firm = office_with_roof()
    gate = gate_at(firm, progress)
    var advice = ""
    firm.bill(gate, 50) catch refusal {
      advice = Text(refusal.message.cut_text(" first ").1 else "")
    }

    for word in advice.replace(",", "").split(' ') {
      if word == "bill" { firm.take_back_bill(gate) }
      if word == "deposit" or word == "it" { firm.take_back_deposit(gate) }
    }

    firm.pay_deposit(gate, 50)
    _ = confirming(confirmed => firm.bill(gate, 50, confirmed: confirmed))
  })
}

test "a deposit and its bill are each in their own year's statement" with test_tabs {
  play(() => {
    firm = office_with_roof()
    tab = open_house(firm)
    fill_in_deposit(tab, "400")
    tab.type("Paid on", "2026-12-20")
    tab.click("Save deposit")
    firm.bill(0, 1_000)
    tab.visit("/houses/{firm.house_id}?tab=statement")
    expect stat_lines(tab) == [
      "Brought forward −$400.00",
      "Rent $2,000.00",
      "Management fees −$160.00",
      "Repair bills −$600.00",
      "Payouts $0.00",
      "Left in hand $840.00",
    ]
    tab.type("Year", "2026")
    expect stat_lines(tab)[3..]
      == ["Repair bills −$400.00", "Payouts $0.00", "Left in hand −$400.00"]
  })
}

test "a manager takes back a deposit, and the history has both steps" with test_tabs {
  play(() => {
    firm = office_with_roof()
    firm.pay_deposit(0, 400)
    tab = open_house(firm)
    tab.click("Take back deposit for Roof")
    tab.type("Note (optional)", "Refunded")
    tab.click("Take it back")
    expect tab.texts(css(".cost p > *")) == ["$1,000.00", "held until it's billed"]
    expect tab.texts(css(".history li"))[2..] == [
      "Deposit of $400.00 recorded by meg (manager) on Mar 1, 2027",
      "Deposit of $400.00 taken back by meg (manager) on Mar 1, 2027: “Refunded”",
    ]
  })
}

test "a deposit that someone else has just taken back isn't taken back again" with test_tabs {
  play(() => {
    firm = office_with_roof()
    firm.pay_deposit(0, 400)
    tab = open_house(firm)
    tab.click("Take back deposit for Roof")
    firm.managed_by("max").take_back_deposit(0)
    wait(5s)
    expect tab.texts(css(".form-dialog hgroup p")) == ["It has already been taken back."]
    for _ in 0..2 {
      tab.click("Take it back")
      expect tab.count(css(".history li")) == 4
    }

    expect tab.texts(css(".form-error")) == ["This repair has no deposit to take back."]
    expect figures(firm) == "1840.00 in hand, 1000.00 held, 340.00 to draw"
  })
}

test "a deposit of $0 is refused by the form and by the server" with test_tabs {
  play(() => {
    firm = office_with_roof()
    tab = open_house(firm)
    fill_in_deposit(tab, "0")
    tab.click("Save deposit")
    expect tab.is_visible("Enter an amount from $0.01 to $1,000,000.")
    reply = firm.manager.post(
      "/_calls/repairs/record_deposit",
      `{"id":"ID","number":0,"steps_seen":2,"deposit":{"amount":0,"date":"2027-03-01"},"note":""}`.replace(
        "ID",
        firm.house_id,
      ),
    )
    expect reply.contains("Enter an amount from")
    expect figures(firm) == "1840.00 in hand, 1000.00 held, 340.00 to draw"
  })
}

test "a form is stopped once if the deposit has been replaced since it opened" with test_tabs {
  (opener, submit) =
    each(("Take back deposit for Roof", "Take it back"), ("Enter bill for Roof", "Save bill"))
  play(() => {
    firm = office_with_roof()
    firm.pay_deposit(0, 400)
    tab = open_house(firm)
    tab.click(opener)
    if submit == "Save bill" { tab.type("Amount billed", "1000") }
    while_hidden(tab, () => {
      firm.take_back_deposit(0)
      firm.pay_deposit(0, 300)
    })

    tab.click(submit)
    expect tab.count(css(".history li")) == 5 and tab.has_text(css(".form-dialog"), "$300.00")
    tab.click(submit)
    expect tab.count(css(".history li")) == 6
  })
}

test "a deposit is saved once, though its reply is lost and it's sent again" with test_tabs {
  play(() => {
    firm = office_with_roof()
    tab = open_house(firm)
    fill_in_deposit(tab, "400")
    tab.set_network(:lost_reply(1_000))
    tab.click("Save deposit")
    wait(1m)
    tab.set_network(:ok)
    tab.click("Save deposit")
    expect tab.is_visible("Your earlier try was saved, so this one wasn't sent. Please check.")
    expect figures(firm) == "1440.00 in hand, 600.00 held, 340.00 to draw"
  })
}

test "on a phone, a repair's buttons fit, and don't cover its words" with test_tabs {
  set_time_limit(120s)
  is_first_screen = each(false, true)
  play(() => {
    firm = office_with_roof()
    firm.pay_deposit(0, 400)
    phone =
      open_on_phone(firm.manager, if is_first_screen { "/" } else { "/houses/{firm.house_id}" })
    if is_first_screen { phone.click("To bill (1)") }
    words = phone.bounding_box(css(".to-bill p, .cost > p"))
    for label in ["Withdraw Roof", "Take back deposit for Roof", "Enter bill for Roof"] {
      button = phone.bounding_box(label)
      expect button.y >= words.y + words.height and 0.0 <= button.x <= 375.0 - button.width
    }
  })
}
