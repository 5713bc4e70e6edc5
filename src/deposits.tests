// A deposit that's paid to a contractor before the bill.
import calls { Seen }
import tasks
import server/scenarios
import ../share/totals { Totals }
import ./book { deposit_of }
import ./main { play }
import ./movements
import ./office { Office, office_with_rent }
import ./people { invited }
import ./repairs

with scenarios

// Ann has approved a roof for $1,000, so $1,840 is in hand and she can draw $340. Meg manages it.
fn office_with_roof() -> Office {
  firm = Office { ..office_with_rent(fee_rate: 8), manager: invited("meg", :manager).0 }
  firm.approve(firm.propose("Roof", 1_000))
  firm
}

// What's in hand, what's held for repairs, and what Ann can draw.
fn figures(firm: Office) -> Text {
  totals = firm.totals()
  "{totals.balance()} in hand, {totals.quotes} held, {totals.available()} to draw"
}

test "of two deposits that arrive together one is saved, and it's taken back before another" {
  play(() => {
    firm = office_with_roof()
    same_call = Server.repairs.record_deposit(firm.elm, 0, Seen.of(2), deposit_of(400), "")
    managers = [firm.manager, invited("max", :manager).0]
    simulate(only: [], () => {
      replies = tasks.map_index(2, i => managers[i].post_call(same_call))
      expect replies.count(reply => reply.status() == 200) == 1
    })

    expect firm.pay_deposit(0, 100) fails e and "{e}".contains("$400.00 has already been recorded")
    by_owner = Server.repairs.take_back_deposit(firm.elm, 0, Seen.of(3), "")
    expect firm.ann.send(by_owner) fails e and e.kind is :forbidden
    expect figures(firm) == "1440.00 in hand, 600.00 held, 340.00 to draw"

    firm.take_back_deposit(0)
    expect firm.take_back_deposit(0) fails e and "{e}".contains("no deposit to take back")
    expect figures(firm) == "1840.00 in hand, 1000.00 held, 340.00 to draw"
    expect firm.ann.send(Server.movements.list(firm.elm)).map(it => it.kind) == [:rent, :fee]
    expect firm.ann.send(Server.repairs.list(firm.elm))[0].repair.history[2..].map(it => it.move)
      == [:paid_deposit(deposit_of(400)), :took_back_deposit(deposit_of(400))]

    firm.pay_deposit(0, 300)
    expect figures(firm) == "1540.00 in hand, 700.00 held, 340.00 to draw"
  })
}

test "of a deposit and a bill or a withdrawal that arrive together, one is saved" {
  is_billing = each(false, true)
  play(() => {
    firm = office_with_roof()
    sent = [
      Server.repairs.record_deposit(firm.elm, 0, Seen.of(2), deposit_of(400), ""),
      if is_billing {
        Server.repairs.enter_bill(firm.elm, 0, Seen.of(2), book.bill_of(600), "")
      } else {
        Server.repairs.withdraw(firm.elm, 0, Seen.of(2), "")
      },
    ]
    simulate(only: [], () => {
      replies = tasks.map_index(2, i => firm.manager.post_call(sent[i]))
      expect replies.count(reply => reply.status() == 200) == 1
    })
  })
}

test "a deposit that isn't a manager's, or has a wrong date, amount or repair, changes nothing" {
  play(() => {
    firm = office_with_roof()
    Office { ann, elm, .. } = firm
    (waiting, declined) = (firm.propose("Gate", 500), firm.propose("Pool", 500))
    (withdrawn, billed) = (firm.propose("Shed", 500), firm.propose("Lock", 500))
    ann.send(Server.repairs.decline(elm, declined, ""))
    firm.withdraw(withdrawn)
    firm.approve(billed)
    firm.bill(billed, 500)
    before = (firm.totals(), ann.send(Server.repairs.list(elm)))

    by_owner = Server.repairs.record_deposit(elm, 0, Seen.of(2), deposit_of(400), "")
    expect ann.send(by_owner) fails e and e.kind is :forbidden
    expect firm.pay_deposit(0, 400, on: "2027-03-02") fails e and "{e}".contains("hasn't come yet")
    expect firm.pay_deposit(0, 400, on: "2016-12-31") fails e and "{e}".contains("10 years ago")
    expect firm.pay_deposit(0, 1_000.01) fails e and "{e}".contains("more than the quote")
    expect firm.pay_deposit(waiting, 400) fails e and "{e}".contains("hasn't approved")
    expect firm.pay_deposit(declined, 400) fails e and "{e}".contains("has been declined")
    expect firm.pay_deposit(withdrawn, 400) fails e and "{e}".contains("has been withdrawn")
    expect firm.pay_deposit(billed, 400) fails e and "{e}".contains("already been billed")
    expect (firm.totals(), ann.send(Server.repairs.list(elm))) == before

    firm.pay_deposit(0, 1_000, on: "2017-01-01")
    expect figures(firm) == "340.00 in hand, 0.00 held, 0.00 to draw"
  })
}

test "a deposit stays paid as its bill is entered, corrected and taken back" {
  play(() => {
    firm = office_with_roof()
    firm.pay_deposit(0, 400)
    expect firm.bill(0, 399.99) fails e and "{e}".contains("less than the deposit of $400.00")
    firm.bill(0, 1_100)
    expect firm.take_back_deposit(0) fails e and "{e}".contains("already been billed")
    expect firm.bill(0, 399.99) fails e and "{e}".contains("less than the deposit of $400.00")
    expect figures(firm) == "740.00 in hand, 0.00 held, 240.00 to draw"
    firm.bill(0, 400)
    expect figures(firm) == "1440.00 in hand, 0.00 held, 940.00 to draw"
    firm.take_back(0)
    expect figures(firm) == "1440.00 in hand, 600.00 held, 340.00 to draw"
  })
}

test "a repair isn't withdrawn until its deposit is taken back" {
  play(() => {
    firm = office_with_roof()
    firm.pay_deposit(0, 400)
    expect firm.withdraw(0) fails e and "{e}".contains("This repair has a deposit")
    expect firm.draw(340.01) fails e and "{e}".contains("more than the $340.00")
    firm.take_back_deposit(0)
    firm.withdraw(0)
    expect firm.totals() == Totals { rent: 2_000, fees: 160, reserve: 500 }
  })
}
