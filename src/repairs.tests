import tasks
import server/scenarios
import ./book { bill_of }
import ./main { play }
import ./office { Office, office_with_rent, proposal_of }
import ./payouts
import ./people { invited }

with scenarios

test "a quote is held from its approval until a bill takes its place" {
  play(() => {
    firm = office_with_rent()
    boiler = firm.propose("Boiler", 600)
    expect firm.totals().available() == 1_500
    firm.approve(boiler)
    expect firm.totals() == Totals { rent: 2_000, reserve: 500, quotes: 600 }
    expect firm.draw(900.01) fails _
    firm.bill(boiler, 7_250)
    firm.bill(boiler, 725)
    expect firm.totals() == Totals { rent: 2_000, reserve: 500, bills: 725 }
  })
}

test "an approval is refused if the figures aren't those that the owner saw" {
  play(() => {
    firm = office_with_rent()
    seen = firm.preview(firm.propose("Boiler", 600))
    firm.draw(1_000)
    expect firm.ann.send(Server.repairs.approve(firm.elm, seen)) fails e
      and e.message == figures_have_changed
    expect firm.totals().quotes == 0
  })
}

test "an approval and a request that arrive together don't both get the same money" {
  play(() => {
    firm = office_with_rent()
    seen = firm.preview(firm.propose("Boiler", 600))
    sent = [Server.repairs.approve(firm.elm, seen), Server.payouts.request(firm.elm, 1_500)]
    simulate(only: [], () => {
      replies = tasks.map_index(2, i => firm.ann.post_call(sent[i]))
      expect replies.count(reply => reply.status() == 200) == 1
    })
  })
}

test "a repair isn't billed before it's approved, or once it's declined" {
  play(() => {
    firm = office_with_rent()
    boiler = firm.propose("Boiler", 600)
    expect firm.bill(boiler, 600) fails e and "{e}".contains("hasn't approved this repair yet")
    firm.ann.send(Server.repairs.decline(firm.elm, boiler, ""))
    expect firm.bill(boiler, 600) fails e and "{e}".contains("has been declined")
    expect firm.totals().available() == 1_500
  })
}

test "a screen that's out of date can't approve, decline, bill or withdraw" {
  play(() => {
    firm = office_with_rent()
    Office { manager, ann, elm, .. } = firm
    (gate, roof) = (firm.propose("Gate", 100), firm.propose("Roof", 200))
    seen = firm.preview(gate)
    manager.send(Server.repairs.withdraw(elm, gate, Seen.of(:proposed), ""))
    expect ann.send(Server.repairs.approve(elm, seen)) fails e and e.message.contains("withdrawn")

    firm.approve(roof)
    expect ann.send(Server.repairs.decline(elm, roof, "")) fails e
      and e.message.contains("already been approved")
    withdrawing = Server.repairs.withdraw(elm, roof, Seen.of(:proposed), "")
    expect manager.send(withdrawing) fails e and e.code == "changed_elsewhere"

    firm.bill(roof, 210)
    billing = Server.repairs.enter_bill(elm, roof, Seen.of(:approved), bill_of(220), "")
    expect manager.send(billing) fails e and e.code == "changed_elsewhere"
  })
}

test "only the owner answers a quote, and only a manager does the rest" {
  play(() => {
    (firm, (bo, _)) = (office_with_rent(), invited("bo"))
    Office { manager, ann, elm, .. } = firm
    seen = firm.preview(firm.propose("Boiler", 600))
    for answer in [Server.repairs.approve(elm, seen), Server.repairs.decline(elm, 0, "")] {
      expect manager.send(answer) fails e and e.kind is :forbidden
      expect bo.send(answer) fails e and e.kind is :not_found
    }

    firm.approve(0)
    for_managers = [
      Server.repairs.propose(elm, proposal_of("Pool", 5)),
      Server.repairs.withdraw(elm, 0, Seen.of(:approved), ""),
      Server.repairs.enter_bill(elm, 0, Seen.of(:approved), bill_of(1), ""),
    ]
    for call in for_managers { expect ann.send(call) fails e and e.kind is :forbidden }
  })
}

test "a bill can't be dated tomorrow" {
  play(() => {
    firm = office_with_rent()
    firm.approve(firm.propose("Boiler", 600))
    expect firm.bill(0, 600, on: "2027-03-02") fails e and "{e}".contains("hasn't come yet")
  })
}
