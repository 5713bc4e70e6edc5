import calls { Seen }
import test_tabs { css }
import server/scenarios
import ./book { bill_of, day, deposit_of, month, repair_of }
import ./costs { NewCost }
import ./main { play }
import ./office { Office, cost_of, office_with_rent, stat_lines, table_rows }
import ./payouts
import ./receipts { Payment }

test "the last statement ends with the money that's in hand" (ledger: Book) {
  last_year = all_in(ledger).map(it => it.date.year).max() else 2027
  expect statement.for_year(all_in(ledger), last_year).closing == ledger.totals().balance()
}

test "a deposit is listed on its own date, and its bill has what was left to pay" {
  (paid_on, billed, first, second) = each(
    ("2027-02-01", bill_of(450), "Repair deposit -400.00", "Repair bill -50.00"),
    ("2027-03-01", bill_of(400), "Repair deposit -400.00", "Repair bill 0.00"),
    ("2027-03-01", bill_of(450, "2027-02-01"), "Repair bill -50.00", "Repair deposit -400.00"),
  )
  repair = Repair { ..repair_of(1_000, :billed(billed)), deposit: deposit_of(400, paid_on) }
  shown = statement.for_year(all_in(Book { reserve: 0, repairs: [repair] }), 2027)
  expect shown.lines.map(it => "{it.movement.kind.label()} {it.movement.amount}") == [first, second]
  expect shown.closing == -billed.amount
}

// December's rent is recorded last, and a quote and a request are left waiting.
fn office_with_two_years() -> Office {
  firm = office_with_rent()
  firm.draw(300)
  firm.draw(7)
  firm.manager.send(Server.payouts.send(firm.house_id, 0, "=ACH"))
  firm.approve(firm.propose("Gate", 50))
  firm.approve(firm.propose("Boiler", 600))
  firm.bill(1, 640, on: "2027-01-01")
  late = Payment { amount: 1_900, date: day("2026-12-31") }
  firm.manager.send(Server.receipts.record_rent(firm.house_id, Seen.of(1), month("2026-12"), late))
  firm
}

test "an owner reads each year's statement, and downloads one" with scenarios, test_tabs {
  play(() => {
    firm = office_with_two_years()
    tab = firm.owner.open_tab("/houses/{firm.house_id}")
    tab.click("Statement")
    expect tab.texts(css(".stats dd"))
      == ["$1,900.00", "$2,000.00", "$0.00", "−$640.00", "−$300.00", "$2,960.00"]
    expect table_rows(tab) == [
      "Repair bill | Jan 1, 2027 | Boiler (Ace Repairs) | −$640.00 | $1,260.00",
      "Rent | Mar 1, 2027 | $2,000.00 | $3,260.00",
      "Payout | Mar 1, 2027 | =ACH | −$300.00 | $2,960.00",
    ]

    tab.click("Download")
    [file] = tab.downloads() else panic("there should be one download")
    expect file.name == "12 Elm Street 2027.csv"
    expect file.text().replace(`"`, "").lines().last() == "2027-03-01,Payout,'=ACH,-300.00,2960.00"

    tab.type("Year", "2026")
    expect table_rows(tab) == ["Rent | Dec 31, 2026 | $1,900.00 | $1,900.00"]
  })
}

test "a statement and its download have the rent in full, its fee and each cost"
    with scenarios, test_tabs {
  play(() => {
    firm = office_with_rent(fee_rate: 8)
    firm.pay(NewCost { ..cost_of(400), kind: :insurance, payee: "Acme Mutual" })
    tab = firm.owner.open_tab("/houses/{firm.house_id}?tab=statement")
    expect stat_lines(tab) == [
      "Brought forward $0.00",
      "Rent $2,000.00",
      "Management fees −$160.00",
      "Insurance −$400.00",
      "Repair bills $0.00",
      "Payouts $0.00",
      "Left in hand $1,440.00",
    ]
    expect table_rows(tab) == [
      "Rent | Mar 1, 2027 | $2,000.00 | $2,000.00",
      "Management fee | Mar 1, 2027 | On $2,000.00 of rent | −$160.00 | $1,840.00",
      "Insurance | Mar 1, 2027 | Acme Mutual | −$400.00 | $1,440.00",
    ]

    tab.click("Download")
    expect tab.downloads()[0].text().replace(`"`, "").lines()[1..] == [
      "2027-03-01,Rent,,2000.00,2000.00",
      "2027-03-01,Management fee,On $2,000.00 of rent,-160.00,1840.00",
      "2027-03-01,Insurance,Acme Mutual,-400.00,1440.00",
    ]
  })
}

test "each year totals its own fees and kinds of cost, without what's voided"
    with scenarios, test_tabs {
  play(() => {
    firm = office_with_rent(fee_rate: 8)
    early = Payment { amount: 1_000, date: day("2026-12-31") }
    firm.manager.send(
      Server.receipts.record_rent(firm.house_id, Seen.of(1), month("2027-01"), early)
    )
    firm.manager.send(Server.receipts.void(firm.house_id, 0))
    firm.pay(NewCost { ..cost_of(7), kind: :insurance })
    firm.manager.send(Server.costs.void(firm.house_id, 0))
    firm.pay(NewCost { ..cost_of(300), date: day("2026-06-01") })
    firm.pay(NewCost { ..cost_of(11), kind: :association_dues })
    firm.pay(NewCost { ..cost_of(20), kind: :utilities })
    firm.pay(NewCost { ..cost_of(25), kind: :utilities })

    tab = firm.owner.open_tab("/houses/{firm.house_id}?tab=statement")
    expect stat_lines(tab)[..5] == [
      "Brought forward $620.00",
      "Rent $0.00",
      "Management fees $0.00",
      "Utilities −$45.00",
      "Association dues −$11.00",
    ]
    tab.type("Year", "2026")
    expect stat_lines(tab)[1..5] == [
      "Rent $1,000.00",
      "Management fees −$80.00",
      "Property tax −$300.00",
      "Repair bills $0.00",
    ]
  })
}

test "a long statement shows 100 lines at a time, but totals and downloads them all"
    with scenarios, test_tabs {
  set_time_limit(120s)
  play(() => {
    firm = office_with_rent(fee_rate: 8).managed_by("meg")
    for i in 0..101 { firm.pay(NewCost { ..cost_of(1), note: "Bill {i}" }) }
    tab = firm.owner.open_tab("/houses/{firm.house_id}?tab=statement")
    rows = table_rows(tab)
    expect rows.size == 100
    expect rows.last() == "Property tax | Mar 1, 2027 | Lake County | −$1.00 | $1,742.00"
    expect stat_lines(tab).last() == "Left in hand $1,739.00"

    tab.click("Download")
    lines = tab.downloads()[0].text().replace(`"`, "").lines().map(line => Text(line))
    expect lines[0].ends_with("Date,Entry,Detail,Amount (USD),In hand (USD)")
    expect lines.size == 1 + 103
    expect lines.last() == "2027-03-01,Property tax,Lake County,-1.00,1739.00"
  })
}
