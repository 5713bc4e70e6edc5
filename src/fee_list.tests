import calls { Seen }
import test_tabs { css }
import server/scenarios { start }
import ./book { day, month }
import ./houses { Terms }
import ./main { play }
import ./office {
  Office, office_of, office_with_rent, open_office, stat_lines, table_rows, terms_for,
}
import ./receipts { Payment }

with scenarios

// Bo's house rents for $1,500, with a fee of 10%. February's rent comes on March 1.
fn bos_house_with_rent() -> Office {
  oak = office_of("bo", Terms { ..terms_for("7 Oak Lane", fee_rate: 10), monthly_rent: 1_500 })
  oak.collect(1_500, for_month: "2027-02")
  oak
}

test "a manager reads each month's fees, by the day received and without what's voided"
    with test_tabs {
  play(() => {
    firm = office_with_rent(fee_rate: 8)
    oak = bos_house_with_rent()
    desk = firm.manager.open_tab("/")
    desk.click("Fees")
    expect desk.texts(css("h1")) == ["Fees for March 2027"]
    expect table_rows(desk)
      == ["7 Oak Lane | bo | $1,500.00 | $150.00", "12 Elm Street | ann | $2,000.00 | $160.00"]
    expect stat_lines(desk) == ["Rent received $3,500.00", "Management fees $310.00"]

    desk.type("Month", "2027-02")
    desk.click("Show")
    expect desk.texts(css("h1")) == ["Fees for February 2027"]
    expect desk.is_visible("No rent was received in this month.")
    expect stat_lines(desk) == ["Rent received $0.00", "Management fees $0.00"]

    firm.manager.send(Server.receipts.void(oak.house_id, 0))
    desk.back()
    expect desk.value("Month") == "2027-03"
    expect table_rows(desk) == ["12 Elm Street | ann | $2,000.00 | $160.00"]
  })
}

fn figures_for_march(firm: Office) -> List<(Usd, Usd)> {
  firm.manager.send(Server.fee_list.for_month(month("2027-03"))).houses
    .map(it => (it.rent, it.fees))
}

test "the list has each receipt's own fee, and rent at 0%, but no top-up or other year" {
  play(() => {
    firm = open_office()
    firm.top_up(100)
    last_year = Payment { amount: 70, date: day("2026-03-31") }
    firm.manager.send(
      Server.receipts.record_rent(firm.house_id, Seen.of(1), month("2026-03"), last_year)
    )
    expect figures_for_march(firm).is_empty()
    firm.collect(1_000)
    expect figures_for_march(firm) == [(1_000, 0)]
    firm.set_rate(8)
    firm.collect(600)
    firm.set_rate(10)
    expect figures_for_march(firm) == [(1_600, 48)]
  })
}

test "an owner has no list of fees" with test_tabs {
  play(() => {
    firm = office_with_rent(fee_rate: 8)
    for owner in [firm.owner, bos_house_with_rent().owner] {
      expect owner.send(Server.fee_list.for_month(none)) fails e and e.kind is :forbidden
      expect not owner.open_tab("/").is_visible("Fees")
      expect owner.open_tab("/fees").is_visible("Back to the houses")
    }
  })
}

test "the list opens at this month by the office's clock" {
  play(() => {
    firm = open_office()
    start(["TZ=HST10"])
    expect firm.manager.send(Server.fee_list.for_month(none)).month == month("2027-02")
  })
}
