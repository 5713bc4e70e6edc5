import test_tabs { BrowserTab, css }
import server/scenarios { wait }
import ./account { signed_in }
import ./book { day, month }
import ./houses { Terms }
import ./main { play }
import ./office {
  Office, confirming, office_with_rent, open_office, terms_for, payment_of, rent_call, sum_lines,
  table_rows, wait_for_last_minutes_of_march, while_hidden,
}
import ./races { race }

with scenarios

test "a manager records rent in two parts, and voids one that bounced" with test_tabs {
  play(() => {
    Office { manager, owner, house_id, .. } = open_office()
    tab = manager.open_tab("/houses/{house_id}?tab=receipts")
    expect tab.is_visible("No rent has been recorded yet.")
    tab.click("Record rent")
    tab.type("Amount", "1,200.50")
    tab.type("Received on", "2027-02-27")
    tab.type("Note (optional)", "Check 7")
    tab.click("Record")
    tab.click("Record rent")
    expect tab.value("Amount") == "799.50"
    tab.click("Record")
    expect sum_lines(tab).last() == "Free to draw $1,500.00" and tab.count(css(".rent-due")) == 0

    tab.click("Void $1,200.50")
    tab.click("Void it")
    owners_tab = owner.open_tab("/houses/{house_id}?tab=receipts")
    expect table_rows(owners_tab) == [
      "Rent for March 2027 | Mar 1, 2027 | $799.50 | $0.00",
      "Rent for March 2027 | Feb 27, 2027 | Check 7 | $1,200.50 | $0.00 | Voided",
    ]
    expect owners_tab.texts(css("figcaption span")) == ["Reserve $500.00", "Free to draw $299.50"]
    expect not owners_tab.is_visible("Record rent")
  })
}

test "a rent form that's left open over a month's last midnight is saved as it showed"
    with test_tabs {
  play(() => {
    firm = open_office()
    wait_for_last_minutes_of_march()
    (address, opener) =
      each(("/houses/{firm.house_id}", "Record rent"), ("/", "Record $2,000.00 for 12 Elm Street"))
    tab = signed_in("admin").open_tab(address)
    tab.click(opener)
    tab.type("Amount", "2000")
    wait(10m)
    tab.click("Record")
    tab.visit("/houses/{firm.house_id}?tab=receipts")
    expect table_rows(tab) == ["Rent for March 2027 | Mar 31, 2027 | $2,000.00 | $0.00 | Void"]
  })
}

test "rent is recorded for any month that's allowed, and shows as paid once that comes"
    with test_tabs {
  play(() => {
    firm = open_office(fee_rate: 8)
    tab = firm.manager.open_tab("/houses/{firm.house_id}?tab=receipts")
    for chosen in ["2017-01", "2028-12", "2027-07"] {
      tab.click("Record rent")
      expect tab.value("Rent for") == "2027-03"
      tab.type("Rent for", chosen)
      tab.click("Record")
    }

    expect tab.texts(css("tbody tr > :first-child"))
      == ["Rent for July 2027", "Rent for December 2028", "Rent for January 2017"]
    expect firm.collect(2_000, for_month: each("2016-12", "2029-01")) fails e
      and e.message == "That month is too far from now."

    tab.close()
    wait(122 * 24h)
    desk = signed_in("admin").open_tab("/")
    expect desk.is_visible("Paid")
  })
}

test "the months that are offered for rent are just those that the server takes" with test_tabs {
  set_time_limit(120s)
  (days, present) = each((0, "2027-03"), (305, "2027-12"), (306, "2028-01"))
  play(() => {
    house_id = open_office().house_id
    wait(days * 24h)
    manager = signed_in("admin")
    var taken = List<Text>()
    for tried in month("2015-01").through(month("2031-12")) {
      rent = Server.receipts.record_rent(house_id, Seen.of(taken.size), tried, payment_of(5))
      if manager.post_call(rent).status() == 200 {
        taken.push("{time.month_names[tried.month - 1]} {tried.year}")
      }
    }

    tab = manager.open_tab("/houses/{house_id}")
    tab.click("Record rent")
    expect tab.value("Rent for") == present
    expect tab.texts(css("[name=month] option")) == taken.reversed() and taken.size == 12 * 12
  })
}

test "a top-up covers a shortfall with no question, and a cent more is asked about" with test_tabs {
  play(() => {
    firm = open_office()
    firm.collect(120)
    tab = firm.manager.open_tab("/houses/{firm.house_id}")
    expect tab.has_text(css(".shortfall"), "This house is $380.00 short.")
    tab.click("Record a top-up")
    tab.type("Amount", "380.01")
    tab.click("Record")
    expect tab.is_visible("This is $0.01 more than the shortfall, which is $380.00.")
    tab.click("Go back")
    tab.type("Amount", "380")
    tab.click("Record")
    expect sum_lines(tab)[..2] == ["Rent collected to date $120.00", "Owner's top-ups $380.00"]
    expect sum_lines(tab).last() == "Free to draw $0.00"

    tab.click("Record a top-up")
    expect tab.value("Amount") == ""
    tab.type("Amount", "25")
    tab.click("Record")
    expect tab.is_visible("This is $25.00 more than the shortfall, which is $0.00.")
    tab.click("Record anyway")
    expect sum_lines(tab).last() == "Free to draw $25.00"
  })
}

// Rent has covered all but $100 of a shortfall of $2,100, and the manager enters a top-up for it
// all.
fn enter_late_top_up(firm: Office) -> BrowserTab {
  firm.approve(firm.propose("Boiler", 1_600))
  expect firm.totals().shortfall() == 2_100
  firm.collect(2_000)
  tab = firm.manager.open_tab("/houses/{firm.house_id}")
  tab.click("Record a top-up")
  tab.type("Amount", "2100")
  tab.click("Record")
  expect tab.is_visible("This is $2,000.00 more than the shortfall, which is $100.00.")
  tab
}

test "a top-up that's over the shortfall is saved only if it's confirmed" with test_tabs {
  play(() => {
    firm = open_office()
    tab = enter_late_top_up(firm)
    is_wanted = each(false, true)
    tab.click(if is_wanted { "Record anyway" } else { "Go back" })
    expect tab.is_visible("The top-up is recorded.") == is_wanted
    expect firm.totals().top_ups == if is_wanted { 2_100 } else { 0 }
    expect firm.totals().available() == if is_wanted { 2_000 } else { 0 }
  })
}

test "a manager is asked again if the shortfall changes before they confirm" with test_tabs {
  play(() => {
    firm = open_office()
    tab = enter_late_top_up(firm)
    firm.withdraw(0)
    tab.click("Record anyway")
    expect tab.is_visible("This is $2,100.00 more than the shortfall, which is $0.00.")
    expect firm.totals().top_ups == 0
    tab.click("Record anyway")
    expect firm.totals().top_ups == 2_100
  })
}

test "confirming is stopped if someone records the same payment meanwhile" with test_tabs {
  play(() => {
    firm = open_office()
    tab = enter_late_top_up(firm)
    _ = confirming(confirmed => firm.top_up(2_100, note: "By post", confirmed: confirmed))
    wait(each(0s, 20s))
    tab.click("Record anyway")
    expect firm.totals().top_ups == 2_100 and not tab.is_visible("Record anyway")
  })
}

test "rent that's over the month's is saved only if it's confirmed" with test_tabs {
  play(() => {
    firm = open_office()
    firm.collect(2_000, note: "Check 7")
    tab = firm.manager.open_tab("/houses/{firm.house_id}")
    tab.click("Record rent")
    tab.type("Amount", "2000")
    tab.type("Note (optional)", "Check #7")
    tab.click("Record")
    warning = "March 2027 already has $2,000.00. With this it would have $4,000.00, and the monthly rent is $2,000.00."
    expect tab.is_visible(warning)
    for confirmed in [none, some(Text(warning))] {
      expect firm.collect(2_000, note: "Check 7", confirmed: confirmed) fails e
        and e.message == already_recorded
    }

    is_wanted = each(false, true)
    tab.click(if is_wanted { "Record anyway" } else { "Go back" })
    expect firm.totals().rent == if is_wanted { 4_000 } else { 2_000 }
  })
}

test "each month's rent is compared with the present monthly rent, without what's voided" {
  play(() => {
    firm = office_with_rent()
    firm.collect(1_200, for_month: "2027-04")
    firm.collect(800, for_month: "2027-04")
    expect firm.collect(0.01, for_month: "2027-04") fails e
      and e.message.starts_with("April 2027 already has $2,000.00.")
    firm.manager.send(Server.receipts.void(firm.house_id, 2))
    firm.collect(800, for_month: "2027-04")

    terms = terms_for("12 Elm Street")
    _ = firm.manager.send(Server.houses.change(firm.house_id, calls.Edit.of(terms, Terms {
      ..terms,
      monthly_rent: 0,
    })))

    expect firm.collect(0.01, for_month: "2026-12") fails e
      and e.message.starts_with("December 2026 already has $0.00.")
  })
}

test "the very same top-up is refused, even if it's confirmed" {
  play(() => {
    firm = office_with_rent()
    warning = confirming(confirmed => firm.top_up(100, confirmed: confirmed))
    expect firm.top_up(100, confirmed: each(none, warning)) fails e
      and e.message == already_recorded
  })
}

test "two managers who record the same check at once record it once" {
  play(() => {
    firm = open_office()
    firm.manager.send(rent_call(firm.house_id, 0, 2_000))
    expect firm.manager.send(rent_call(firm.house_id, 0, 2_000)) fails e
      and e.message == may_be_the_same
    expect firm.totals().rent == 2_000
  })
}

test "two managers who record the same top-up at once record it once" {
  play(() => {
    firm = open_office()
    same_top_up = Server.receipts.record_top_up(firm.house_id, Seen.of(0), payment_of(100))
    _ = race([(firm.manager, same_top_up), (firm.manager, same_top_up)])
    expect firm.totals().top_ups == 100
  })
}

test "two managers who record the replacement for a bounced check record it once" with test_tabs {
  play(() => {
    firm = open_office()
    firm.collect(2_000, note: "Check 7")
    tab = firm.manager.open_tab("/houses/{firm.house_id}")
    tab.click("Record rent")
    tab.type("Amount", "2000")
    while_hidden(tab, () => {
      firm.manager.send(Server.receipts.void(firm.house_id, 0))
      firm.collect(2_000, note: "Check 8")
    })

    tab.click("Record")
    expect firm.totals().rent == 2_000
  })
}

type Meanwhile = rent | top_up | void_rent | void_top_up | repair

test "a receipt's form is stopped once by any changes to the receipts, and by no other"
    with test_tabs {
  set_time_limit(120s)
  opener = each("Record rent", "Record a top-up")
  changes = [each(Meanwhile.all), each(Meanwhile.all)]
  play(() => {
    firm = open_office()
    firm.collect(100)
    firm.top_up(100)
    tab = firm.manager.open_tab("/houses/{firm.house_id}")
    tab.click(opener)
    tab.type("Amount", "100")
    while_hidden(tab, () => {
      for i, change in changes {
        match change {
          :rent => firm.collect(100, note: "Check {i}")
          :top_up => firm.top_up(100, note: "Check {i}")
          :void_rent => firm.manager.send(Server.receipts.void(firm.house_id, 0))
          :void_top_up => firm.manager.send(Server.receipts.void(firm.house_id, 1))
          :repair => firm.approve(firm.propose("Job {i}", 100))
        }
      }
    })

    count_before = firm.owner.send(Server.receipts.list(firm.house_id)).size
    tab.type("Note (optional)", "By post")
    if changes.any(change => change is not :repair) {
      tab.click("Record")
      expect firm.owner.send(Server.receipts.list(firm.house_id)).size == count_before
    }

    tab.click("Record")
    expect firm.owner.send(Server.receipts.list(firm.house_id)).size == count_before + 1
  })
}

test "rent is recorded once, whatever the network does" with test_tabs {
  play(() => {
    firm = open_office()
    tab = firm.manager.open_tab("/houses/{firm.house_id}")
    tab.click("Record rent")
    tab.set_network(each(:lost_request(1), :lost_reply(1), :repeat(5s)))
    tab.click("Record")
    wait(45s)
    expect firm.totals().rent == 2_000 and not tab.is_visible("Cancel")
  })
}

test "a payment is only taken for a repeat if it's just like one that still counts" {
  play(() => {
    firm = open_office()
    Office { manager, house_id, .. } = firm
    firm.collect(100, note: "Check 7")
    expect firm.collect(100, note: " check 7 ") fails e and "{e}".contains(already_recorded)
    manager.send(Server.receipts.void(house_id, 0))
    firm.collect(100, note: "Check 7")

    firm.collect(100, note: "Check 8")
    firm.collect(101, note: "Check 7")
    firm.top_up(100, note: "Check 7")
    same = payment_of(100, note: "Check 7")
    manager.send(Server.receipts.record_rent(house_id, Seen.of(6), month("2027-02"), same))
    earlier = Payment { ..same, date: day("2027-02-28") }
    manager.send(Server.receipts.record_rent(house_id, Seen.of(7), month("2027-03"), earlier))
    expect firm.totals().rent == 501 and firm.totals().top_ups == 100
  })
}

test "a receipt can't be dated tomorrow, or in a mistyped year" {
  play(() => {
    Office { manager, house_id, .. } = open_office()
    payment = Payment { amount: 5, date: day(each("2027-03-02", "0027-03-01")) }
    rent = Server.receipts.record_rent(house_id, Seen.of(0), month("2027-03"), payment)
    expect manager.send(rent) fails e and e.kind is :invalid
    expect manager.send(Server.receipts.record_top_up(house_id, Seen.of(0), payment)) fails e
      and e.kind is :invalid
    far_off = Server.receipts.record_rent(house_id, Seen.of(0), month("9999-12"), payment_of(5))
    expect manager.send(far_off) fails e and e.message == "That month is too far from now."
  })
}

test "an owner can't record or void money, and a house that has some isn't removed" {
  play(() => {
    firm = open_office()
    Office { manager, owner, house_id, .. } = firm
    firm.collect(100)
    expect owner.send(rent_call(house_id, 1, 5)) fails e and e.kind is :forbidden
    expect owner.send(Server.receipts.record_top_up(house_id, Seen.of(0), payment_of(5))) fails e
      and e.kind is :forbidden
    expect owner.send(Server.receipts.void(house_id, 0)) fails e and e.kind is :forbidden
    expect manager.send(Server.receipts.void(house_id, 1)) fails e and e.kind is :not_found
    expect manager.send(Server.houses.remove(house_id)) fails e
      and e.message.contains("has entries")
  })
}
