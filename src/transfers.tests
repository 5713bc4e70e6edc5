// A payout that's marked as sent is listed for every manager, until one has made its transfer.
import calls { Edit }
import test_tabs { BrowserTab, css }
import server/scenarios { kill, start, wait }
import ./account
import ./main { play }
import ./movements
import ./office { Office, bos_house, office_with_rent, open_on_phone }
import ./overview
import ./payouts
import ./people { invited }
import ./races { count_accepted, race_two_managers }
import ./receipts

with scenarios

test "a transfer is listed through a lost reply and a restart, until it's made" with test_tabs {
  play(() => {
    (firm, (meg, _)) = (office_with_rent(), invited("meg", :manager))
    Office { manager, owner, house_id, .. } = firm
    firm.draw(900)
    desk = meg.open_tab("/")
    desk.click("Send $900.00")
    desk.set_network(:lost_reply(1_000))
    desk.click("Mark as sent")
    wait(1m)
    desk.set_network(:ok)
    if each(false, true) {
      kill()
      start([])
    }

    desk.reload()
    for tab in [desk, manager.open_tab("/")] {
      expect tab.is_visible("Transfers to make")
      expect tab.texts(css(".to-transfer p, .to-transfer small"))
        == ["$900.00 · ann (ann@example.com), since Mar 1", "12 Elm Street"]
    }

    expect not owner.open_tab("/").is_visible("Transfers to make")
    expect owner.send(Server.overview.list())[0].to_transfer.is_empty()
    expect owner.send(Server.payouts.mark_transferred(house_id, 0)) fails e and e.kind is :forbidden

    (totals, statement) = (firm.totals(), owner.send(Server.movements.list(house_id)))
    desk.click("Transfer made: $900.00 to ann (ann@example.com)")
    expect not desk.is_visible("Transfers to make")
    expect totals.available() == 600 and firm.totals() == totals
    expect owner.send(Server.movements.list(house_id)) == statement
  })
}

test "a transfer warns every manager for as long as its house is short" with test_tabs {
  play(() => {
    firm = office_with_rent(fee_rate: 8).managed_by("meg")
    firm.draw(1_340)
    firm.manager.send(Server.payouts.send(firm.house_id, 0, ""))
    desks = [firm.manager.open_tab("/"), invited("max", :manager).0.open_tab("/")]
    expect_transfer(desks, [])
    firm.manager.send(Server.receipts.void(firm.house_id, 0))
    expect_transfer(desks, ["This house is $1,840.00 short. Check before you make this transfer."])
    firm.collect(1_000)
    expect_transfer(desks, ["This house is $920.00 short. Check before you make this transfer."])
    firm.collect(1_000, note: "Check 2")
    expect_transfer(desks, [])

    firm.manager.send(Server.receipts.void(firm.house_id, 1))
    wait(5s)
    desks[0].click("Transfer made: $1,340.00 to ann (ann@example.com)")
    expect not desks[0].is_visible("Transfers to make") and firm.totals().sent == 1_340
  })
}

fn expect_transfer(desks: [BrowserTab], warnings: List<Text>) {
  wait(5s)
  for desk in desks {
    expect desk.texts(css(".to-transfer b")) == ["$1,340.00"]
    expect desk.texts(css(".to-transfer .shortfall")) == warnings
  }
}

// These are sent on one day, in an order that isn't that of their houses, requests or amounts.
fn office_with_three_transfers() -> Office {
  (firm, oak) = (office_with_rent(), bos_house())
  oak.collect(2_000)
  firm.draw(200)
  firm.draw(300)
  oak.draw(100)
  for (id, number) in [(firm.house_id, 1), (oak.house_id, 0), (firm.house_id, 0)] {
    firm.manager.send(Server.payouts.send(id, number, ""))
    wait(1s)
  }

  firm
}

test "transfers are listed in the order that they were marked as sent" with test_tabs {
  play(() => {
    desk = office_with_three_transfers().manager.open_tab("/")
    expect desk.texts(css(".to-transfer p")) == [
      "$300.00 · ann (ann@example.com), since Mar 1",
      "$100.00 · bo (bo@example.com), since Mar 1",
      "$200.00 · ann (ann@example.com), since Mar 1",
    ]
  })
}

test "a double click doesn't mark the transfer that moves up under the pointer" with test_tabs {
  play(() => {
    desk = office_with_three_transfers().manager.open_tab("/")
    first = css(".to-transfer li:first-child button")
    place = desk.bounding_box(first)
    desk.double_click(first)
    expect desk.bounding_box(first).overlaps(place)
    expect desk.texts(css(".to-transfer b")) == ["$100.00", "$200.00"]
  })
}

test "on a phone, a long name doesn't push the email address out of sight" with test_tabs {
  play(() => {
    firm = office_with_three_transfers()
    _ = firm.owner.send(Server.account.rename(Edit.of("ann", "W".repeat(100))))
    firm.draw(50)
    phone = open_on_phone(firm.manager, "/")
    expect not phone.overflows_horizontally(css("main"))
    for list in [".to-transfer", ".to-send"] { expect not phone.overflows_horizontally(css(list)) }
    phone.click("Send $50.00")
    expect not phone.overflows_horizontally(css(".form-dialog"))
  })
}

test "two managers who mark a transfer as made at once mark just that one" {
  play(() => {
    firm = office_with_three_transfers()
    same_call = Server.payouts.mark_transferred(firm.house_id, 0)
    expect count_accepted(race_two_managers(firm, same_call)) == 2
    left = firm.manager.send(Server.overview.list()).flat_map(it => it.to_transfer)
    expect left.map(it => it.amount) == [300, 100]
  })
}

test "a payout that's waiting or canceled has no transfer to make" {
  play(() => {
    firm = office_with_rent()
    firm.draw(900)
    if each(false, true) { firm.owner.send(Server.payouts.cancel(firm.house_id, 0)) }
    expect firm.manager.send(Server.overview.list())[0].to_transfer.is_empty()
    expect firm.manager.send(Server.payouts.mark_transferred(firm.house_id, 0)) fails e
      and e.message == "That payout hasn't been marked as sent."
  })
}
