// Nothing is recorded twice because a reply was lost. These try each form that adds something.
import calls { Seen }
import test_tabs { BrowserTab, css }
import server/scenarios { TestClient, kill, start, wait }
import ./costs
import ./houses
import ./main { play }
import ./office { Office, cost_of, open_office, payment_of, proposal_of, rent_call, terms_for }
import ./overview
import ./payouts
import ./receipts
import ./repairs

with scenarios

table Entry | opener: Str        | submit: Str {
  rent      | "Record rent"      | "Record"
  top_up    | "Record a top-up"  | "Record"
  cost      | "Record a cost"    | "Record"
  repair    | "Propose a repair" | "Propose"
  payout    | "Request a payout" | "Request"
  house     | "Add a house"      | "Add house"
}

// Each entry is for $100, and the house has room for several, so no limit would stop a second one.
fn office_for(entry: Entry) -> Office {
  firm = open_office()
  if entry is :payout { firm.collect(2_000) }
  firm
}

fn author(firm: Office, entry: Entry) -> TestClient {
  if entry is :payout { firm.owner } else { firm.manager }
}

fn screen_for(firm: Office, entry: Entry) -> BrowserTab {
  if entry is :house { return firm.manager.open_tab("/") }
  author(firm, entry).open_tab("/houses/{firm.house_id}")
}

fn fill_in(tab: BrowserTab, entry: Entry) {
  tab.click(entry.opener)
  if entry is :repair {
    tab.type("What needs doing", "Boiler")
    tab.type("Contractor", "Ace Heating")
    tab.type("Quote", "100")
  } else if entry is :cost {
    tab.type("Kind", "Property tax")
    tab.type("Paid to", "Lake County")
    tab.type("Amount", "100")
  } else if entry is :house {
    tab.type("Address", "7 Oak Lane")
    tab.type(css("[role=combobox]"), "ann")
    tab.press("enter")
    tab.type("Monthly rent", "100")
    tab.type("Standing reserve", "100")
  } else {
    tab.type("Amount", "100")
  }
}

fn send_entry(client: TestClient, firm: Office, entry: Entry) {
  id = firm.house_id
  match entry {
    :rent => client.send(rent_call(id, 0, 100))
    :top_up => client.send(Server.receipts.record_top_up(id, Seen.of(0), payment_of(100)))
    :cost => client.send(Server.costs.record(id, cost_of(100)))
    :repair => client.send(Server.repairs.propose(id, proposal_of("Boiler", 100)))
    :payout => client.send(Server.payouts.request(id, 100))
    :house => _ = client.send(Server.houses.add(firm.owner_id, terms_for("7 Oak Lane")))
  }
}

fn count_saved(firm: Office, entry: Entry) -> Int {
  match entry {
    :rent | :top_up => firm.owner.send(Server.receipts.list(firm.house_id)).size
    :cost => firm.owner.send(Server.costs.list(firm.house_id)).size
    :repair => firm.owner.send(Server.repairs.list(firm.house_id)).size
    :payout => firm.owner.send(Server.payouts.list(firm.house_id)).size
    :house => firm.owner.send(Server.overview.list()).count(it => it.house.id != firm.house_id)
  }
}

test "one press saves one entry, whatever the network does" with test_tabs {
  set_time_limit(120s)
  entry = each(Entry.all)
  play(() => {
    firm = office_for(entry)
    tab = screen_for(firm, entry)
    fill_in(tab, entry)
    tab.set_network(each(:lost_request(1), :lost_reply(1), :repeat(5s)))
    tab.click(entry.submit)
    wait(45s)
    expect count_saved(firm, entry) == 1 and tab.count(css(".form-dialog")) == 0
  })
}

test "pressing again, after the page has given up on a reply, saves nothing more" with test_tabs {
  entry = each(Entry.all)
  play(() => {
    firm = office_for(entry)
    tab = screen_for(firm, entry)
    submit_unanswered(tab, entry)
    tab.click(entry.submit)
    expect count_saved(firm, entry) == 1

    // A receipt's call counts the changes so far, which have grown, so it isn't quite the same
    // call.
    expect tab.is_visible(match entry {
      :rent | :top_up => "Your earlier try was saved, so this one wasn't sent. Please check."
      :cost | :repair | :payout | :house =>
        "That was the same as your earlier try, so it's been saved only once."
    })
  })
}

test "an entry that's typed again after a reload is stopped" with test_tabs {
  entry = each(Entry.all)
  play(() => {
    firm = office_for(entry)
    tab = screen_for(firm, entry)
    submit_unanswered(tab, entry)
    tab.reload()
    fill_in(tab, entry)
    tab.click(entry.submit)
    expect count_saved(firm, entry) == 1
    expect tab.texts(css("dialog")).any(text => text.contains("has already been"))
  })
}

test "a request that's confirmed as another is saved once, though its reply is lost"
    with test_tabs {
  play(() => {
    firm = office_for(:payout)
    firm.draw(100)
    tab = firm.owner.open_tab("/houses/{firm.house_id}")
    fill_in(tab, :payout)
    tab.click("Request")
    tab.set_network(:lost_reply(1_000))
    tab.click("Request another")
    wait(1m)
    tab.set_network(:ok)
    tab.click("Request")
    expect count_saved(firm, :payout) == 2
    expect tab.is_visible("Your earlier try was saved, so this one wasn't sent. Please check.")
  })
}

test "a receipt that's confirmed is saved once, though its reply is lost" with test_tabs {
  entry = each(Entry.rent, Entry.top_up)
  play(() => {
    firm = open_office()
    firm.collect(2_000)
    tab = screen_for(firm, entry)
    fill_in(tab, entry)
    tab.click("Record")
    tab.set_network(:lost_reply(1_000))
    tab.click("Record anyway")
    wait(1m)
    tab.set_network(:ok)
    tab.click("Record")
    expect count_saved(firm, entry) == 2
    expect tab.is_visible("Your earlier try was saved, so this one wasn't sent. Please check.")
  })
}

fn submit_unanswered(tab: BrowserTab, entry: Entry) {
  fill_in(tab, entry)
  tab.set_network(:lost_reply(1_000))
  tab.click(entry.submit)
  wait(1m)
  expect tab.is_visible("This may or may not have been saved. Please check.")
  tab.set_network(:ok)
}

test "a call that's sent again after a restart succeeds, and saves nothing more" {
  entry = each(Entry.all)
  play(() => {
    firm = office_for(entry)
    same_key = author(firm, entry).with_header("idempotency-key", "first-try")
    send_entry(same_key, firm, entry)
    kill()
    start([])
    send_entry(same_key, firm, entry)
    expect count_saved(firm, entry) == 1
  })
}
