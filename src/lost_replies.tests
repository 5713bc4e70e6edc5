// Nothing is recorded twice because a reply was lost. These try each form that adds something.
import calls { Seen }
import test_tabs { BrowserTab, css }
import server/scenarios { TestClient, kill, start, wait }
import ./costs
import ./forms { Form, fill_in, get_ready_for, open_form, submit_button }
import ./houses
import ./main { play }
import ./office {
  Office, cost_of, office_with_rent, open_office, payment_of, proposal_of, rent_call, terms_for,
}
import ./overview
import ./payouts
import ./receipts
import ./repairs

with scenarios

// A deposit isn't here, since a repair has room for only one. deposits.tests loses its reply.
const forms_that_add: List<Form> = [:rent, :top_up, :cost, :propose, :request, :new_house]

// The house has room for several entries of $100, so no limit or question would stop a second one.
fn office_with_room(form: Form) -> Office {
  firm = open_office()
  get_ready_for(firm, form)
  if form is :top_up { firm.pay(cost_of(1_200)) }  // That leaves it $500 short.
  firm
}

fn author(firm: Office, form: Form) -> TestClient {
  if form.is_the_owners() { firm.owner } else { firm.manager }
}

fn tab_with_filled_in(firm: Office, form: Form) -> BrowserTab {
  tab = author(firm, form).open_tab(form.address(firm))
  open_form(tab, form)
  fill_in(tab, form)
  tab
}

// Makes the form's call with no page.
fn send_entry(client: TestClient, firm: Office, form: Form) {
  id = firm.house_id
  match form {
    :rent => client.send(rent_call(id, 1, 100))
    :top_up => client.send(Server.receipts.record_top_up(id, Seen.of(1), payment_of(100)))
    :cost => client.send(Server.costs.record(id, cost_of(100)))
    :propose => client.send(Server.repairs.propose(id, proposal_of("Boiler", 100)))
    :request => client.send(Server.payouts.request(id, 100))
    :new_house => _ = client.send(Server.houses.add(firm.owner_id, terms_for("7 Oak Lane")))
    else => panic("that form adds nothing")
  }
}

// How many there are of what the form adds.
fn count_saved(firm: Office, form: Form) -> Int {
  match form {
    :rent | :top_up => firm.owner.send(Server.receipts.list(firm.house_id)).size
    :cost => firm.owner.send(Server.costs.list(firm.house_id)).size
    :propose => firm.owner.send(Server.repairs.list(firm.house_id)).size
    :request => firm.owner.send(Server.payouts.list(firm.house_id)).size
    :new_house => firm.owner.send(Server.overview.list()).size
    else => panic("that form adds nothing")
  }
}

// The press is saved, but no reply comes until the page has given up.
fn press_unanswered(tab: BrowserTab, button: Str) {
  tab.set_network(:lost_reply(1_000))
  tab.click(button)
  wait(1m)
  expect tab.is_visible("This may or may not have been saved. Please check.")
  tab.set_network(:ok)
}

test "one press saves one entry, whatever the network does" with test_tabs {
  set_time_limit(120s)
  form = each(forms_that_add)
  play(() => {
    firm = office_with_room(form)
    (before, tab) = (count_saved(firm, form), tab_with_filled_in(firm, form))
    tab.set_network(each(:lost_request(1), :lost_reply(1), :repeat(5s)))
    tab.click(submit_button)
    wait(45s)
    expect count_saved(firm, form) == before + 1 and tab.count(css(".form-dialog")) == 0
  })
}

test "pressing again, after the page has given up on a reply, saves nothing more" with test_tabs {
  form = each(forms_that_add)
  play(() => {
    firm = office_with_room(form)
    (before, tab) = (count_saved(firm, form), tab_with_filled_in(firm, form))
    press_unanswered(tab, submit_button)
    tab.click(submit_button)
    expect count_saved(firm, form) == before + 1

    // A receipt's call counts the changes so far, which have grown, so it isn't quite the same
    // call.
    expect tab.is_visible(match form {
      :rent | :top_up => "Your earlier try was saved, so this one wasn't sent. Please check."
      else => "That was the same as your earlier try, so it's been saved only once."
    })
  })
}

test "an entry that's typed again after a reload is stopped" with test_tabs {
  form = each(forms_that_add)
  play(() => {
    firm = office_with_room(form)
    (before, tab) = (count_saved(firm, form), tab_with_filled_in(firm, form))
    press_unanswered(tab, submit_button)
    tab.reload()
    open_form(tab, form)
    fill_in(tab, form)
    tab.click(submit_button)
    expect count_saved(firm, form) == before + 1
    expect tab.texts(css("dialog")).any(text => text.contains("has already been"))
  })
}

test "a request that's confirmed as another is saved once, though its reply is lost"
    with test_tabs {
  play(() => {
    firm = office_with_rent()
    firm.draw(100)
    tab = tab_with_filled_in(firm, :request)
    tab.click("Request")
    press_unanswered(tab, "Request another")
    tab.click("Request")
    expect count_saved(firm, :request) == 2
    expect tab.is_visible("Your earlier try was saved, so this one wasn't sent. Please check.")
  })
}

test "a receipt that's confirmed is saved once, though its reply is lost" with test_tabs {
  form = each(Form.rent, Form.top_up)
  play(() => {
    firm = office_with_rent()
    tab = tab_with_filled_in(firm, form)
    tab.click("Record")
    press_unanswered(tab, "Record anyway")
    tab.click("Record")
    expect count_saved(firm, form) == 2
    expect tab.is_visible("Your earlier try was saved, so this one wasn't sent. Please check.")
  })
}

test "a call that's sent again after a restart succeeds, and saves nothing more" {
  form = each(forms_that_add)
  play(() => {
    firm = office_with_room(form)
    before = count_saved(firm, form)
    same_key = author(firm, form).with_header("idempotency-key", "first-try")
    send_entry(same_key, firm, form)
    kill()
    start([])
    send_entry(same_key, firm, form)
    expect count_saved(firm, form) == before + 1
  })
}
