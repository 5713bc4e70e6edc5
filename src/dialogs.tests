// What has to be true of every dialog about a house. Add a row for each new one.
import calls { Edit }
import test_tabs { BrowserTab, css, role }
import server/scenarios { wait }
import ./account { end_session, sign_in_again, signed_in }
import ./book { Proposal }
import ./costs
import ./houses { Terms }
import ./main { play }
import ./office {
  Office, confirming, cost_of, is_heading_in_view, office_of, open_on_phone, terms_for,
  wait_for_last_minutes_of_march,
}
import ./overview
import ./payouts
import ./receipts
import ./repairs
import ./typed_text { expect_order_kept, unruly_texts }

with scenarios, test_tabs

// A star stands for the repair's title.
table Dialog | opener: Str               | tab: Str {
  review     | "Review *"                | "repairs"
  request    | "Request a payout"        | "payouts"
  send       | "Send $10.00"             | "payouts"
  rent       | "Record rent"             | "receipts"
  top_up     | "Record a top-up"         | "receipts"
  cost       | "Record a cost"           | "costs"
  terms      | "Edit house"              | "repairs"
  propose    | "Propose a repair"        | "repairs"
  withdraw   | "Withdraw *"              | "repairs"
  refusal    | "Withdraw *"              | "repairs"
  deposit    | "Record deposit for *"    | "repairs"
  refund     | "Take back deposit for *" | "repairs"
  bill       | "Enter bill for *"        | "repairs"
  correction | "Correct bill for *"      | "repairs"
  take_back  | "Take back bill for *"    | "repairs"
}

const longest_name: Text = "Wide Words".repeat(10)

// Every name and title is `typed`, which is otherwise as long as it may be.
fn office_for(dialog: Dialog, typed: Text = longest_name) -> Office {
  firm = office_of("ann", terms_for(typed))
  _ = firm.owner.send(Server.account.rename(Edit.of("ann", typed)))
  firm.collect(1_200)
  firm.draw(10)

  description = if typed == longest_name { typed.repeat(10) } else { typed }
  roof = Proposal { title: typed, contractor: typed, quote: 1_000_000, description }
  firm.manager.send(Server.repairs.propose(firm.house_id, roof))
  ready_repair_for(firm, dialog)
  firm
}

fn ready_repair_for(firm: Office, dialog: Dialog) {
  if dialog is :refusal | :deposit | :refund | :bill | :correction | :take_back { firm.approve(0) }
  if dialog is :refusal | :refund | :bill | :correction | :take_back { firm.pay_deposit(0, 20) }
  if dialog is :correction | :take_back {
    _ = confirming(confirmed => firm.bill(0, 50, confirmed: confirmed))
  }
}

fn open_dialog(firm: Office, dialog: Dialog, typed: Text = longest_name) -> BrowserTab {
  person = signed_in(if dialog is :review | :request { "ann" } else { "admin" })
  phone = open_on_phone(person, "/houses/{firm.house_id}?tab={dialog.tab}")
  phone.click(dialog.opener.replace("*", typed))
  phone
}

test "each dialog opens at its top on a phone" {
  set_time_limit(5m)
  dialog = each(Dialog.all)
  play(() => {
    expect is_heading_in_view(open_dialog(office_for(dialog), dialog))
  })
}

test "no dialog's fields or choices change by themselves as a month ends" {
  set_time_limit(5m)
  dialog = each(Dialog.all)
  play(() => {
    firm = office_for(dialog)
    wait_for_last_minutes_of_march()
    phone = open_dialog(firm, dialog)
    shown = fields_and_choices(phone)
    wait(10m)
    expect phone.screen().contains("April's rent hasn't come in")
    expect fields_and_choices(phone) == shown
  })
}

test "nothing that was typed reorders a dialog, or what follows it" {
  set_time_limit(5m)
  (dialog, typed) = (each(Dialog.all), each(unruly_texts))
  play(() => {
    phone = open_dialog(office_for(dialog, typed: typed), dialog, typed: typed)
    expect_order_kept(phone)
    fill_in(phone)
    if dialog is not :refusal { phone.click(css(".form-dialog .primary")) }
    expect_order_kept(phone)
  })
}

fn fields_and_choices(tab: BrowserTab) -> List<Text> {
  fields = ["amount", "month", "date"].map(name => css(".form-dialog [name={name}]"))
  fields.filter(field => tab.count(field) > 0).map(field => tab.value(field))
    + tab.texts(css(".form-dialog option"))
}

// ## Signing in again

// What another manager does while the dialog is open.
type Meanwhile = rent | cost | reserve | rate | payout | new_repair | other_repair | this_repair

// With `is_undone`, they then put things back as they were, if that can be done.
fn interfere(firm: Office, change: Meanwhile, is_undone: Bool) {
  Office { manager, house_id, .. } = firm
  terms = manager.send(Server.houses.one(house_id)).terms
  edited = if change is :rate {
    Terms { ..terms, fee_rate: 9 }
  } else {
    Terms { ..terms, reserve: 9 }
  }

  match change {
    :rent => firm.collect(7)
    :cost => firm.pay(cost_of(7))
    :reserve | :rate => _ = manager.send(Server.houses.change(house_id, Edit.of(terms, edited)))
    :payout => manager.send(Server.payouts.cancel(house_id, 1))
    :new_repair => _ = firm.propose("Pool", 7)
    :other_repair => firm.bill(1, 7)
    :this_repair => _ = firm.bill(0, 170) fails _ and firm.withdraw(0) fails _
  }

  wait(3s)
  if not is_undone { return }
  match change {
    :rent => manager.send(Server.receipts.void(house_id, 1))
    :cost => manager.send(Server.costs.void(house_id, 0))
    :reserve | :rate => _ = manager.send(Server.houses.change(house_id, Edit.of(edited, terms)))
    :payout => {}
    :new_repair => firm.withdraw(2)
    :other_repair => firm.take_back_bill(1)
    :this_repair => _ = firm.take_back_bill(0) fails _
  }

  wait(3s)
}

// `name` both manages and owns a house, so they can open every dialog. Returns whether each of two
// presses saved anything.
fn presses(
  name: Str,
  dialog: Dialog,
  change: Meanwhile?,
  is_undone: Bool,
  is_signed_out: Bool,
) -> List<Bool> {
  firm = office_of(name, terms_for("12 Elm Street"), role: :manager)
  firm.collect(1_200)
  firm.draw(10)
  firm.draw(11)
  _ = firm.propose("Roof", 100)
  firm.approve(firm.propose("Gate", 30))
  ready_repair_for(firm, dialog)

  tab = firm.owner.open_tab("/houses/{firm.house_id}?tab={dialog.tab}")
  tab.click(dialog.opener.replace("*", "Roof"))
  fill_in(tab)
  if is_signed_out { end_session(tab, name) }
  if change is some(made) { interfere(firm, made, is_undone) }
  if is_signed_out { sign_in_again(tab, name) }

  var are_saved = List<Bool>()
  submit = css(".form-dialog .primary")
  while are_saved.size < 2 and tab.count(submit) > 0 {
    before = firm.manager.send(Server.overview.list())
    tab.click(submit)
    wait(1s)
    if tab.is_visible("Record anyway") { tab.click("Record anyway") }
    are_saved.push(firm.manager.send(Server.overview.list()) != before)
  }

  tab.close()
  are_saved
}

fn fill_in(tab: BrowserTab) {
  for label in ["Amount", "Amount paid", "Amount billed", "Quote", "Monthly rent"] {
    if tab.count(role(:field, label)) > 0 { tab.type(role(:field, label), "100") }
  }

  for label in ["What needs doing", "Contractor", "Paid to", "Kind"] {
    if tab.count(role(:field, label)) > 0 { tab.type(role(:field, label), "Insurance") }
  }
}

test "if nothing changed, each dialog's first press works after signing in again" {
  set_time_limit(5m)
  dialog = each(Dialog.all.filter(it => it is not :refusal))  // That one has nothing to save.
  play(() => { expect presses("meg", dialog, none, false, true) == [true] })
}

test "each dialog's presses are stopped after signing in again just as if the session had lasted" {
  set_time_limit(5m)
  (dialog, change, is_undone) = (each(Dialog.all), each(Meanwhile.all), each(false, true))
  play(() => {
    expect presses("meg", dialog, change, is_undone, true)
      == presses("max", dialog, change, is_undone, false)
  })
}
