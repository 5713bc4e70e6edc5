// What has to be true of every dialog about one house. forms.tests lists them.
import calls { Edit }
import test_tabs { BrowserTab, css }
import server/scenarios { wait }
import ./account { end_session, sign_in_again, signed_in }
import ./book { Proposal, Stage }
import ./costs
import ./forms { Form, fill_in, get_ready_for, open_form, submit_button }
import ./houses { Terms }
import ./main { play }
import ./office {
  Office, cost_of, is_heading_in_view, office_of, open_on_phone, terms_for,
  wait_for_last_minutes_of_march,
}
import ./overview
import ./payouts
import ./receipts
import ./repairs
import ./typed_text { expect_order_kept, unruly_texts }

with scenarios, test_tabs

const dialogs: List<Form> = Form.all.filter(form => form is not :new_house)

const longest_name: Text = "Wide Words".repeat(10)

// Every name and title is `typed`. If that's as long as it may be, so is the repair's description.
fn office_named(typed: Text, dialog: Form) -> Office {
  firm = office_of("ann", terms_for(typed))
  _ = firm.owner.send(Server.account.rename(Edit.of("ann", typed)))
  description = if typed == longest_name { typed.repeat(10) } else { typed }
  repair = Proposal { title: typed, contractor: typed, quote: 1_000_000, description }
  get_ready_for(firm, dialog, repair: repair)
  firm
}

// This signs in afresh, since a scene may have waited until the office's sessions ended.
fn open_dialog(firm: Office, dialog: Form, title: Str) -> BrowserTab {
  person = signed_in(if dialog.is_the_owners() { "ann" } else { "admin" })
  phone = open_on_phone(person, dialog.address(firm))
  open_form(phone, dialog, title: title)
  phone
}

test "each dialog opens at its top on a phone" {
  set_time_limit(5m)
  dialog = each(dialogs)
  play(() => {
    expect is_heading_in_view(open_dialog(office_named(longest_name, dialog), dialog, longest_name))
  })
}

test "no dialog's fields or choices change by themselves as a month ends" {
  set_time_limit(5m)
  dialog = each(dialogs)
  play(() => {
    firm = office_named(longest_name, dialog)
    wait_for_last_minutes_of_march()
    phone = open_dialog(firm, dialog, longest_name)
    shown = fields_and_choices(phone)
    wait(10m)
    expect phone.screen().contains("April's rent hasn't come in")
    expect fields_and_choices(phone) == shown
  })
}

test "nothing that was typed reorders a dialog, or what follows it" {
  set_time_limit(5m)
  (dialog, typed) = (each(dialogs), each(unruly_texts))
  play(() => {
    phone = open_dialog(office_named(typed, dialog), dialog, typed)
    expect_order_kept(phone)
    fill_in(phone, dialog)
    if dialog is not :cannot_withdraw { phone.click(submit_button) }
    expect_order_kept(phone)
  })
}

fn fields_and_choices(tab: BrowserTab) -> List<Text> {
  fields = ["amount", "month", "date"].map(name => css(".form-dialog [name={name}]"))
  fields.filter(field => tab.count(field) > 0).map(field => tab.value(field))
    + tab.texts(css(".form-dialog option"))
}

// ## Signing in again

// What another manager may change while the dialog is open.
type Change = rent | cost | reserve | rate | payout | new_repair | other_repair | this_repair

type Meanwhile = no_change | made(Change) | made_and_undone(Change)

type Session = session_lasts | session_ends

// Opens the dialog, lets `meanwhile` happen, and presses its button, twice if it stays open.
// Returns whether each press saved anything.
fn presses_that_save(dialog: Form, meanwhile: Meanwhile, session: Session) -> List<Bool> {
  // This person both manages and owns the house, so they can open every dialog. There's one for
  // each kind of session, so that a scene can try both.
  name = if session is :session_ends { "meg" } else { "max" }
  firm = office_of(name, terms_for("12 Elm Street"), role: :manager)
  get_ready_for(firm, dialog)
  firm.draw(11)
  firm.approve(firm.propose("Gate", 30))

  tab = firm.owner.open_tab(dialog.address(firm))
  open_form(tab, dialog)
  fill_in(tab, dialog)
  if session is :session_ends { end_session(tab, name) }
  if meanwhile is :made(change) | :made_and_undone(change) { make(firm, change) }
  if meanwhile is :made_and_undone(change) { undo(firm, change) }
  if session is :session_ends { sign_in_again(tab, name) }

  var are_saved = List<Bool>()
  while are_saved.size < 2 and tab.count(submit_button) > 0 {
    before = firm.manager.send(Server.overview.list())
    tab.click(submit_button)
    wait(1s)
    if tab.is_visible("Record anyway") { tab.click("Record anyway") }
    are_saved.push(firm.manager.send(Server.overview.list()) != before)
  }

  tab.close()
  are_saved
}

// The dialog is about the roof, and the other two are added after it.
const roof = 0
const gate = 1
const pool = 2

fn make(firm: Office, change: Change) {
  match change {
    :rent => firm.collect(7)
    :cost => firm.pay(cost_of(7))
    :reserve => firm.set_terms(Terms { ..firm.terms(), reserve: 9 })
    :rate => firm.set_rate(9)
    :payout => firm.manager.send(Server.payouts.cancel(firm.house_id, 1))
    :new_repair => _ = firm.propose("Pool", 7)
    :other_repair => firm.bill(gate, 7)
    :this_repair if stage_of_roof(firm) is :proposed => firm.withdraw(roof)
    :this_repair => firm.bill(roof, 170)
  }

  wait(3s)
}

// Nothing brings back a payout that's canceled, or a repair that's withdrawn.
fn undo(firm: Office, change: Change) {
  match change {
    :rent => firm.manager.send(Server.receipts.void(firm.house_id, 1))
    :cost => firm.manager.send(Server.costs.void(firm.house_id, 0))
    :reserve | :rate => firm.set_terms(terms_for("12 Elm Street"))
    :payout => {}
    :new_repair => firm.withdraw(pool)
    :other_repair => firm.take_back_bill(gate)
    :this_repair if stage_of_roof(firm) is :withdrawn => {}
    :this_repair => firm.take_back_bill(roof)
  }

  wait(3s)
}

fn stage_of_roof(firm: Office) -> Stage {
  firm.manager.send(Server.repairs.list(firm.house_id))[roof].repair.stage
}

test "if nothing changed, each dialog's first press works after signing in again" {
  set_time_limit(5m)
  dialog = each(dialogs.filter(it => it is not :cannot_withdraw))  // That one has nothing to save.
  play(() => {
    expect presses_that_save(dialog, :no_change, :session_ends) == [true]
  })
}

test "each dialog's presses are stopped after signing in again just as if the session had lasted" {
  set_time_limit(5m)
  (dialog, change) = (each(dialogs), each(Change.all))
  meanwhile = each(Meanwhile.made(change), :made_and_undone(change))
  play(() => {
    expect presses_that_save(dialog, meanwhile, :session_ends)
      == presses_that_save(dialog, meanwhile, :session_lasts)
  })
}
