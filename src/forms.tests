// The forms for houses and their books, and how a scene opens each and fills it in. A new row here
// is tried by dialogs.tests, and by lost_replies.tests once it's listed there.
import test_tabs { BrowserTab, css, role }
import ./book { Proposal }
import ./office { Office, confirming, proposal_of }
import ./repairs

// A star stands for the repair's title, and `tab` is the part of the book that the form changes.
pub table Form      | opener: Str               | tab: Str {
  new_house         | "Add a house"             | ""
  terms             | "Edit house"              | "repairs"
  rent              | "Record rent"             | "receipts"
  top_up            | "Record a top-up"         | "receipts"
  cost              | "Record a cost"           | "costs"
  request           | "Request a payout"        | "payouts"
  send              | "Send $10.00"             | "payouts"
  propose           | "Propose a repair"        | "repairs"
  review            | "Review *"                | "repairs"
  withdraw          | "Withdraw *"              | "repairs"
  cannot_withdraw   | "Withdraw *"              | "repairs"
  deposit           | "Record deposit for *"    | "repairs"
  take_back_deposit | "Take back deposit for *" | "repairs"
  bill              | "Enter bill for *"        | "repairs"
  correct_bill      | "Correct bill for *"      | "repairs"
  take_back_bill    | "Take back bill for *"    | "repairs"
}

pub fn Form.is_the_owners(self) -> Bool { self is :review | :request }

pub fn Form.address(self, firm: Office) -> Text {
  if self is :new_house { "/" } else { "/houses/{firm.house_id}?tab={@tab}" }
}

// Gives the house $1,200 of rent, a payout of $10 that's waiting, and `repair`, which is taken as
// far as `form` needs.
pub fn get_ready_for(firm: Office, form: Form, repair: Proposal = proposal_of("Roof", 100)) {
  firm.collect(1_200)
  firm.draw(10)
  firm.manager.send(Server.repairs.propose(firm.house_id, repair))

  is_billed = form is :correct_bill | :take_back_bill
  has_deposit = is_billed or form is (:cannot_withdraw | :take_back_deposit | :bill)
  if has_deposit or form is :deposit { firm.approve(0) }
  if has_deposit { firm.pay_deposit(0, 20) }
  if is_billed {
    _ = confirming(confirmed => firm.bill(0, 50, confirmed: confirmed))
  }
}

pub fn open_form(tab: BrowserTab, form: Form, title: Str = "Roof") {
  tab.click(form.opener.replace("*", title))
}

// Every amount is $100.
pub fn fill_in(tab: BrowserTab, form: Form) {
  match form {
    :new_house => {
      tab.type("Address", "7 Oak Lane")
      tab.type(css("[role=combobox]"), "ann")
      tab.press("enter")
      tab.type("Monthly rent", "100")
      tab.type("Standing reserve", "100")
    }
    :terms => tab.type("Monthly rent", "100")
    :rent | :top_up | :request => tab.type(role(:field, "Amount"), "100")
    :cost => {
      tab.type("Kind", "Property tax")
      tab.type("Paid to", "Lake County")
      tab.type(role(:field, "Amount"), "100")
    }
    :propose => {
      tab.type("What needs doing", "Boiler")
      tab.type("Contractor", "Ace Heating")
      tab.type("Quote", "100")
    }
    :deposit => tab.type("Amount paid", "100")
    :bill | :correct_bill => tab.type("Amount billed", "100")
    :send | :review | :withdraw | :cannot_withdraw | :take_back_deposit | :take_back_bill => {}
  }
}

pub const submit_button = css(".form-dialog .primary")
