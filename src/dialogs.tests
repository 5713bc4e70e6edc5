// What has to be true of every dialog about a house. Add a row for each new one.
import calls { Edit }
import test_tabs { BrowserTab, css }
import server/scenarios { wait }
import ./account { signed_in }
import ./book { Proposal }
import ./houses
import ./main { play }
import ./office {
  Office, is_heading_in_view, open_on_phone, terms_for, wait_for_last_minutes_of_march,
}
import ./people { invited }
import ./repairs

with scenarios, test_tabs

// A star stands for the repair's title.
table Dialog | opener: Str               | tab: Str {
  review     | "Review *"                | "repairs"
  request    | "Request a payout"        | "payouts"
  send       | "Send $10.00"             | "payouts"
  rent       | "Record rent"             | "receipts"
  top_up     | "Record a top-up"         | "receipts"
  cost       | "Record a cost"           | "costs"
  terms      | "Edit house"              | "repairs"
  propose    | "Propose a repair"        | "repairs"
  withdraw   | "Withdraw *"              | "repairs"
  deposit    | "Record deposit for *"    | "repairs"
  refund     | "Take back deposit for *" | "repairs"
  bill       | "Enter bill for *"        | "repairs"
  correction | "Correct bill for *"      | "repairs"
  take_back  | "Take back bill for *"    | "repairs"
}

const longest_name: Text = "Wide Words".repeat(10)

// Every text is as long as it may be.
fn office_for(dialog: Dialog) -> Office {
  (manager, (ann, ann_id)) = (signed_in("admin"), invited("ann"))
  _ = ann.send(Server.account.rename(Edit.of("ann", longest_name)))
  elm = manager.send(Server.houses.add(ann_id, terms_for(longest_name)))
  firm = Office { manager, ann, ann_id, elm }
  firm.collect(1_200)
  firm.draw(10)

  description = longest_name.repeat(10)
  roof = Proposal { title: longest_name, contractor: longest_name, quote: 1_000_000, description }
  manager.send(Server.repairs.propose(elm, roof))
  if dialog is :deposit | :refund | :bill | :correction | :take_back { firm.approve(0) }
  if dialog is :refund | :bill | :correction | :take_back { firm.pay_deposit(0, 20) }
  if dialog is :correction | :take_back { firm.bill(0, 50) }
  firm
}

fn open_dialog(firm: Office, dialog: Dialog) -> BrowserTab {
  person = signed_in(if dialog is :review | :request { "ann" } else { "admin" })
  phone = open_on_phone(person, "/houses/{firm.elm}?tab={dialog.tab}")
  phone.click(dialog.opener.replace("*", longest_name))
  phone
}

test "each dialog opens at its top on a phone" {
  set_time_limit(5m)
  dialog = each(Dialog.all)
  play(() => {
    expect is_heading_in_view(open_dialog(office_for(dialog), dialog))
  })
}

test "no dialog's fields or choices change by themselves as a month ends" {
  set_time_limit(5m)
  dialog = each(Dialog.all)
  play(() => {
    firm = office_for(dialog)
    wait_for_last_minutes_of_march()
    phone = open_dialog(firm, dialog)
    shown = fields_and_choices(phone)
    wait(10m)
    expect phone.screen().contains("April's rent hasn't come in")
    expect fields_and_choices(phone) == shown
  })
}

fn fields_and_choices(tab: BrowserTab) -> List<Text> {
  fields = ["amount", "month", "date"].map(name => css(".form-dialog [name={name}]"))
  fields.filter(field => tab.count(field) > 0).map(field => tab.value(field))
    + tab.texts(css(".form-dialog option"))
}
