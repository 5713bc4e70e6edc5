// What most scenes start from. They begin on Monday, March 1, 2027.
import calls { CallError, Edit, ExportCall, Seen }
import test_tabs { BrowserTab, css }
import server/scenarios { TestClient, wait }
import ../share/fee { FeeRate }
import ../share/money { Amount }
import ../share/refusals
import ../share/totals { Totals }
import ./account { signed_in }
import ./book { Proposal, bill_of, day, deposit_of, month }
import ./costs { NewCost }
import ./houses { Terms }
import ./people { invited }
import ./receipts { Payment }
import ./repairs { ListedRepair, Preview }
import ./payouts
import ./roles { Role }
import ./warnings { Warning }

// One house, with its owner and a manager.
pub data Office { manager: TestClient, owner: TestClient, owner_id: Text, house_id: Text }

// The admin invites `name`, adds a house for them, and manages it.
pub fn office_of(name: Str, terms: Terms, role: Role = :owner) -> Office {
  (manager, (owner, owner_id)) = (signed_in("admin"), invited(name, role))
  Office { manager, owner, owner_id, house_id: manager.send(Server.houses.add(owner_id, terms)) }
}

// Ann owns 12 Elm Street. It rents for $2,000, and has a reserve of $500.
pub fn open_office(fee_rate: FeeRate = 0) -> Office {
  office_of("ann", terms_for("12 Elm Street", fee_rate: fee_rate))
}

// Bo is a second owner, whose house is on the same terms.
pub fn bos_house() -> Office { office_of("bo", terms_for("7 Oak Lane")) }

// March's rent has come in, so Ann can draw $1,500, or $1,340 after a fee of 8%.
pub fn office_with_rent(fee_rate: FeeRate = 0) -> Office {
  firm = open_office(fee_rate: fee_rate)
  firm.collect(2_000)
  firm
}

// The same office, with a new manager in the admin's place.
pub fn Office.managed_by(self, name: Str) -> Office {
  Office { ..self, manager: invited(name, :manager).0 }
}

pub fn terms_for(address: Str, fee_rate: FeeRate = 0) -> Terms {
  Terms { address, monthly_rent: 2_000, reserve: 500, fee_rate }
}

// ## Doing things to the house
// Each step reads what it needs as whoever takes it, so it works while the other is signed out.

pub fn Office.terms(self) -> Terms { @manager.send(Server.houses.one(@house_id)).terms }

pub fn Office.set_terms(self, terms: Terms) {
  _ = @manager.send(Server.houses.change(@house_id, Edit.of(@terms(), terms)))
}

pub fn Office.set_rate(self, fee_rate: FeeRate) { @set_terms(Terms { ..@terms(), fee_rate }) }

pub fn Office.totals(self) -> Totals { @owner.send(Server.houses.one(@house_id)).totals }

fn Office.receipt_changes(self) -> Int {
  @manager.send(Server.houses.one(@house_id)).receipt_changes
}

pub fn Office.collect(
  self,
  amount: Amount,
  note: Str = "",
  for_month: Str = "2027-03",
  confirmed: Warning? = none,
) {
  (seen, payment) = (Seen.of(@receipt_changes()), payment_of(amount, note))
  @manager.send(
    Server.receipts.record_rent(@house_id, seen, month(for_month), payment, confirmed: confirmed)
  )
}

pub fn Office.top_up(self, amount: Amount, note: Str = "", confirmed: Warning? = none) {
  (seen, payment) = (Seen.of(@receipt_changes()), payment_of(amount, note))
  @manager.send(Server.receipts.record_top_up(@house_id, seen, payment, confirmed: confirmed))
}

// Records a receipt or a bill, and confirms it if the manager is asked. Returns what they were
// told.
pub fn confirming(record: fn(Warning?) fails CallError) -> Warning? {
  record(none) catch refusal {
    if refusal.code != refusals.more_than_due and refusal.code != refusals.under_the_quote {
      fail refusal
    }

    record(refusal.message)
    return refusal.message
  }

  none
}

pub fn rent_call(id: Str, changes_seen: Int, amount: Amount, note: Str = "") -> ExportCall<()> {
  Server.receipts.record_rent(id, Seen.of(changes_seen), month("2027-03"), payment_of(amount, note))
}

pub fn payment_of(amount: Amount, note: Str = "") -> Payment {
  Payment { amount, date: day("2027-03-01"), note }
}

pub fn cost_of(amount: Amount) -> NewCost {
  NewCost { kind: :property_tax, payee: "Lake County", amount, date: day("2027-03-01") }
}

pub fn Office.pay(self, cost: NewCost) { @manager.send(Server.costs.record(@house_id, cost)) }

pub fn Office.draw(self, amount: Amount) {
  @owner.send(Server.payouts.request(@house_id, amount, is_another: true))
}

pub fn proposal_of(title: Str, quote: Amount) -> Proposal {
  Proposal { title, contractor: "Ace Repairs", quote }
}

fn Office.all_repairs(self) -> List<ListedRepair> { @manager.send(Server.repairs.list(@house_id)) }

// Returns the repair's number.
pub fn Office.propose(self, title: Str, quote: Amount) -> Int {
  @manager.send(Server.repairs.propose(@house_id, proposal_of(title, quote)))
  @all_repairs().size - 1
}

pub fn Office.preview(self, number: Int) -> Seen<Preview> {
  listed = @owner.send(Server.repairs.list(@house_id))
  Seen.of(listed[number].preview else panic("it isn't waiting for an answer"))
}

pub fn Office.approve(self, number: Int) {
  @owner.send(Server.repairs.approve(@house_id, @preview(number)))
}

fn Office.steps_seen(self, number: Int) -> Seen<Int> {
  Seen.of(@all_repairs()[number].repair.history.size)
}

pub fn Office.withdraw(self, number: Int) {
  @manager.send(Server.repairs.withdraw(@house_id, number, @steps_seen(number), ""))
}

pub fn Office.pay_deposit(self, number: Int, amount: Amount, on: Str = "2027-03-01") {
  seen = @steps_seen(number)
  @manager.send(Server.repairs.record_deposit(@house_id, number, seen, deposit_of(amount, on), ""))
}

pub fn Office.take_back_deposit(self, number: Int) {
  seen = @steps_seen(number)
  @manager.send(Server.repairs.take_back_deposit(@house_id, number, seen, ""))
}

pub fn Office.bill(
  self,
  number: Int,
  amount: Amount,
  on: Str = "2027-03-01",
  confirmed: Warning? = none,
) {
  (seen, bill) = (@steps_seen(number), bill_of(amount, on))
  @manager.send(Server.repairs.enter_bill(@house_id, number, seen, bill, "", confirmed: confirmed))
}

pub fn Office.take_back_bill(self, number: Int) {
  seen = @steps_seen(number)
  @manager.send(Server.repairs.take_back_bill(@house_id, number, seen, ""))
}

// Everyone has to sign in again after this.
pub fn wait_for_last_minutes_of_march() { wait(30 * 24h + 14h + 55m) }

// ## Reading a screen

// Each row of the table that's showing, without its blank cells.
pub fn table_rows(tab: BrowserTab) -> List<Text> {
  cells = tab.texts(css("tbody tr > *"))
  var rows = List<Text>()
  for row in cells.chunks(tab.count(css("thead th"))) {
    rows.push(row.filter(cell => not cell.is_blank()).join(" | "))
  }

  rows
}

// The lines of the sum at the top of a house's screen, such as "In hand $5.00".
pub fn sum_lines(tab: BrowserTab, within: Str = ".standing") -> List<Text> {
  (labels, amounts) = (tab.texts(css("{within} .sum dt")), tab.texts(css("{within} .sum dd")))
  List.filled_by(labels.size, i => "{labels[i]} {amounts[i]}")
}

// The figures in a row of stats, such as "Rent $5.00".
pub fn stat_lines(tab: BrowserTab) -> List<Text> {
  (labels, amounts) = (tab.texts(css(".stats dt")), tab.texts(css(".stats dd")))
  List.filled_by(labels.size, i => "{labels[i]} {amounts[i]}")
}

pub fn open_on_phone(client: TestClient, address: Str) -> BrowserTab {
  phone = client.open_tab(address)
  phone.resize(375, 667)
  phone
}

// Whether the open dialog's title, and the line under it, can be read without scrolling.
pub fn is_heading_in_view(tab: BrowserTab) -> Bool {
  frame = tab.bounding_box(css(".form-dialog"))
  heading = tab.bounding_box(css(".form-dialog > hgroup"))
  0.0 <= frame.y <= heading.y and heading.y + heading.height <= frame.y + frame.height
}

// A hidden tab doesn't follow each change, and only gets their result once it's shown again.
pub fn while_hidden(tab: BrowserTab, act: fn()) {
  tab.hide()
  act()
  wait(20s)
  tab.show()
  wait(2s)
}
