// These tests break each rule in `State.rules` on purpose. The mutations never do, so nothing else
// would notice if a rule were weakened or removed.
import ../share/money { Amount }
import ./book {
  Cost, Deposit, Move, Receipt, Repair, Source, Stage, Step, bill_of, busy_book, day, deposit_of,
  payout_of, rent_of, repair_of,
}

fn elm_street() -> House {
  var ledger = busy_book()
  for edit repair in ledger.repairs { repair.history.push(step_by("someone", repair.stage)) }
  House { address: "12 Elm Street", monthly_rent: 2_000, book: ledger }
}

// In these tests, each person's name is their id in capitals.
fn step_by(user_id: Str, stage: Stage) -> Step {
  move: Move = match stage {
    :proposed => :proposed
    :approved => :approved
    :declined => :declined
    :withdrawn => :withdrawn
    :billed(bill) => :billed(bill)
  }

  Step { move, date: day("2027-03-01"), by: user_id.upper_ascii() }
}

// Returns whether the rules let `user_id` make this edit, starting from a State in which Ann owns
// one house. Meg is a manager.
fn is_allowed(user_id: Str, make_edit: fn(edit State), house: House = elm_street()) -> Bool {
  var before = State {}
  before.names.insert(user_id, user_id.upper_ascii())
  before.houses.insert("elm", Private("ann", house))
  role = if user_id == "meg" { Role.manager } else { Role.owner }
  var after = copy before, tx = saved_state.fake_tx(user_id, Moment.epoch(), role.rank())
  make_edit(edit after)
  saved_state.run_rules(before, after, edit tx)
  tx.broken_rule is none
}

test "only a manager can set someone else's name" {
  expect is_allowed(each("ann", "meg"), current => current.names.put("ann", "Ann"))
  expect not is_allowed("bo", current => current.names.put("ann", "Ann"))
}

test "a change is to one house at most" {
  (changes_elm, adds_oak) = (each(false, true), each(false, true))
  is_saved = is_allowed("meg", current => {
    vacant = House { ..elm_street(), monthly_rent: 0 }
    unused = House { ..vacant, address: "7 Oak Lane", book: Book { reserve: 0 } }
    if changes_elm { current.houses.put("elm", Private("ann", vacant)) }
    if adds_oak { current.houses.put("oak", Private("ann", unused)) }
  })

  expect is_saved == not (changes_elm and adds_oak)
}

test "a house never changes owner" {
  bos_house = Private("bo", elm_street())
  expect not is_allowed(each("ann", "bo", "meg"), current => current.houses.put("elm", bos_house))
}

test "an owner never gets two books for one address" {
  (owner, address) = (each("ann", "bo"), each(" 12 ELM street", "12 Elm Street, Unit B"))
  added = Private(owner, House { address, monthly_rent: 0, book: Book { reserve: 0 } })
  expect is_allowed("meg", current => current.houses.put("oak", added))
    == (owner == "bo" or address.contains("Unit B"))
}

test "two books that were saved for one address can still be changed" {
  var before = State {}, tx = saved_state.fake_tx("meg", Moment.epoch(), Role.manager.rank())
  for id in ["elm", "twin"] { before.houses.insert(id, Private("ann", elm_street())) }
  var after = copy before
  after.houses.put("twin", Private("ann", House { ..elm_street(), monthly_rent: 0 }))
  saved_state.run_rules(before, after, edit tx)
  expect tx.broken_rule is none
}

// The house starts with `busy_book`, from which $979.50 can be drawn. Its repairs are proposed,
// approved, declined, withdrawn and billed, in that order, and its last payout is waiting.
fn may_write(user_id: Str, make_edit: fn(edit Book)) -> Bool {
  var house = elm_street()
  make_edit(edit house.book)
  is_allowed(user_id, current => current.houses.put("elm", Private("ann", house)))
}

// These two sign the step properly, so that only its stage and its author are in question.
fn may_move(user_id: Str, number: Int, stage: Stage) -> Bool {
  may_write(user_id, it => {
    it.repairs[number].stage = stage
    it.repairs[number].history.push(step_by(user_id, stage))
  })
}

fn may_add_repair(user_id: Str, stage: Stage) -> Bool {
  repair = Repair { ..repair_of(50, stage), history: [step_by(user_id, stage)] }
  may_write(user_id, it => it.repairs.push(repair))
}

test "a payout isn't requested for more than what's left" {
  expect may_write("ann", it => it.payouts.push(payout_of(979.5)))
  expect not may_write("ann", it => it.payouts.push(payout_of(979.51)))
}

test "a payout isn't sent once the money for it has gone" {
  reserve: AmountOrZero = each(1_479.5, 1_479.51)
  is_sent = may_write("meg", it => {
    it.reserve = reserve
    send_last(edit it)
  })

  expect is_sent == (reserve == 1_479.5)
}

fn send_last(edit ledger: Book) {
  ledger.payouts[3].status = :sent(day("2027-03-02"))
  ledger.payouts[3].transfer_due_since = Moment.epoch()
}

test "a payout that's sent has a transfer to make, and no other gets one" {
  expect may_write("meg", it => send_last(edit it))
  expect not may_write("meg", it => { it.payouts[3].status = :sent(day("2027-03-02")) })
  expect not may_write("meg", it => { it.payouts[each(0..4)].transfer_due_since = Moment.epoch() })
}

test "only a manager says that a transfer is made" {
  who = each("ann", "bo", "meg")
  var due = elm_street()
  send_last(edit due.book)
  var made = due
  made.book.payouts[3].transfer_due_since = none
  expect is_allowed(who, current => current.houses.put("elm", Private("ann", made)), due)
    == (who == "meg")
}

test "a top-up is only more than the shortfall if it's confirmed" {
  expect may_top_up([120.5], reserve: 2_000) and may_top_up([100, 20.5], reserve: 2_000)
  expect not may_top_up([120.51], reserve: 2_000)
  expect not may_top_up([100, 20.51], reserve: 2_000)
  expect not may_top_up([0.01], reserve: each(500, 1_879.5))
  expect may_top_up([120.51], reserve: each(500, 2_000), is_confirmed: true)
}

// The house has $1,879.50 toward its reserve.
fn may_top_up(amounts: [Amount], reserve: AmountOrZero, is_confirmed: Bool = false) -> Bool {
  house = House { ..elm_street(), book: Book { ..elm_street().book, reserve } }
  var topped_up = house
  for amount in amounts {
    topped_up.book.receipts.push(Receipt { ..rent_of(amount), source: :top_up, is_confirmed })
  }

  is_allowed("meg", current => current.houses.put("elm", Private("ann", topped_up)), house)
}

test "a month's rent only goes above the monthly rent if that's confirmed" {
  expect may_write("meg", it => it.receipts.extend([rent_of(500), rent_of(2_000, "2027-04")]))
  expect not may_write("meg", it => it.receipts.push(rent_of(500.01)))
  expect not may_write("meg", it => it.receipts.extend([rent_of(250), rent_of(250.01)]))
  expect may_write("meg", it => it.receipts.push(Receipt { ..rent_of(500.01), is_confirmed: true }))
}

test "only rent bears a fee, at its house's rate" {
  source = each(Source.top_up, rent_of(1).source)
  fee: AmountOrZero = each(0, 101.84, 101.85, 101.86)
  house = House { ..elm_street(), fee_rate: 8.25 }
  var paid = house
  paid.book.receipts.push(Receipt { ..rent_of(1_234.57), source, fee, is_confirmed: true })
  expect is_allowed("meg", current => current.houses.put("elm", Private("ann", paid)), house)
    == (fee == if source is :top_up { 0 } else { 101.85 })
}

test "a payout isn't requested out of the office's fees" {
  amount: Amount = each(819.5, 819.51)
  var house = elm_street()
  house.book.receipts[0].fee = 160
  house.book.receipts[2].fee = 39.92  // This one is voided.
  var drawn = house
  drawn.book.payouts.push(payout_of(amount))
  expect is_allowed("ann", current => current.houses.put("elm", Private("ann", drawn)), house)
    == (amount == 819.5)
}

fn tax_of(amount: Amount) -> Cost {
  Cost { kind: :property_tax, payee: "Lake County", amount, date: day("2027-03-01") }
}

// The house starts with a cost of $100 and another that's voided, so $879.50 can be drawn.
fn may_write_with_costs(user_id: Str, make_edit: fn(edit Book)) -> Bool {
  var house = elm_street()
  house.book.costs = [tax_of(100), Cost { ..tax_of(7), is_void: true }]
  var edited = house
  make_edit(edit edited.book)
  is_allowed(user_id, current => current.houses.put("elm", Private("ann", edited)), house)
}

test "a payout isn't requested out of what's gone on running costs" {
  expect may_write_with_costs("ann", it => it.payouts.push(payout_of(879.5)))
  expect not may_write_with_costs("ann", it => it.payouts.push(payout_of(879.51)))
}

test "only a manager records or voids a cost" {
  who = each("ann", "bo", "meg")
  expect may_write_with_costs(who, it => it.costs.push(tax_of(9_000))) == (who == "meg")
  expect may_write_with_costs(who, it => { it.costs[0].is_void = true }) == (who == "meg")
}

test "no cost is erased or rewritten" {
  expect not may_write_with_costs("meg", it => { it.costs[0].amount = 1 })
  expect not may_write_with_costs("meg", it => { it.costs[0].kind = :insurance })
  expect not may_write_with_costs("meg", it => { it.costs[1].is_void = false })
  expect not may_write_with_costs("meg", it => it.costs.truncate(1))

  is_void = each(false, true)
  house = House {
    ..elm_street(),
    book: Book { reserve: 0, costs: [Cost { ..tax_of(50), is_void }] },
  }

  expect is_allowed("meg", current => current.houses.remove("elm"), house) == is_void
}

test "a repair is proposed, then approved, and only then billed" {
  billed = Stage.billed(bill_of(50))
  expect may_move("meg", each(1, 4), billed)
  expect not may_move("meg", each(0, 2, 3), billed)
  expect not may_add_repair("meg", billed)
  expect not may_move("meg", 4, :withdrawn)
  expect not may_move("ann", each(2, 3, 4), :approved)
  expect not may_move("ann", 1, :declined)
}

test "only a manager takes back a bill, and that's never an approval or a way round one" {
  (who, number) = (each("ann", "meg"), each(0..5))
  took_back = Move.took_back(bill_of(240.5, "2027-02-10"))
  move = each(took_back, :took_back(bill_of(1)), :approved)
  is_saved = may_write(who, it => {
    it.repairs[number].stage = :approved
    it.repairs[number].history.push(Step { ..step_by(who, :approved), move })
  })

  expect is_saved
    == ((who == "meg" and number == 4 and move == took_back)
      or (who == "ann" and number == 0 and move == :approved))
}

// Moves a repair that has a quote of $300 from one stage and deposit to another, with these steps.
fn may_change_deposit(
  user_id: Str,
  before: (Stage, Deposit?),
  after: (Stage, Deposit?),
  moves: [Move],
) -> Bool {
  var house = elm_street()
  house.book.repairs[1] = Repair { ..repair_of(300, before.0), deposit: before.1 }
  history = moves.map(move => Step { ..step_by(user_id, :approved), move })
  var edited = house
  edited.book.repairs[1] = Repair { ..repair_of(300, after.0), deposit: after.1, history }
  is_allowed(user_id, current => current.houses.put("elm", Private("ann", edited)), house)
}

test "only a manager records a deposit or takes one back, with a step that says so" {
  (who, deposit) = (each("ann", "bo", "meg"), deposit_of(100))
  (paid, took_back) = (Move.paid_deposit(deposit), Move.took_back_deposit(deposit))
  moves: List<Move> = each([paid], [took_back], [], [:approved], [:paid_deposit(deposit_of(1))])
  expect may_change_deposit(who, (:approved, none), (:approved, deposit), moves)
    == (who == "meg" and moves == [paid])
  expect may_change_deposit(who, (:approved, deposit), (:approved, none), moves)
    == (who == "meg" and moves == [took_back])
}

test "a repair has one deposit at a time, between approval and bill" {
  (deposit, billed) = (deposit_of(100), Stage.billed(bill_of(300)))
  (paid, took_back) = (Move.paid_deposit(deposit), Move.took_back_deposit(deposit))
  expect not may_change_deposit("meg", (:approved, deposit_of(1)), (:approved, deposit), [paid])
  expect not may_change_deposit("meg", (:proposed, none), (:approved, deposit), [paid])
  expect not may_change_deposit("meg", (:approved, deposit), (:withdrawn, none), [took_back])

  (was, becomes) = (each(Stage.approved, billed), each(Stage.approved, billed))
  is_unbilled = was is :approved and becomes is :approved
  expect may_change_deposit("meg", (was, none), (becomes, deposit), [paid]) == is_unbilled
  expect may_change_deposit("meg", (was, deposit), (becomes, none), [took_back]) == is_unbilled
}

test "after a deposit, a bill under the quote has to be confirmed" {
  (deposit, is_confirmed) = (each(none, some(deposit_of(100))), each(false, true))
  amount: Amount = each(100, 299.99, 300, 300.01)
  was = each(Stage.approved, :billed(bill_of(300)), :billed(bill_of(amount)))
  var house = elm_street()
  house.book.repairs[1] = Repair { ..repair_of(300, was), deposit }
  var billed = house
  edit repair = billed.book.repairs[1]
  repair.stage = :billed(bill_of(amount))
  repair.history.push(Step { ..step_by("meg", repair.stage), is_confirmed })
  expect is_allowed("meg", current => current.houses.put("elm", Private("ann", billed)), house)
    == (deposit is none or amount >= 300 or is_confirmed)
}

test "a low bill that was saved before they were asked about doesn't stop other changes" {
  var house = elm_street()
  house.book.repairs[1] = Repair {
    ..repair_of(300, :billed(bill_of(200))),
    deposit: deposit_of(100),
  }

  vacant = Private("ann", House { ..house, monthly_rent: 0 })
  expect is_allowed("meg", current => current.houses.put("elm", vacant), house)
}

test "no entry is erased or rewritten" {
  expect may_write("meg", it => { it.receipts[0].is_void = true })
  expect not may_write("meg", it => { it.receipts[2].is_void = false })
  expect not may_write("meg", it => { it.receipts[0].amount = 1 })
  expect not may_write("meg", it => { it.receipts[0].fee = 1 })
  expect not may_write("meg", it => it.receipts.truncate(3))
  expect not may_write("meg", it => { it.repairs[1].proposal.quote = 1 })
  expect not may_write("ann", it => { it.payouts[3].amount = 9_000 })
  expect not may_write("ann", it => { it.payouts[3].requested_on = day("2027-01-01") })
  expect not may_write("ann", it => { it.payouts[3].note = "ACH 881" })
  expect not may_write("meg", it => it.payouts.truncate(3))
  expect not may_write("meg", it => it.repairs.truncate(4))
  expect not may_write("meg", it => { it.payouts[each(0, 2)].status = :requested })
  expect not is_allowed("meg", current => current.houses.remove("elm"))
}

test "no step in a repair's history is erased or rewritten, even as a bill is corrected" {
  expect may_correct_bill(_ => {})
  expect not may_correct_bill(step => { step.move = :billed(bill_of(50)) })
  expect not may_correct_bill(step => { step.by = "MEG" })
  expect not may_correct_bill(step => { step.date = day("2027-01-01") })
  expect not may_correct_bill(step => { step.note = "Agreed by phone" })
  expect not may_write("meg", it => { it.repairs[1].history[0].by = "ANN" })
  expect not may_write("meg", it => it.repairs[1].history.clear())
}

fn may_correct_bill(edit_earlier_step: fn(edit Step)) -> Bool {
  may_write("meg", it => {
    edit repair = it.repairs[4]
    edit_earlier_step(edit repair.history[0])
    repair.stage = :billed(bill_of(50))
    repair.history.push(step_by("meg", repair.stage))
  })
}

test "a repair's history says who took each step" {
  approval = step_by("ann", :approved)
  expect may_approve_with([approval])
  expect not may_approve_with([])
  expect not may_approve_with([approval, approval])
  expect not may_approve_with([step_by("bo", :approved)])
  expect not may_approve_with([step_by("ann", :declined)])
  expect not may_write("meg", it => it.repairs.push(repair_of(50, :proposed)))
  expect not may_move("ann", 1, :approved)  // It was approved already.
}

fn may_approve_with(steps: [Step]) -> Bool {
  may_write("ann", it => {
    it.repairs[0].stage = :approved
    it.repairs[0].history.extend(steps)
  })
}

test "only the owner answers a quote or requests a payout" {
  who = each("ann", "bo", "meg")
  expect may_move(who, 0, each(:approved, :declined)) == (who == "ann")
  expect may_write(who, it => it.payouts.push(payout_of(1))) == (who == "ann")
}

test "only a manager keeps the books" {
  who = each("ann", "bo", "meg")
  (is_manager, today) = (who == "meg", day("2027-03-02"))
  expect may_write(who, it => { it.reserve = 0 }) == is_manager
  expect may_write(who, it => it.receipts.push(rent_of(1))) == is_manager
  expect may_add_repair(who, :proposed) == is_manager
  expect may_move(who, 1, :withdrawn) == is_manager
  expect may_move(who, 4, :billed(bill_of(1))) == is_manager
  expect may_move(who, 4, busy_book().repairs[4].stage) == is_manager
  expect may_write(who, it => send_last(edit it)) == is_manager
  expect may_write(who, it => { it.payouts[3].status = :canceled(today) }) == (who != "bo")

  vacant = Private("ann", House { ..elm_street(), monthly_rent: 0 })
  expect is_allowed(who, current => current.houses.put("elm", vacant)) == is_manager
  dearer = Private("ann", House { ..elm_street(), fee_rate: 8 })
  expect is_allowed(who, current => current.houses.put("elm", dearer)) == is_manager
  added = Private(who, House { ..elm_street(), address: "7 Oak Lane", book: Book { reserve: 0 } })
  expect is_allowed(who, current => current.houses.put("oak", added)) == is_manager
}
