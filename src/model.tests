// Plays random histories on the real server, beside a model that only keeps running balances.
import calls { Edit }
import test_tabs { css }
import server/scenarios
import ../share/fee { FeeRate }
import ../share/money { Usd, dollars }
import ../share/statement
import ./costs { NewCost }
import ./houses { Standing, Terms }
import ./main { play }
import ./movements
import ./office { Office, bos_house, confirming, cost_of, office_with_rent, terms_for }
import ./overview
import ./payouts
import ./receipts
import ./repairs

// Money comes in lots of $250, so that a request is often for exactly what's left.
type Lots = Int where 1 <= it <= 8

// An action that needs an entry takes the newest one that's open.
type Action =
  | collect(Lots)
  | top_up(Lots)
  | bounce
  | pay(Lots)
  | void_cost
  | approve(Lots)
  | decline(Lots)
  | deposit(Lots)
  | take_back_deposit
  | bill(Lots)
  | correct_bill(Lots)
  | take_back_bill
  | withdraw
  | request(Lots)
  | send
  | transfer
  | cancel
  | set_reserve(Lots)
  | set_rate(FeeRate)

fn usd(lots: Lots) -> Usd { Usd.units(lots * 250_00) }

// Each list has its open entries' numbers and amounts.
data Model {
  cash: Usd = 1_840,
  reserve: Usd = 500,
  rate: FeeRate = 8,
  receipt_count: Int = 1,
  received: List<(Int, Usd)> = [(0, 1_840)],                      // less their fees
  rent: Map<Int, Usd> = Map.of([0], number => (number, usd(8))),  // March's, by receipt
  cost_count: Int = 0,
  paid: List<(Int, Usd)> = [],
  approved: List<(Int, Usd)> = [],  // with what's still held
  deposits: Map<Int, Usd> = Map(),
  quotes: Map<Int, Usd> = Map(),  // of every repair that was ever approved
  billed: List<(Int, Usd)> = [],
  payout_count: Int = 0,
  waiting: List<(Int, Usd)> = [],
  to_transfer: List<(Int, Usd)> = [],
}

fn Model.spare(self) -> Usd { @cash - @reserve - @approved.sum(it => it.1) }

fn Model.free(self) -> Usd { @spare() - @waiting.sum(it => it.1) }

fn Model.deposit_on(self, number: Int) -> Usd { @deposits.get(number) else 0 }

fn Model.receive(edit self, amount: Usd) {
  @received.push((@receipt_count, amount))
  @receipt_count += 1
  @cash += amount
}

// Returns whether it was saved. The manager confirms it if they're asked.
fn Model.bill(self, firm: Office, number: Int, amount: Usd) -> Bool {
  if amount < @deposit_on(number) {
    expect firm.bill(number, amount) fails e and e.code is none
    return false
  }

  quote = @quotes.get(number) else panic("it was never approved")
  warning = confirming(confirmed => firm.bill(number, amount, confirmed: confirmed))
  expect (warning is not none) == (@deposits.has(number) and amount < quote)
  true
}

fn Model.act(edit self, firm: Office, action: Action) {
  Office { manager, owner, house_id, .. } = firm
  match action {
    :collect(size) => {
      note: Text = "Check {@receipt_count}"
      warning = confirming(confirmed => firm.collect(usd(size), note: note, confirmed: confirmed))
      @rent[@receipt_count] = usd(size)
      expect (warning is not none) == (@rent.values().sum(it => it) > 2_000)

      // Each hundredth of a percent of a lot is two and a half cents.
      @receive(usd(size) - Usd.units(size * @rate.units * 5 / 2))
    }
    :top_up(size) => {
      note: Text = "Check {@receipt_count}"
      warning = confirming(confirmed => firm.top_up(usd(size), note: note, confirmed: confirmed))
      expect (warning is not none) == (usd(size) > -@spare())
      @receive(usd(size))
    }
    :bounce => {
      (number, amount) = @received.pop() else return
      manager.send(Server.receipts.void(house_id, number))
      _ = @rent.swap_remove(number)
      @cash -= amount
    }
    :pay(size) => {
      firm.pay(NewCost { ..cost_of(usd(size)), note: "Bill {@cost_count}" })
      @paid.push((@cost_count, usd(size)))
      @cost_count += 1
      @cash -= usd(size)
    }
    :void_cost => {
      (number, amount) = @paid.pop() else return
      manager.send(Server.costs.void(house_id, number))
      @cash += amount
    }
    :approve(size) => {
      number = firm.propose("Job {@quotes.size}", usd(size))
      firm.approve(number)
      @quotes[number] = usd(size)
      @approved.push((number, usd(size)))
    }
    :decline(size) =>
      owner.send(Server.repairs.decline(house_id, firm.propose("Pool", usd(size)), ""))
    :deposit(size) => {
      (number, held) = @approved.last() else return
      is_refused = firm.pay_deposit(number, usd(size)) fails _
      expect is_refused == (@deposits.has(number) or usd(size) > held)
      if is_refused { return }
      @approved[@approved.size - 1].1 -= usd(size)
      @deposits[number] = usd(size)
      @cash -= usd(size)
    }
    :take_back_deposit => {
      (number, _) = @approved.last() else return
      expect (firm.take_back_deposit(number) fails _) == not @deposits.has(number)
      refund = @deposits.swap_remove(number) else return
      @approved[@approved.size - 1].1 += refund
      @cash += refund
    }
    :bill(size) => {
      (number, _) = @approved.last() else return
      if not @bill(firm, number, usd(size)) { return }
      _ = @approved.pop()
      @billed.push((number, usd(size)))
      @cash -= usd(size) - @deposit_on(number)
    }
    :correct_bill(size) => {
      (number, mistaken) = @billed.last() else return
      if not @bill(firm, number, usd(size)) { return }
      _ = @billed.pop()
      @billed.push((number, usd(size)))
      @cash += mistaken - usd(size)
    }
    :take_back_bill => {
      (number, mistaken) = @billed.pop() else return
      firm.take_back_bill(number)
      quote = @quotes.get(number) else panic("it was never approved")
      @approved.push((number, quote - @deposit_on(number)))
      @cash += mistaken - @deposit_on(number)
    }
    :withdraw => {
      (number, _) = @approved.last() else return
      is_refused = firm.withdraw(number) fails _
      expect is_refused == @deposits.has(number)
      if not is_refused { _ = @approved.pop() }
    }
    :request(size) => {
      is_refused = firm.draw(usd(size)) fails _
      expect is_refused == (usd(size) > @free() or @payout_count == 10)  // That's a day's limit.
      if is_refused { return }
      @waiting.push((@payout_count, usd(size)))
      @payout_count += 1
    }
    :send => {
      (number, amount) = @waiting.pop() else return
      is_refused = manager.send(Server.payouts.send(house_id, number, "")) fails _
      expect is_refused == (amount > @spare())
      if is_refused {
        @waiting.push((number, amount))
      } else {
        @to_transfer.push((number, amount))
        @cash -= amount
      }
    }
    :transfer => {
      (number, _) = @to_transfer.pop() else return
      manager.send(Server.payouts.mark_transferred(house_id, number))
    }
    :cancel => {
      (number, _) = @waiting.pop() else return
      owner.send(Server.payouts.cancel(house_id, number))
    }
    :set_reserve(size) => {
      terms = Terms { ..terms_for("12 Elm Street", fee_rate: @rate), reserve: @reserve }
      @reserve = usd(size)
      change = Edit.of(terms, Terms { ..terms, reserve: @reserve })
      _ = manager.send(Server.houses.change(house_id, change))
    }
    :set_rate(rate) => {
      firm.set_rate(rate)
      @rate = rate
    }
  }
}

test "a house's figures match the model after every action" (actions: List<Action>) with scenarios {
  set_time_limit(5m)
  check_against_model(actions)
}

// Among so many kinds of action, a random history seldom takes one repair through several steps.
test "a repair with a deposit matches the model through any three steps" with scenarios {
  set_time_limit(5m)
  steps: List<Action> = [:deposit(3), :take_back_deposit, :bill(2), :take_back_bill, :withdraw]
  check_against_model([:approve(4), :deposit(2), each(steps), each(steps), each(steps)])
}

// Bo's house is never short, so its transfer never warns.
test "each transfer says how short its house is, whatever made it so" (actions: List<Action>)
    with scenarios, test_tabs {
  set_time_limit(5m)
  play(() => {
    (firm, oak) = (office_with_rent(fee_rate: 8), bos_house())
    oak.collect(2_000)
    oak.draw(100)
    oak.manager.send(Server.payouts.send(oak.house_id, 0, ""))

    var model = Model {}
    first: List<Action> = [:request(2), :send, :request(3), :send]
    for action in first + actions { model.act(firm, action) }
    desk = firm.manager.open_tab("/")
    warned = if model.spare() < 0 { model.to_transfer.size } else { 0 }
    expect desk.count(css(".to-transfer li")) == model.to_transfer.size + 1
    expect desk.count(css(".to-transfer li"), showing: "short") == warned
    expect desk.count(css(".to-transfer li"), showing: "{dollars(-model.spare())} short") == warned
  })
}

fn check_against_model(actions: [Action]) {
  play(() => {
    firm = office_with_rent(fee_rate: 8)
    var model = Model {}
    for action in actions {
      before = firm.owner.send(Server.houses.one(firm.house_id))
      model.act(firm, action)
      Standing { totals, figure_changes, .. } = firm.owner.send(Server.houses.one(firm.house_id))
      expect figure_changes - before.figure_changes >= if totals == before.totals { 0 } else { 1 }
      expect totals.balance() == model.cash
      expect totals.available() == max(0, model.free())
      expect totals.shortfall() == max(0, -model.spare())
      to_transfer = firm.manager.send(Server.overview.list()).flat_map(it => it.to_transfer)
      expect to_transfer.map(it => it.number) == model.to_transfer.map(it => it.0).sorted()
    }

    expect statement.for_year(firm.owner.send(Server.movements.list(firm.house_id)), 2027).closing
      == model.cash
  })
}
