// A manager's desk: the money in their care, what's waiting to be done, and every house.
import widgets/tabs
import ../../src/overview { Overview }
import ./house_forms { NewHouseForm }
import ./houses_table { HousesTable }
import ./overview_parts { PayoutsToSend, QuotesToAnswer, RepairsToBill, Stat, TransfersToMake }

pub view ManagerHome(all: [Overview], emails: Map<Text, Text>) {
  var is_adding = false
  live shortfall = all.sum(it => it.house.totals.shortfall())

  <header>
    <h1>"Houses"</h1>
    <button class="primary" on.click={@is_adding = true}>"Add a house"</button>
  </header>
  if all.is_empty() {
    <div class="empty">
      <p>
        "There are no houses yet. "
        <a href="/people">"Invite an owner"</a>
        ", and then add their house."
      </p>
    </div>
  } else {
    <dl class="stats">
      <Stat label="In hand" amount={all.sum(it => it.house.totals.balance())}/>
      <Stat label="Rent due this month" amount={all.sum(it => it.house.rent_due)}/>
      <Stat label="Payouts requested" amount={all.sum(it => it.house.totals.requested)}/>
      <Stat label="Shortfalls" amount={@shortfall} is_bad={@shortfall > 0}/>
    </dl>
    if all.any(it => not it.to_transfer.is_empty()) {
      <div class="card waiting for-you">
        <h2>"Transfers to make"</h2><TransfersToMake all={all} emails={emails}/>
      </div>
    }
    <Trays all={all} emails={emails}/>
    <HousesTable all={all.map(it => it.house)}/>
  }
  if @is_adding { <NewHouseForm on.close={@is_adding = false}/> }
}

table Tray  | label: Str    | when_empty: Str {
  to_send   | "To send"     | "No payout is waiting to be sent."
  to_bill   | "To bill"     | "No approved repair is waiting for its bill."
  to_answer | "With owners" | "No quote is waiting for an owner's answer."
}

fn count_in(tray: Tray, all: [Overview]) -> Int {
  all.sum(it => match tray {
    :to_send => it.to_send.size
    :to_bill => it.to_bill.size
    :to_answer => it.to_answer.size
  })
}

view Trays(all: [Overview], emails: Map<Text, Text>) {
  var tray = Tray.to_send

  <div class="card waiting">
    <tabs.Tabs
      id="trays"
      aria-label="Waiting"
      items={Tray.all}
      selected={@tray}
      on.select={@tray = value}
    >
      view label(choice) { "{choice.label} ({count_in(choice, all)})" }
    </tabs.Tabs>
    <tabs.Panel id="trays">
      match @tray {
        _ if count_in(@tray, all) == 0 => <p class="muted">{@tray.when_empty}</p>
        :to_send => <PayoutsToSend all={all} emails={emails}/>
        :to_bill => <RepairsToBill all={all}/>
        :to_answer => <QuotesToAnswer all={all}/>
      }
    </tabs.Panel>
  </div>
}
