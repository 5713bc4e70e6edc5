// A house's repairs: those that are waiting or under way, and then those that are over.
import locale
import ../../share/direction { isolated }
import ../../share/money { dollars }
import ../../src/book { Repair, Stage, Step }
import ../../src/houses { Standing }
import ../../src/repairs { ListedRepair }
import ./quote_review { ReviewButton }
import ./repair_forms { RepairButtons }

pub view RepairList(house: Standing, all: [ListedRepair]) {
  live ordered = all.sorted_by(listed => (urgency(listed.repair.stage), -listed.number))

  if all.is_empty() {
    <p class="empty">"No repair has been proposed for this house."</p>
  }
  <ul class="repairs">
    for listed in @ordered { <RepairRow house={house} listed={listed}/> }
  </ul>
}

table urgency(stage: Stage) -> Int {
  :proposed => 0
  :approved => 1
  else      => 2
}

view RepairRow(house: Standing, listed: ListedRepair) {
  live proposal = listed.repair.proposal

  <li tabindex="-1">
    <div class="about">
      <div class="row">
        <h3>{isolated(@proposal.title)}</h3><StageBadge stage={listed.repair.stage}/>
      </div>
      <p class="as-typed">
        {isolated(@proposal.contractor)}
        if not @proposal.description.is_blank() { " · {isolated(@proposal.description)}" }
      </p>
      <ol class="history">
        for i, step in listed.repair.history key i { <li>{describe(step)}</li> }
      </ol>
    </div>
    <div class="cost">
      <Cost repair={listed.repair}/>
      <ReviewButton house={house} listed={listed}/>
      <RepairButtons house={house} listed={listed}/>
    </div>
  </li>
}

view StageBadge(stage: Stage) {
  match stage {
    :proposed => <span class="badge warning">"Needs an answer"</span>
    :approved => <span class="badge primary">"Approved"</span>
    :billed(_) => <span class="badge">"Billed"</span>
    :declined => <span class="badge">"Declined"</span>
    :withdrawn => <span class="badge">"Withdrawn"</span>
  }
}

fn describe(step: Step) -> Text {
  what: Text = match step.move {
    :proposed => "Proposed"
    :approved => "Approved"
    :declined => "Declined"
    :withdrawn => "Withdrawn"
    :billed(bill) => "Bill of {dollars(bill.amount)} entered"
    :took_back(bill) => "Bill of {dollars(bill.amount)} taken back"
    :paid_deposit(deposit) => "Deposit of {dollars(deposit.amount)} recorded"
    :took_back_deposit(deposit) => "Deposit of {dollars(deposit.amount)} taken back"
  }

  // Anyone can take any name, but only the owner can answer a quote, and only a manager do the
  // rest.
  role = if step.move is :approved | :declined { "owner" } else { "manager" }
  remark: Text = if step.note.is_blank() { "" } else { ": “{isolated(step.note)}”" }
  "{what} by {isolated(step.by)} ({role}) on {locale.date(step.date)}{remark}"
}

view Cost(repair: Repair) {
  live quote = repair.proposal.quote

  <p>
    match repair.stage {
      :proposed => {
        <b>{dollars(@quote)}</b> <small>"quoted, not held yet"</small>
      }
      :approved => {
        <b>{dollars(@quote)}</b>
        if repair.deposit is some(deposit) {
          <small>"{dollars(deposit.amount)} paid as a deposit"</small>
          <small>"{dollars(@quote - deposit.amount)} held until it's billed"</small>
        } else {
          <small>"held until it's billed"</small>
        }
      }
      :declined | :withdrawn => { <del>{dollars(@quote)}</del> <small>"not counted"</small> }
      :billed(bill) => {
        <b>{dollars(bill.amount)}</b>
        if repair.deposit is some(deposit) {
          <small>"including a deposit of {dollars(deposit.amount)}"</small>
        }
        if bill.amount > @quote {
          <small class="danger">"{dollars(bill.amount - @quote)} over the quote"</small>
        } else if bill.amount < @quote {
          <small>"{dollars(@quote - bill.amount)} under the quote"</small>
        } else {
          <small>"as quoted"</small>
        }
      }
    }
  </p>
}
