// A manager's forms for proposing a repair, withdrawing it, and entering or taking back its bill.
import calls { Seen }
import locale
import widgets/toasts
import ../../share/direction { isolated }
import ../../share/money { dollars }
import ../../share/refusals
import ../../src/book { Bill, Note }
import ../../src/houses { Standing }
import ../../src/repairs { ListedRepair }
import ./decisions { deciding_on }
import ./deposit_forms { DepositForm, TakeBackDepositForm }
import ./forms { DateField, FormButtons, FormDialog, MoneyField }
import ./layout { Field }
import ./questions { Question, save_or_ask }

pub view ProposalForm(house: Standing, on.close) {
  <FormDialog
    title="Propose a repair"
    about="Nothing is held back until {isolated(house.owner)} approves it."
    on.close={on.close()}
  >
    <form
      on.submit={
        await Server.repairs.propose(house.id, form)
        toasts.show("The quote is waiting for {isolated(house.owner)}.", kind: :success)
        on.close()
      }
    >
      <Field label="What needs doing" name="title" required autocomplete="off"/>
      <div class="columns">
        <Field label="Contractor" name="contractor" required/>
        <MoneyField label="Quote" name="quote"/>
      </div>
      <label>"Details for the owner (optional)" <textarea name="description"></textarea></label>
      <FormButtons submit="Propose" on.close={on.close()}/>
    </form>
  </FormDialog>
}

type Chore = deposit | take_back_deposit | bill | take_back | withdraw

pub view RepairButtons(house: Standing, listed: ListedRepair) {
  var chore: Chore? = none
  live stage = listed.repair.stage
  live title = listed.repair.proposal.title

  if house.may_manage and @stage is not (:declined | :withdrawn) {
    <div class="row buttons">
      if @stage is :billed(_) {
        <button
          class="ghost small"
          aria-label="Take back bill for {@title}"
          on.click={@chore = :take_back}
        >
          "Take back bill"
        </button>
        <button
          class="ghost small"
          aria-label="Correct bill for {@title}"
          on.click={@chore = :bill}
        >
          "Correct bill"
        </button>
      } else {
        <button class="ghost small" aria-label="Withdraw {@title}" on.click={@chore = :withdraw}>
          "Withdraw"
        </button>
      }
      if @stage is :approved {
        if listed.repair.deposit is none {
          <button
            class="ghost small"
            aria-label="Record deposit for {@title}"
            on.click={@chore = :deposit}
          >
            "Record deposit"
          </button>
        } else {
          <button
            class="ghost small"
            aria-label="Take back deposit for {@title}"
            on.click={@chore = :take_back_deposit}
          >
            "Take back deposit"
          </button>
        }
        <button class="small" aria-label="Enter bill for {@title}" on.click={@chore = :bill}>
          "Enter bill"
        </button>
      }
    </div>
  }
  if @chore == :deposit {
    <DepositForm house={house} listed={listed} on.close={@chore = none}/>
  }
  if @chore == :take_back_deposit {
    <TakeBackDepositForm house={house} listed={listed} on.close={@chore = none}/>
  }
  if @chore == :bill {
    <BillForm house={house} listed={listed} on.close={@chore = none}/>
  }
  if @chore == :take_back {
    <TakeBackForm house={house} listed={listed} on.close={@chore = none}/>
  }
  if @chore == :withdraw {
    <WithdrawForm house={house} listed={listed} on.close={@chore = none}/>
  }
}

view BillForm(house: Standing, listed: ListedRepair, on.close) {
  live decision = deciding_on(listed.repair.history.size, refusals.repair_has_changed)
  live earlier: Bill? = if listed.repair.stage is :billed(bill) { bill } else { none }
  live replaced = if @earlier is some(bill) {
    "bill of {dollars(bill.amount)}"
  } else {
    "quote of {dollars(listed.repair.proposal.quote)}"
  }

  live whole_job: Text = if listed.repair.deposit is some(deposit) {
    " Enter it for the whole job, including the deposit of {dollars(deposit.amount)} that was paid on {locale.date(deposit.date)}."
  } else {
    ""
  }

  <FormDialog
    title={isolated(listed.repair.proposal.title)}
    about="This bill takes the place of the {@replaced}.{@whole_job}"
    on.close={on.close()}
  >
    <form
      on.submit={if await save_bill(house.id, listed.number, @decision.seen(), form) { on.close() }}
    >
      <div class="columns">
        <MoneyField label="Amount billed" name="amount"/>
        <DateField label="Billed on" today={house.today} initial={@earlier?.date}/>
      </div>
      <Field
        label="Note (optional)"
        name="note"
        placeholder="Invoice number, or why it differs"
        autocomplete="off"
      />
      <FormButtons submit="Save bill" on.close={on.close()}/>
    </form>
  </FormDialog>
}

// Returns false if it may be just the balance, and the manager goes back.
fn save_bill(house_id: Text, number: Int, seen: Seen<Int>, bill: Bill, note: Note) -> Bool {
  question = Question {
    code: refusals.under_the_quote,
    title: "Is {dollars(bill.amount)} for the whole job?",
    accept: "Save anyway",
  }

  await save_or_ask(question, confirmed => {
    await Server.repairs.enter_bill(house_id, number, seen, bill, note, confirmed: confirmed)
  })
}

view TakeBackForm(house: Standing, listed: ListedRepair, on.close) {
  live decision = deciding_on(listed.repair.history.size, refusals.repair_has_changed)
  live quote = listed.repair.proposal.quote
  live effect: Text = if listed.repair.deposit is some(deposit) {
    "The bill will no longer count. The deposit of {dollars(deposit.amount)} still will, and the other {dollars(@quote - deposit.amount)} of the quote will be held again."
  } else {
    "The bill will no longer count, and the quote of {dollars(@quote)} will be held again."
  }

  <FormDialog
    title="Take back the bill for “{isolated(listed.repair.proposal.title)}”?"
    about={@effect}
    on.close={on.close()}
  >
    <form
      on.submit={
        await Server.repairs.take_back_bill(house.id, listed.number, @decision.seen(), form)
        on.close()
      }
    >
      <Field label="Note (optional)" name="note" autocomplete="off"/>
      <FormButtons submit="Take it back" on.close={on.close()}/>
    </form>
  </FormDialog>
}

view WithdrawForm(house: Standing, listed: ListedRepair, on.close) {
  live decision = deciding_on(listed.repair.history.size, refusals.repair_has_changed)

  if listed.repair.deposit is not none {
    <FormDialog
      title="“{isolated(listed.repair.proposal.title)}” can't be withdrawn yet"
      about={refusals.settle_deposit_first}
      on.close={on.close()}
    >
      <footer><button on.click={on.close()}>"Close"</button></footer>
    </FormDialog>
    return
  }
  <FormDialog
    title="Withdraw “{isolated(listed.repair.proposal.title)}”?"
    about="Nothing will be held for it, and it can't be billed. For a new quote, propose it again."
    on.close={on.close()}
  >
    <form
      on.submit={
        await Server.repairs.withdraw(house.id, listed.number, @decision.seen(), form)
        on.close()
      }
    >
      <Field label="Tell the owner why (optional)" name="note" autocomplete="off"/>
      <FormButtons submit="Withdraw repair" on.close={on.close()}/>
    </form>
  </FormDialog>
}
