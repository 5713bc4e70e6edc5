// A manager's forms for recording the deposit on a repair, and taking it back.
import ../../share/direction { isolated }
import ../../share/money { dollars }
import ../../share/refusals
import ../../src/houses { Standing }
import ../../src/repairs { ListedRepair }
import ./decisions { deciding_on }
import ./forms { DateField, FormButtons, FormDialog, MoneyField }
import ./layout { Field }

pub view DepositForm(house: Standing, listed: ListedRepair, on.close) {
  live decision = deciding_on(listed.repair.history.size, refusals.repair_has_changed)
  live proposal = listed.repair.proposal

  <FormDialog
    title="Record a deposit on “{isolated(@proposal.title)}”"
    about="It comes off the money in hand, and the rest of the {dollars(@proposal.quote)} quote stays held."
    on.close={on.close()}
  >
    <form
      on.submit={
        await Server.repairs.record_deposit(house.id, listed.number, @decision.seen(), form)
        on.close()
      }
    >
      <div class="columns">
        <MoneyField label="Amount paid" name="amount"/>
        <DateField label="Paid on" today={house.today}/>
      </div>
      <Field label="Note (optional)" name="note" autocomplete="off"/>
      <FormButtons submit="Save deposit" on.close={on.close()}/>
    </form>
  </FormDialog>
}

pub view TakeBackDepositForm(house: Standing, listed: ListedRepair, on.close) {
  live decision = deciding_on(listed.repair.history.size, refusals.repair_has_changed)
  live proposal = listed.repair.proposal
  live effect: Text = if listed.repair.deposit is some(deposit) {
    "Do this if the {dollars(deposit.amount)} was a mistake or was refunded. It will no longer count, and the whole quote of {dollars(@proposal.quote)} will be held again."
  } else {
    "It has already been taken back."
  }

  <FormDialog
    title="Take back the deposit on “{isolated(@proposal.title)}”?"
    about={@effect}
    on.close={on.close()}
  >
    <form
      on.submit={
        await Server.repairs.take_back_deposit(house.id, listed.number, @decision.seen(), form)
        on.close()
      }
    >
      <Field label="Note (optional)" name="note" autocomplete="off"/>
      <FormButtons submit="Take it back" on.close={on.close()}/>
    </form>
  </FormDialog>
}
