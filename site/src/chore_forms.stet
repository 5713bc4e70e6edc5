// A manager's forms for a repair that has been proposed: its deposit, its bill, and withdrawing it.
import calls { Seen }
import locale
import ../../share/direction { isolated }
import ../../share/money { dollars }
import ../../share/refusals
import ../../src/book { Bill, Note, Repair }
import ../../src/houses { Standing }
import ../../src/repairs { ListedRepair }
import ./decisions { deciding_on }
import ./forms { DateField, FormButtons, FormDialog, MoneyField }
import ./layout { Field }
import ./questions { Question, save_or_ask }

pub type Chore = deposit | take_back_deposit | bill | take_back_bill | withdraw

pub view ChoreForm(chore: Chore, house: Standing, listed: ListedRepair, on.close) {
  // This is here and not in each form, since the one for withdrawing comes and goes with a deposit.
  live decision = deciding_on(listed.repair.history.size, refusals.repair_has_changed)
  live title = isolated(listed.repair.proposal.title)

  match chore {
    :deposit => <DepositForm
      house={house}
      listed={listed}
      decision={@decision}
      on.close={on.close()}
    />
    :bill => <BillForm house={house} listed={listed} decision={@decision} on.close={on.close()}/>
    :take_back_deposit => <NoteForm
      title="Take back the deposit on “{@title}”?"
      about={effect_of_taking_back_deposit(listed.repair)}
      submit="Take it back"
      decision={@decision}
      on.save={
        await Server.repairs.take_back_deposit(house.id, listed.number, value.seen, value.note)
      }
      on.close={on.close()}
    />
    :take_back_bill => <NoteForm
      title="Take back the bill for “{@title}”?"
      about={effect_of_taking_back_bill(listed.repair)}
      submit="Take it back"
      decision={@decision}
      on.save={await Server.repairs.take_back_bill(house.id, listed.number, value.seen, value.note)}
      on.close={on.close()}
    />
    :withdraw if listed.repair.deposit is none => <NoteForm
      title="Withdraw “{@title}”?"
      about="Nothing will be held for it, and it can't be billed. For a new quote, propose it again."
      label="Tell the owner why (optional)"
      submit="Withdraw repair"
      decision={@decision}
      on.save={await Server.repairs.withdraw(house.id, listed.number, value.seen, value.note)}
      on.close={on.close()}
    />
    :withdraw => <FormDialog
      title="“{@title}” can't be withdrawn yet"
      about={refusals.settle_deposit_first}
      on.close={on.close()}
    >
      <footer><button on.click={on.close()}>"Close"</button></footer>
    </FormDialog>
  }
}

fn effect_of_taking_back_deposit(repair: Repair) -> Text {
  deposit = repair.deposit else return "It has already been taken back."
  "Do this if the {dollars(deposit.amount)} was a mistake or was refunded. It will no longer count, and the whole quote of {dollars(repair.proposal.quote)} will be held again."
}

fn effect_of_taking_back_bill(repair: Repair) -> Text {
  quote = repair.proposal.quote
  if repair.deposit is some(deposit) {
    "The bill will no longer count. The deposit of {dollars(deposit.amount)} still will, and the other {dollars(quote - deposit.amount)} of the quote will be held again."
  } else {
    "The bill will no longer count, and the quote of {dollars(quote)} will be held again."
  }
}

data Press { seen: Seen<Int>, note: Note }

// For a step that needs nothing typed but a note.
view NoteForm(
  title: Str,
  about: Str,
  label: Str = "Note (optional)",
  submit: Str,
  decision: deciding_on<Int>,
  on.save: Press,
  on.close,
) {
  fn save(seen: Seen<Int>, note: Note) {
    await on.save(Press { seen, note })
    on.close()
  }

  <FormDialog title={title} about={about} on.close={on.close()}>
    <form on.submit={await save(decision.seen(), form)}>
      <Field label={label} name="note" autocomplete="off"/>
      <FormButtons submit={submit} on.close={on.close()}/>
    </form>
  </FormDialog>
}

view DepositForm(house: Standing, listed: ListedRepair, decision: deciding_on<Int>, on.close) {
  live proposal = listed.repair.proposal

  <FormDialog
    title="Record a deposit on “{isolated(@proposal.title)}”"
    about="It comes off the money in hand, and the rest of the {dollars(@proposal.quote)} quote stays held."
    on.close={on.close()}
  >
    <form
      on.submit={
        await Server.repairs.record_deposit(house.id, listed.number, decision.seen(), form)
        on.close()
      }
    >
      <div class="columns">
        <MoneyField label="Amount paid" name="amount"/>
        <DateField label="Paid on" today={house.today}/>
      </div>
      <Field label="Note (optional)" name="note" autocomplete="off"/>
      <FormButtons submit="Save deposit" on.close={on.close()}/>
    </form>
  </FormDialog>
}

view BillForm(house: Standing, listed: ListedRepair, decision: deciding_on<Int>, on.close) {
  live earlier: Bill? = if listed.repair.stage is :billed(bill) { bill } else { none }
  live replaced = if @earlier is some(bill) {
    "bill of {dollars(bill.amount)}"
  } else {
    "quote of {dollars(listed.repair.proposal.quote)}"
  }

  live whole_job: Text = if listed.repair.deposit is some(deposit) {
    " Enter it for the whole job, including the deposit of {dollars(deposit.amount)} that was paid on {locale.date(deposit.date)}."
  } else {
    ""
  }

  <FormDialog
    title={isolated(listed.repair.proposal.title)}
    about="This bill takes the place of the {@replaced}.{@whole_job}"
    on.close={on.close()}
  >
    <form
      on.submit={if await save_bill(house.id, listed.number, decision.seen(), form) { on.close() }}
    >
      <div class="columns">
        <MoneyField label="Amount billed" name="amount"/>
        <DateField label="Billed on" today={house.today} initial={@earlier?.date}/>
      </div>
      <Field
        label="Note (optional)"
        name="note"
        placeholder="Invoice number, or why it differs"
        autocomplete="off"
      />
      <FormButtons submit="Save bill" on.close={on.close()}/>
    </form>
  </FormDialog>
}

// Returns false if it may be just the balance, and the manager goes back.
fn save_bill(house_id: Text, number: Int, seen: Seen<Int>, bill: Bill, note: Note) -> Bool {
  question = Question {
    code: refusals.under_the_quote,
    title: "Is {dollars(bill.amount)} for the whole job?",
    accept: "Save anyway",
  }

  await save_or_ask(question, confirmed => {
    await Server.repairs.enter_bill(house_id, number, seen, bill, note, confirmed: confirmed)
  })
}
