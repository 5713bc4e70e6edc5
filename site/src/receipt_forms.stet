// A manager's forms for the money that comes in.
import calls { Seen }
import time { YearMonth }
import widgets/toasts
import ../../share/calendar { month_of, rent_years }
import ../../share/direction { isolated }
import ../../share/money { dollars }
import ../../share/refusals
import ../../src/houses { Standing }
import ../../src/receipts { Payment }
import ./decisions { deciding_on }
import ./forms { DateField, FormButtons, FormDialog, MoneyField }
import ./layout { Field }
import ./questions { Question, save_or_ask }
import ./wording { month_and_year }

pub view RentForm(house: Standing, on.close) {
  live decision = deciding_on(house.receipt_changes, refusals.may_be_the_same)
  var suggested: Text = if house.rent_due > 0 { "{house.rent_due}" } else { "" }
  var opened_in = month_of(house.today)

  // Once another month has begun, what's due is no longer about the month in the form.
  live hint: Text = if month_of(house.today) == @opened_in {
    "{dollars(house.rent_due)} is still due this month."
  } else {
    ""
  }

  <FormDialog title="Record rent" about={isolated(house.terms.address)} on.close={on.close()}>
    <form
      on.submit={
        if not await record_rent(house.id, @decision.seen(), form) { return }
        toasts.show("The rent is recorded.", kind: :success)
        on.close()
      }
    >
      <MoneyField label="Amount" name="amount" value={@suggested} hint={@hint}/>
      <div class="columns">
        <label>
          "Rent for"
          <select name="month" value="{@opened_in}">
            for month in rent_months(@opened_in.year) key "{month}" {
              <option value="{month}">{month_and_year(month)}</option>
            }
          </select>
        </label>
        <DateField label="Received on" today={house.today}/>
      </div>
      <Field label="Note (optional)" name="note" placeholder="Check 1042" autocomplete="off"/>
      <FormButtons submit="Record" on.close={on.close()}/>
    </form>
  </FormDialog>
}

fn record_rent(house_id: Text, seen: Seen<Int>, month: YearMonth, payment: Payment) -> Bool {
  await save_or_ask(if_more_than_due(payment), confirmed => {
    await Server.receipts.record_rent(house_id, seen, month, payment, confirmed: confirmed)
  })
}

// The latest is first.
fn rent_months(this_year: Int) -> List<YearMonth> {
  (first, last) = rent_years(this_year)
  YearMonth { year: first, month: 1 }.through(YearMonth { year: last, month: 12 }).reversed()
}

pub view TopUpForm(house: Standing, on.close) {
  live decision = deciding_on(house.receipt_changes, refusals.may_be_the_same)
  live shortfall = house.totals.shortfall()
  var suggested: Text = if @shortfall > 0 { "{@shortfall}" } else { "" }

  <FormDialog
    title="Record a top-up"
    about="This is money that {isolated(house.owner)} sent for this house."
    on.close={on.close()}
  >
    <form
      on.submit={
        if not await record_top_up(house.id, @decision.seen(), form) { return }
        toasts.show("The top-up is recorded.", kind: :success)
        on.close()
      }
    >
      <div class="columns">
        <MoneyField label="Amount" name="amount" value={@suggested}/>
        <DateField label="Received on" today={house.today}/>
      </div>
      <Field label="Note (optional)" name="note" autocomplete="off"/>
      <FormButtons submit="Record" on.close={on.close()}/>
    </form>
  </FormDialog>
}

fn record_top_up(house_id: Text, seen: Seen<Int>, payment: Payment) -> Bool {
  await save_or_ask(if_more_than_due(payment), confirmed => {
    await Server.receipts.record_top_up(house_id, seen, payment, confirmed: confirmed)
  })
}

fn if_more_than_due(payment: Payment) -> Question {
  Question {
    code: refusals.more_than_due,
    title: "Record {dollars(payment.amount)} anyway?",
    accept: "Record anyway",
  }
}
