// Requesting a payout, and sending or canceling one that's waiting.
import widgets/dialog
import widgets/toasts
import ../../share/direction { isolated }
import ../../share/money { Amount, dollars }
import ../../share/refusals
import ../../src/houses { Standing }
import ../../src/payouts { ListedPayout }
import ./forms { FormButtons, FormDialog, MoneyField }
import ./layout { Field }
import ./questions { Question, save_or_ask }

pub view RequestButton(house: Standing, ...button) {
  var is_open = false

  <button disabled={house.totals.available() == 0} on.click={@is_open = true} ...>
    "Request a payout"
  </button>
  if @is_open {
    <RequestForm key={house.id} house={house} on.close={@is_open = false}/>
  }
}

view RequestForm(house: Standing, on.close) {
  // This isn't live, so that someone else's change can't alter the amount just before it's sent.
  var suggested = house.totals.available()

  <FormDialog title="Request a payout" about={isolated(house.terms.address)} on.close={on.close()}>
    <form
      on.submit={
        // allow(unchecked-edit): This adds a request, and its amount is only a suggestion.
        if await request(house.id, form) {
          toasts.show("Your manager has your request.", kind: :success)
        }
        on.close()
      }
    >
      <MoneyField
        label="Amount"
        name="amount"
        value="{@suggested}"
        hint="You can draw up to {dollars(house.totals.available())}. What you leave carries over."
      />
      <FormButtons submit="Request" on.close={on.close()}/>
    </form>
  </FormDialog>
}

// Returns false if it was a repeat, which the owner didn't want.
fn request(house_id: Text, amount: Amount) -> Bool {
  question = Question {
    code: refusals.repeated_request,
    title: "Request another {dollars(amount)}?",
    accept: "Request another",
    decline: "No, that's all",
  }

  await save_or_ask(question, confirmed => {
    await Server.payouts.request(house_id, amount, is_another: confirmed is not none)
  })
}

pub view WaitingPayoutButtons(house: Standing, payee: Str, listed: ListedPayout) {
  var is_sending = false
  live amount = dollars(listed.payout.amount)

  fn cancel() {
    question = "Cancel this payout of {@amount}?"
    if await dialog.confirm(
      question,
      accept: "Cancel payout",
      decline: "Keep it",
      is_destructive: true,
    ) {
      await Server.payouts.cancel(house.id, listed.number)
    }
  }

  <div class="row buttons">
    <button class="ghost small" aria-label="Cancel {@amount}" on.click={await cancel()}>
      "Cancel"
    </button>
    if house.may_manage and not listed.is_on_hold {
      <button class="small" aria-label="Send {@amount}" on.click={@is_sending = true}>
        "Send"
      </button>
    }
  </div>
  if @is_sending {
    <SendForm house={house} payee={payee} listed={listed} on.close={@is_sending = false}/>
  }
}

view SendForm(house: Standing, payee: Str, listed: ListedPayout, on.close) {
  <FormDialog
    title="Send {dollars(listed.payout.amount)} to {payee}"
    about="This is from {isolated(house.terms.address)}. Mark it as sent first, which checks that the money is still there. Then make the transfer at your bank."
    on.close={on.close()}
  >
    <form
      on.submit={
        await Server.payouts.send(house.id, listed.number, form)
        toasts.show(
          "It's marked as sent. Now transfer {dollars(listed.payout.amount)} to {payee}, if it's still under “Transfers to make”.",
          kind: :success,
          duration: 0s,  // It stays, since a house's screen doesn't list its transfers.
        )
        on.close()
      }
    >
      <Field label="Reference (optional)" name="note" autocomplete="off"/>
      <FormButtons submit="Mark as sent" on.close={on.close()}/>
    </form>
  </FormDialog>
}
