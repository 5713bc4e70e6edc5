// A manager's form for proposing a repair, and the buttons for what they can do to it after that.
import widgets/toasts
import ../../share/direction { isolated }
import ../../src/houses { Standing }
import ../../src/repairs { ListedRepair }
import ./chore_forms { Chore, ChoreForm }
import ./forms { FormButtons, FormDialog, MoneyField }
import ./layout { Field }

pub view ProposalForm(house: Standing, on.close) {
  <FormDialog
    title="Propose a repair"
    about="Nothing is held back until {isolated(house.owner)} approves it."
    on.close={on.close()}
  >
    <form
      on.submit={
        await Server.repairs.propose(house.id, form)
        toasts.show("The quote is waiting for {isolated(house.owner)}.", kind: :success)
        on.close()
      }
    >
      <Field label="What needs doing" name="title" required autocomplete="off"/>
      <div class="columns">
        <Field label="Contractor" name="contractor" required/>
        <MoneyField label="Quote" name="quote"/>
      </div>
      <label>"Details for the owner (optional)" <textarea name="description"></textarea></label>
      <FormButtons submit="Propose" on.close={on.close()}/>
    </form>
  </FormDialog>
}

pub view RepairButtons(house: Standing, listed: ListedRepair) {
  var chore: Chore? = none
  live stage = listed.repair.stage
  live title = listed.repair.proposal.title

  if house.may_manage and @stage is not (:declined | :withdrawn) {
    <div class="row buttons">
      if @stage is :billed(_) {
        <button
          class="ghost small"
          aria-label="Take back bill for {@title}"
          on.click={@chore = :take_back_bill}
        >
          "Take back bill"
        </button>
        <button
          class="ghost small"
          aria-label="Correct bill for {@title}"
          on.click={@chore = :bill}
        >
          "Correct bill"
        </button>
      } else {
        <button class="ghost small" aria-label="Withdraw {@title}" on.click={@chore = :withdraw}>
          "Withdraw"
        </button>
      }
      if @stage is :approved {
        if listed.repair.deposit is none {
          <button
            class="ghost small"
            aria-label="Record deposit for {@title}"
            on.click={@chore = :deposit}
          >
            "Record deposit"
          </button>
        } else {
          <button
            class="ghost small"
            aria-label="Take back deposit for {@title}"
            on.click={@chore = :take_back_deposit}
          >
            "Take back deposit"
          </button>
        }
        <button class="small" aria-label="Enter bill for {@title}" on.click={@chore = :bill}>
          "Enter bill"
        </button>
      }
    </div>
  }
  if @chore is some(chore) {
    <ChoreForm key={chore} chore={chore} house={house} listed={listed} on.close={@chore = none}/>
  }
}
