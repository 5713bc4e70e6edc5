// A manager's form for a running cost that the office has paid.
import widgets/toasts
import ../../share/cost_kind { CostKind }
import ../../share/direction { isolated }
import ../../src/costs
import ../../src/houses { Standing }
import ./forms { DateField, FormButtons, FormDialog, MoneyField }
import ./layout { Field }

pub view CostForm(house: Standing, on.close) {
  <FormDialog title="Record a cost" about={isolated(house.terms.address)} on.close={on.close()}>
    <form
      on.submit={
        // allow(unchecked-edit): This adds a cost, and its date is only a suggestion.
        await Server.costs.record(house.id, form)
        toasts.show("The cost is recorded.", kind: :success)
        on.close()
      }
    >
      <div class="columns">
        <div>
          <label>
            "Kind"
            <select name="kind" required>
              <option value="">"Choose one"</option>
              for kind in CostKind.all { <option value={kind.name}>{kind.label}</option> }
            </select>
          </label>
        </div>
        <Field label="Paid to" name="payee" required/>
      </div>
      <div class="columns">
        <MoneyField label="Amount" name="amount"/>
        <DateField label="Paid on" today={house.today}/>
      </div>
      <Field label="Note (optional)" name="note" autocomplete="off"/>
      <FormButtons submit="Record" on.close={on.close()}/>
    </form>
  </FormDialog>
}
