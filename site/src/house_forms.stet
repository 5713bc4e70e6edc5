// A manager's forms for adding a house and changing its terms.
import editing { Draft }
import router
import text_search
import widgets/combobox
import widgets/dialog
import ../../share/direction { isolated }
import ../../src/houses { Standing }
import ../../src/people
import ./forms { FormButtons, FormDialog, MoneyField }
import ./layout { Field, QuotingNotices }

const rent_hint = "Enter 0 while the house is vacant."
const reserve_hint = "This much is always held back from payouts."

pub view NewHouseForm(on.close) {
  <FormDialog title="Add a house" on.close={on.close()}>
    <form
      on.submit={
        id = await Server.houses.add(form)
        router.push("/houses/{id}")
      }
    >
      <Field label="Address" name="address" required autocomplete="off"/>
      <OwnerField/>
      <MoneyField label="Monthly rent" name="monthly_rent" hint={rent_hint}/>
      <MoneyField label="Standing reserve" name="reserve" hint={reserve_hint}/>
      <FeeField name="fee_rate" value="0"/>
      <FormButtons submit="Add house" on.close={on.close()}/>
    </form>
  </FormDialog>
}

view OwnerField() {
  var search = ""
  live everyone = Server.people.list()
  live options = @everyone.map(
    found => found
      .filter(person => not person.is_disabled)
      .map(person => combobox.Option {
        value: person.id,
        label: "{isolated(person.name)} ({isolated(person.email)})",
      })
      .filter(option => text_search.contains(option.label, @search))
  )

  <div>
    <label>
      "Owner"
      <combobox.SearchableSelect
        name="owner_id"
        options={@options}
        mode={:auto_highlight}
        required
        on.search={@search = value}
      />
    </label>
    <small class="muted">"If they're new, " <a href="/people">"invite them"</a> " first."</small>
  </div>
}

view FeeField(...input) {
  <div>
    <label>
      "Management fee"
      <span class="input">
        <input inputmode="decimal" autocomplete="off" required .../>
        <span aria-hidden="true">"%"</span>
      </span>
    </label>
    <small class="muted">"This percentage comes off the rent that's recorded from now on."</small>
  </div>
}

pub view TermsForm(house: Standing, on.close) {
  var draft = Draft.of(house.terms)

  fn remove() {
    question = "Remove {isolated(house.terms.address)}?"
    if not await dialog.confirm(question, accept: "Remove", is_destructive: true) { return }
    await Server.houses.remove(house.id)
    router.push("/")
  }

  <FormDialog title="Edit this house" on.close={on.close()}>
    <form
      edits={edit @draft}
      key={house.id}
      on.submit={
        await Server.houses.change(house.id, form)
        on.close()
      }
    >
      <Field label="Address" value={edit @draft.address} required/>
      <QuotingNotices/>
      <MoneyField label="Monthly rent" value={edit @draft.monthly_rent} hint={rent_hint}/>
      <MoneyField label="Standing reserve" value={edit @draft.reserve} hint={reserve_hint}/>
      <FeeField value={edit @draft.fee_rate}/>
      if house.may_remove {
        <p>
          <button type="button" class="link danger" on.click={await remove()}>
            "Remove this house"
          </button>
        </p>
      }
      <FormButtons submit="Save" on.close={on.close()}/>
    </form>
  </FormDialog>
}
