// One house: what can be drawn from it, and the entries in its book.
import icons { Icon }
import ../../share/money { dollars }
import ../../src/houses { Standing }
import ./house_forms { TermsForm }
import ./layout { Shell }
import ./receipt_forms { RentForm, TopUpForm }
import ./receipts_table { ReceiptsTable }
import ./standing_card { StandingCard }

view HouseScreen(id: Text) at "/houses/{id}" in Shell {
  live house = await Server.houses.one(id)

  <title>{@house.terms.address}</title>
  <Heading house={@house}/>
  <StandingCard house={@house}>
    if @house.may_manage { <ManagerButtons house={@house}/> }
  </StandingCard>
  <ReceiptsTable house={@house}/>
}

view Heading(house: Standing) {
  var is_editing = false

  <header>
    <hgroup>
      <h1>{house.terms.address}</h1>
      <p>
        "Owned by {house.owner} · "
        if house.terms.monthly_rent == 0 {
          "Vacant"
        } else {
          "{dollars(house.terms.monthly_rent)} a month"
        }
      </p>
    </hgroup>
    if house.may_manage {
      <button class="ghost" on.click={@is_editing = true}>
        <Icon name={icons.pencil}/>"Edit house"
      </button>
    }
  </header>
  if @is_editing {
    <TermsForm house={house} on.close={@is_editing = false}/>
  }
}

type Entry = rent | top_up

view ManagerButtons(house: Standing) {
  var adding: Entry? = none

  <button class.primary={not house.may_draw} on.click={@adding = :rent}>"Record rent"</button>
  if house.totals.shortfall() > 0 {
    <button on.click={@adding = :top_up}>"Record a top-up"</button>
  }
  if @adding == :rent { <RentForm house={house} on.close={@adding = none}/> }
  if @adding == :top_up { <TopUpForm house={house} on.close={@adding = none}/> }
}
