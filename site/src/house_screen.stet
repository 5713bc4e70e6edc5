// One house: what can be drawn from it, and the entries in its book.
import icons { Icon }
import ../../share/money { dollars }
import ../../src/houses { Standing }
import ./house_forms { TermsForm }
import ./layout { Shell }
import ./standing_card { StandingCard }

view HouseScreen(id: Text) at "/houses/{id}" in Shell {
  live house = await Server.houses.one(id)

  <title>{@house.terms.address}</title>
  <Heading house={@house}/>
  <StandingCard house={@house}></StandingCard>
}

view Heading(house: Standing) {
  var is_editing = false

  <header>
    <hgroup>
      <h1>{house.terms.address}</h1>
      <p>
        "Owned by {house.owner} · "
        if house.terms.monthly_rent == 0 {
          "Vacant"
        } else {
          "{dollars(house.terms.monthly_rent)} a month"
        }
      </p>
    </hgroup>
    if house.may_manage {
      <button class="ghost" on.click={@is_editing = true}>
        <Icon name={icons.pencil}/>"Edit house"
      </button>
    }
  </header>
  if @is_editing {
    <TermsForm house={house} on.close={@is_editing = false}/>
  }
}
