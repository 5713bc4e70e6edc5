// The first screen, with the houses that someone may see.
import ../../src/account
import ../../src/houses
import ./house_forms { NewHouseForm }
import ./layout { Shell }

view HomeScreen() at "/" in Shell {
  live listed = await Server.houses.list()
  live is_manager = await Server.account.is_manager()
  var is_adding = false

  <header>
    <h1>"Houses"</h1>
    if @is_manager {
      <button class="primary" on.click={@is_adding = true}>"Add a house"</button>
    }
  </header>
  <ul class="list">
    for house in @listed {
      <li><a class="address" href="/houses/{house.id}">{house.terms.address}</a>{house.owner}</li>
    }
  </ul>
  if @is_adding { <NewHouseForm on.close={@is_adding = false}/> }
}
