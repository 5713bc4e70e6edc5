// The first screen, with the houses that someone may see.
import ../../src/houses
import ./layout { Shell }

view HomeScreen() at "/" in Shell {
  live listed = await Server.houses.list()

  <h1>"Houses"</h1>
  <ul class="list">
    for house in @listed {
      <li><div class="address">{house.address}</div>{house.owner}</li>
    }
  </ul>
}
