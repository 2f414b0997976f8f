// The first screen.
import ../../src/pile
import ./layout { Shell }

view HomeScreen() at "/" in Shell {
  live total = await Server.pile.total()

  <h1>"{@total} kg in the store"</h1>
}
