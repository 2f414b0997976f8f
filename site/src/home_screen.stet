// The first screen.
import ../../src/pile
import ./layout { Shell }

view HomeScreen() at "/" in Shell {
  live pile = await Server.pile.now()

  <h1>"{@pile.total} kg in the store"</h1>
}
