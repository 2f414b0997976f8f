// The first screen.
import ../../src/pile
import ./layout { Layout }

view HomeScreen() at "/" in Layout {
  live total = await Server.pile.total()

  <h1>"{@total} kg in the store"</h1>
  <button on.click={Server.sign_out("/")}>"Sign out"</button>
}
