// The first screen, which lists the dimensions.
import ../../src/dimensions
import ./layout { Layout }

view BoardScreen() at "/" in Layout {
  live all = await Server.dimensions.list()

  <header>
    <h1>"Dimensions"</h1>
    <button on.click={Server.sign_out("/")}>"Sign out"</button>
  </header>
  <ul class="list">
    for listed in @all { <li>"{listed.name} ({listed.unit})"</li> }
  </ul>
}
