// The first screen, which lists the dimensions.
import ../../src/dimensions
import ./layout { Shell }

view BoardScreen() at "/" in Shell {
  live all = await Server.dimensions.list()

  <main class="flow">
    <h1>"Dimensions"</h1>
    <ul class="list">
      for listed in @all {
        <li><a href="/dimensions/{listed.id}">"{listed.details.name} ({listed.unit})"</a></li>
      }
    </ul>
  </main>
}
