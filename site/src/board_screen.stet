// The first screen, which lists the dimensions.
import ../../src/account
import ../../src/dimensions
import ./details_forms { NewDimensionDialog }
import ./layout { Shell }

view BoardScreen() at "/" in Shell {
  live all = await Server.dimensions.list()
  live me = await Server.account.me()
  var is_adding = false

  <main class="flow">
    <header>
      <h1>"Dimensions"</h1>
      if @me.may.has(:manage) {
        <button class="primary" on.click={@is_adding = true}>"New dimension"</button>
      }
    </header>
    if @is_adding { <NewDimensionDialog on.close={@is_adding = false}/> }
    <ul class="list">
      for listed in @all {
        <li><a href="/dimensions/{listed.id}">"{listed.details.name} ({listed.unit})"</a></li>
      }
    </ul>
  </main>
}
