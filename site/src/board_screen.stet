// The first screen: how far the design has come, what's waiting for the viewer, and every
// dimension.
import icons { Icon }
import ../../share/spans { fewest_parts }
import ../../share/status { Status }
import ../../src/account { Me }
import ../../src/dimensions
import ../../src/summary { Summary }
import ./board_table { BoardTable }
import ./details_forms { NewDimensionDialog }
import ./findings { is_stack_up }
import ./layout { Shell }
import ./stack_up_form { NewStackUpDialog }
import ./turns { turn_of }

view BoardScreen() at "/" in Shell {
  live all = await Server.dimensions.list()
  live me = await Server.account.me()
  live active = @all.filter(it => not it.is_archived)
  live plain = @active.filter(it => not is_stack_up(it))
  var is_adding = false
  var is_adding_stack_up = false

  <main class="flow">
    <header>
      <hgroup>
        <h1>"Dimensions"</h1>
        if not @active.is_empty() {
          <p>"{@active.count(it => it.status is :settled)} of {@active.size} settled"</p>
        }
      </hgroup>
      if not @active.is_empty() {
        <a class="button ghost" href="/dimensions.csv" download="">
          <Icon name={icons.download}/>"Spreadsheet"
        </a>
      }
      if @me.may.has(:manage) {
        if @plain.size >= fewest_parts {
          <button class="ghost" on.click={@is_adding_stack_up = true}>
            <Icon name={icons.layers}/>"New stack-up"
          </button>
        }
        <button class="primary" on.click={@is_adding = true}>
          <Icon name={icons.plus}/>"New dimension"
        </button>
      }
    </header>
    if @active.is_empty() {
      <FirstSteps me={@me}/>
    } else {
      <Progress active={@active}/>
      <Turns me={@me} active={@active}/>
      <div class="stack"><BoardTable dimensions={@active}/></div>
    }
    <Archive archived={@all.filter(it => it.is_archived)}/>
  </main>
  if @is_adding { <NewDimensionDialog on.close={@is_adding = false}/> }
  if @is_adding_stack_up {
    <NewStackUpDialog choices={@plain} on.close={@is_adding_stack_up = false}/>
  }
}

view FirstSteps(me: Me) {
  <div class="empty">
    <Icon name={icons.ruler}/>
    <h2>"No dimensions yet"</h2>
    if me.may.has(:manage) {
      <p>
        "Add one that structures, brakes and stowage have to agree on, such as the axle diameter."
      </p>
      <a href="/people">"Invite your specialists"</a>
    } else {
      <p>"They'll appear here as soon as a lead engineer adds them."</p>
    }
  </div>
}

// A bar with a part for each status, which fills from the left as dimensions settle.
view Progress(active: [Summary]) {
  <ul class="progress" aria-label="Progress">
    for status in Status.all.reversed() {
      count = active.count(it => it.status == status)
      if count > 0 {
        <li class="is-{status.name}" style.--count={count}>
          <b>{count}</b> " {status.title.lower_ascii()}"
        </li>
      }
    }
  </ul>
}

view Turns(me: Me, active: [Summary]) {
  live mine = active.filter(it => turn_of(me, it) is not none).sorted_by(it => Int(it.status))

  if not @mine.is_empty() {
    <div class="turns">
      <h2>"Your turn"</h2>
      <ul>
        for dimension in @mine {
          <li>
            <a class="card" href="/dimensions/{dimension.id}">
              <strong>{dimension.details.name}</strong>
              <span>{turn_of(me, dimension) else ""}</span>
            </a>
          </li>
        }
      </ul>
    </div>
  }
}

view Archive(archived: [Summary]) {
  if not archived.is_empty() {
    <details>
      <summary>"{archived.size} archived"</summary>
      <ul class="list">
        for dimension in archived {
          <li><a href="/dimensions/{dimension.id}">{dimension.details.name}</a></li>
        }
      </ul>
    </details>
  }
}
