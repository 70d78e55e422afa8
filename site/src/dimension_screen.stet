// One dimension: where it stands, everyone's limits, the viewer's form, and its history.
import icons { Icon }
import ../../share/ranges { Range }
import ../../src/account
import ../../src/dimensions
import ../../src/handover
import ../../src/history { NamedEntry }
import ../../src/summary { Summary }
import ./details_forms { EditDimensionDialog }
import ./drawing { Drawing, Step }
import ./findings { is_stack_up }
import ./layout { Shell }
import ./lead_panel { LeadPanel }
import ./limits_form { LimitsForm }
import ./reasons { Reasons }
import ./stack_up_lists { Parts, StackUps }
import ./timeline { Timeline }
import ./verdict { Figures, StatusBadge, Verdict }

view DimensionScreen(id: Text) at "/dimensions/{id}" in Shell {
  live dimension = await Server.dimensions.one(id)
  live newest = await Server.history.of(id)
  live milestones = await Server.history.milestones(id)
  live left_behind = await Server.handover.left_behind(id)
  live me = await Server.account.me()
  live details = @dimension.details
  live may = @me.may.filter(action => action is :manage or not @dimension.is_archived)
  var unsaved: Range? = none

  <title>{@details.name}</title>
  <main class="flow">
    <header>
      <hgroup>
        <a class="back" href="/"><Icon name={icons.arrow_left}/>"All dimensions"</a>
        <div class="row">
          <h1>{@details.name}</h1>
          if is_stack_up(@dimension) { <span class="badge kind">"Stack-up"</span> }
          <StatusBadge status={@dimension.status}/>
        </div>
        if not @details.description.is_blank() { <p class="written">{@details.description}</p> }
      </hgroup>
      if @may.has(:manage) { <ManageButtons dimension={@dimension}/> }
    </header>
    if @dimension.is_archived {
      <p class="alert">"This dimension is archived, so nothing about it can be changed."</p>
    }
    <Verdict dimension={@dimension} reopening={@milestones.cause else "Reopened"}/>
    <div class="workbench">
      <div class="picture">
        <Figures dimension={@dimension}/>
        <Drawing
          dimension={@dimension}
          steps={steps_in(@milestones.steps)}
          unsaved={if not @dimension.is_archived { @unsaved } else { none }}
        />
        if is_stack_up(@dimension) { <Parts whole={@dimension}/> }
        if not @dimension.stack_ups.is_empty() { <StackUps part={@dimension}/> }
      </div>
      if @may.has(:state_limits) {
        <LimitsForm key={id} dimension={@dimension} unsaved={edit @unsaved}/>
      }
      if @may.has(:agree) and not is_stack_up(@dimension) {
        <LeadPanel key={id} dimension={@dimension} unsaved={edit @unsaved}/>
      }
      <div class="record">
        <Reasons dimension={@dimension} left_behind={@left_behind}/>
        <Timeline dimension={@dimension} newest={@newest} may_comment={@may.has(:comment)}/>
      </div>
    </div>
  </main>
}

view ManageButtons(dimension: Summary) {
  var is_editing = false

  <div class="row">
    if not dimension.is_archived {
      <button class="ghost" on.click={@is_editing = true}><Icon name={icons.pencil}/>"Edit"</button>
    }
    <button
      class="ghost"
      on.click={await Server.dimensions.set_archived(dimension.id, not dimension.is_archived)}
    >
      <Icon name={icons.archive}/>
      if dimension.is_archived { "Restore" } else { "Archive" }
    </button>
  </div>
  if @is_editing {
    <EditDimensionDialog dimension={dimension} on.close={@is_editing = false}/>
  }
}

fn steps_in(entries: [NamedEntry]) -> List<Step> {
  entries.filter_map(entry => {
    if entry.event is :agreed(number, range) { Step { number, range } } else { none }
  })
}
