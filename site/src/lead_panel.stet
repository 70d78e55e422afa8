// What the lead can do next with a dimension, or what that's waiting for.
import widgets/dialog
import ../../share/ranges { Range }
import ../../src/summary { Summary }
import ./findings { standing_range, titles, without_limits }
import ./last_look { Look, last_look, step_form_id }
import ./narrowing_form { NarrowingForm }
import ./room { next_step }

pub view LeadPanel(dimension: Summary, edit unsaved: Range?) {
  live next = next_step(dimension)
  var is_reopening = false
  live look = last_look(
    Look { wording: dimension.wording, agreement: dimension.agreement },
    step_form_id,
    offers_step: @next is :offered(_),
    is_reopening: @is_reopening,
  )

  task clear_preview {
    run while @next is not :offered(_)

    @unsaved = none
  }

  // This takes the focus when a step is saved, since the form then starts over.
  <div class="card stack panel" tabindex="-1">
    <h2>
      if @next is :settled {
        "One value remains"
      } else {
        "Step {(dimension.agreement?.step else 0) + 1}"
      }
    </h2>
    match @next {
      :offered(room) => <NarrowingForm
        dimension={dimension}
        room={room}
        look={@look}
        unsaved={edit @unsaved}
      />
      :settled => <p class="muted">
        "It stays settled unless someone's limits come to exclude it, or a lead rewords or reopens it."
      </p>
      :held_up(_, reason) => <p class="muted">{reason}</p>
      :in_conflict => <p class="muted">
        "There's nothing to narrow to until the specialists close the gap."
      </p>
      :unheard => <p class="muted">{waiting_for(dimension)}</p>
      :follows_parts => {}
    }
    if standing_range(dimension) is not none {
      <button class="link" on.click={@is_reopening = true}>"Reopen by hand…"</button>
    }
  </div>

  if @is_reopening {
    <dialog.Dialog aria-label="Reopen this dimension" on.close={@is_reopening = false}>
      <form
        on.submit={
          await @look.save_reopening(dimension.id, form)
          @is_reopening = false
        }
      >
        <h2>"Reopen {dimension.details.name}?"</h2>
        <p>"Everyone will see it as reopened, until you agree a range again."</p>
        <div>
          <label>"Reason" <textarea name="reason" rows="3" required autofocus></textarea></label>
        </div>
        <footer>
          <button type="button" on.click={@is_reopening = false}>"Cancel"</button>
          <button class="primary">"Reopen"</button>
        </footer>
      </form>
    </dialog.Dialog>
  }
}

fn waiting_for(dimension: Summary) -> Text {
  wording = if without_limits(dimension) == dimension.unheard { "" } else { " for the new wording" }
  "You can narrow once there are limits{wording} from {titles(dimension.unheard)}."
}
