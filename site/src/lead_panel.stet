// What the lead can do next with a dimension, or what that's waiting for.
import form_state
import widgets/dialog
import ../../share/ranges { Range }
import ../../src/agreement
import ../../src/summary { Summary }
import ./findings { hold_up_of, room_for_step, standing_range, titles, without_limits }
import ./last_look { Look, last_look }
import ./narrowing_form { NarrowingForm, step_form_id }

pub view LeadPanel(dimension: Summary, edit unsaved: Range?) {
  live is_settled = dimension.status is :settled
  live room = if @is_settled or not dimension.unheard.is_empty() {
    none
  } else {
    room_for_step(dimension)
  }

  live look =
    last_look(Look { wording: dimension.wording, agreement: dimension.agreement }, step_form_id)
  var is_reopening = false

  task clear_preview {
    run while @room is none

    @unsaved = none
  }

  // The form for a step appears blank, so no change before that has to stop it.
  task start_afresh {
    run while @room is not none

    if not @is_reopening { @look.catch_up() }
  }

  // This takes the focus when a step is saved, since the form then starts over.
  <div class="card stack panel" tabindex="-1">
    <h2>
      if @is_settled {
        "One value remains"
      } else {
        "Step {(dimension.agreement?.step else 0) + 1}"
      }
    </h2>
    if @room is some(room) {
      <NarrowingForm dimension={dimension} room={room} look={@look} unsaved={edit @unsaved}/>
    } else if @is_settled {
      <p class="muted">
        "It stays settled unless someone's limits come to exclude it, or a lead rewords or reopens it."
      </p>
    } else if hold_up_of(dimension) is some(hold_up) {
      <p class="muted">{hold_up.reason}</p>
    } else if dimension.unheard.is_empty() {
      <p class="muted">"There's nothing to narrow to until the specialists close the gap."</p>
    } else if without_limits(dimension) != dimension.unheard {
      <p class="muted">
        "You can narrow once there are limits for the new wording from {titles(dimension.unheard)}."
      </p>
    } else {
      <p class="muted">"You can narrow once there are limits from {titles(dimension.unheard)}."</p>
    }
    if standing_range(dimension) is not none {
      <button class="link" on.click={@is_reopening = true}>"Reopen by hand…"</button>
    }
  </div>

  if @is_reopening {
    <dialog.Dialog aria-label="Reopen this dimension" on.close={@is_reopening = false}>
      <form
        on.submit={
          await Server.agreement.reopen(dimension.id, @look.agreement, form) catch error {
            @look.catch_up_if_told(error)
            fail error
          }

          // A step that was chosen before a reopening is stopped, even by the lead's own.
          if not form_state.is_dirty(step_form_id) { @look.catch_up() }
          @is_reopening = false
        }
      >
        <h2>"Reopen {dimension.details.name}?"</h2>
        <p>"Everyone will see it as reopened, until you agree a range again."</p>
        <div>
          <label>"Reason" <textarea name="reason" rows="3" required autofocus></textarea></label>
        </div>
        <footer>
          <button type="button" on.click={@is_reopening = false}>"Cancel"</button>
          <button class="primary">"Reopen"</button>
        </footer>
      </form>
    </dialog.Dialog>
  }
}
