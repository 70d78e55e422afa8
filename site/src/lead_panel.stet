// What the lead can do next with a dimension, or what that's waiting for.
import calls
import widgets/dialog
import ../../share/ranges { Range }
import ../../src/agreement
import ../../src/summary { Summary }
import ./findings { hold_up_of, room_for_step, standing_range, titles, without_limits }
import ./narrowing_form { NarrowingForm }

pub view LeadPanel(dimension: Summary, edit unsaved: Range?) {
  live is_settled = dimension.status is :settled
  live room = if @is_settled or not dimension.unheard.is_empty() {
    none
  } else {
    room_for_step(dimension)
  }

  live decision = calls.deciding_on(dimension.agreement)
  var is_reopening = false

  task clear_preview {
    run while @room is none

    @unsaved = none
  }

  <div class="card stack panel">
    <h2>
      if @is_settled {
        "One value remains"
      } else {
        "Step {(dimension.agreement?.step else 0) + 1}"
      }
    </h2>
    if @room is some(room) {
      <NarrowingForm dimension={dimension} room={room} unsaved={edit @unsaved}/>
    } else if @is_settled {
      <p class="muted">
        "It stays settled unless someone's limits come to exclude it, or a lead rewords or reopens it."
      </p>
    } else if hold_up_of(dimension) is some(hold_up) {
      <p class="muted">{hold_up.reason}</p>
    } else if dimension.unheard.is_empty() {
      <p class="muted">"There's nothing to narrow to until the specialists close the gap."</p>
    } else if without_limits(dimension) != dimension.unheard {
      <p class="muted">
        "You can narrow once there are limits for the new wording from {titles(dimension.unheard)}."
      </p>
    } else {
      <p class="muted">"You can narrow once there are limits from {titles(dimension.unheard)}."</p>
    }
    if standing_range(dimension) is not none {
      <button class="link" on.click={@is_reopening = true}>"Reopen by hand…"</button>
    }
  </div>

  if @is_reopening {
    <dialog.Dialog aria-label="Reopen this dimension" on.close={@is_reopening = false}>
      <form
        on.submit={
          await Server.agreement.reopen(dimension.id, @decision.seen, form)
          @is_reopening = false
        }
      >
        <h2>"Reopen {dimension.details.name}?"</h2>
        <p>"Everyone will see it as reopened, until you agree a range again."</p>
        <div>
          <label>"Reason" <textarea name="reason" rows="3" required autofocus></textarea></label>
        </div>
        <footer>
          <button type="button" on.click={@is_reopening = false}>"Cancel"</button>
          <button class="primary">"Reopen"</button>
        </footer>
      </form>
    </dialog.Dialog>
  }
}
