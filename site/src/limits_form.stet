// Where a specialist states their limits, and sees what they'd do before saving them.
import calls
import editing { Draft }
import widgets/dialog
import widgets/toasts
import ../../share/ranges { Range, quantity }
import ../../src/limits
import ../../src/summary { Summary }
import ./findings { has_to_confirm, standing_range, who }
import ./last_look { Look, last_look, limits_form_id }
import ./range_fields { RangeFields, drop_zeros }

// `unsaved` is kept at the range that's typed, while that differs from the saved one.
pub view LimitsForm(dimension: Summary, edit unsaved: Range?) {
  live saved = dimension.my_position
  live decision = calls.deciding_on(@saved)
  live look = last_look(Look { wording: dimension.wording }, limits_form_id)

  // The fields do this too, but not in the screen that the server draws.
  var draft = Draft.of(dimension.my_position).preset((edit start) => {
    drop_zeros(edit start.range.low)
    drop_zeros(edit start.range.high)
  })

  live typed = @draft.range.value()

  task preview {
    restart on @typed, @saved

    @unsaved = if @typed == @saved?.range { none } else { @typed }
  }

  action withdraw() {
    skip if running

    detail = "They'll no longer count, though the history will still show them."
    if await dialog.confirm(
      "Withdraw your limits?",
      detail: detail,
      accept: "Withdraw",
      is_destructive: true,
    ) {
      await Server.limits.withdraw(dimension.id, @decision.seen)
    }
  }

  <form
    id={limits_form_id}
    class="card panel"
    edits={edit @draft}
    key={(dimension.id, @look.typed_for)}
    on.submit={
      await @look.save_limits(dimension.id, form)
      toasts.show("Your limits are saved.", kind: :success)
    }
  >
    <h2>"Your limits"</h2>
    if has_to_confirm(dimension) {
      <p class="alert warning">
        "This dimension has been reworded. Confirm your limits by saving them, changed or not."
      </p>
    }
    <RangeFields range={edit @draft.range} unit={dimension.unit}/>
    <div>
      <label>
        "Reason"
        <textarea
          value={edit @draft.reason}
          rows="3"
          required
          placeholder="What goes wrong outside this range?"
        ></textarea>
      </label>
    </div>
    if @unsaved is some(range) { <Consequences dimension={dimension} range={range}/> }
    <div class="row">
      <button class="primary">"Save limits"</button>
      if @saved is not none {
        <button type="button" class="ghost end" on.click={withdraw()}>"Withdraw limits"</button>
      }
    </div>
  </form>
}

view Consequences(dimension: Summary, range: Range) {
  live others = dimension.limits.filter(it => not it.is_mine)
  live typed_first: List<Range> = [range] + @others.map(it => it.range)

  <div class="consequences" role="status">
    if standing_range(dimension) is some(agreed) and not range.holds(agreed) {
      <p class="alert warning">
        "Saving reopens this dimension, since the agreed {agreed.in_words(dimension.unit)} isn't inside these limits."
      </p>
    }
    if dimension.agreed_span is some(span) and span.excess_over(range) > 0 {
      <p class="alert warning">
        "Saving reopens every part, since the agreed span of {span.in_words(dimension.unit)} isn't inside these limits."
      </p>
    }
    for i, conflict in ranges.conflicts(@typed_first) key i {
      if min(conflict.below, conflict.above) == 0 {
        other = @others[max(conflict.below, conflict.above) - 1]
        <p class="alert danger">
          "These conflict with {who(other)}, by {quantity(conflict.gap.width(), dimension.unit)}."
        </p>
      }
    }
    if not @others.is_empty() and ranges.overlap(@typed_first) is some(shared) {
      <p class="muted">"The overlap would be {shared.in_words(dimension.unit)}."</p>
    }
  </div>
}
