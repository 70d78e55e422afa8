// Where the lead takes the next step.
import editing { Draft }
import widgets/range_slider
import widgets/toasts
import ../../share/ranges { Range }
import ../../src/summary { Summary }
import ./findings { excluding, standing_range, who_all }
import ./last_look { last_look, step_form_id }
import ./proposals { proposals_for, slid, stop_at, stops_in }
import ./range_fields { RangeFields }

// `room` is what there is to choose from, and `unsaved` is kept at the range that's typed.
pub view NarrowingForm(dimension: Summary, room: Range, look: last_look, edit unsaved: Range?) {
  var draft = Draft<Range>.blank()
  live typed = @draft.value()

  task preview {
    restart on @typed

    @unsaved = @typed
  }

  <form
    id={step_form_id}
    edits={edit @draft}
    key={(dimension.id, look.typed_for)}
    on.submit={
      await look.save_step(dimension.id, form)
      form.reset()
      toasts.show("The step is saved.", kind: :success)
    }
  >
    <p class="muted">
      "Choose from {room.in_words(dimension.unit)}. To settle it, enter one value twice."
    </p>
    <div class="proposals">
      for proposal in proposals_for(dimension, room) {
        <button
          type="button"
          class="small"
          aria-pressed={@typed == proposal.range}
          on.click={@draft.set(proposal.range)}
        >
          {proposal.title}
        </button>
      }
    </div>
    if not room.is_single() {
      <Slider room={room} chosen={@typed else room} on.slide={@draft.set(value)}/>
    }
    <RangeFields range={edit @draft} unit={dimension.unit}/>
    <div class="consequences" role="status">
      if @typed is some(range) and warning(dimension, range) is some(text) {
        <p class="alert warning">{text}</p>
      }
    </div>
    <button class="primary">
      match @typed {
        some(range) if range.is_single() => "Settle at {range.in_words(dimension.unit)}"
        some(range) => "Agree {range.in_words(dimension.unit)}"
        none => "Agree range"
      }
    </button>
  </form>
}

// This only warns. The server decides, by the limits that it has when the step arrives.
fn warning(dimension: Summary, range: Range) -> Text? {
  objectors = excluding(dimension.limits, range)
  if not objectors.is_empty() { return "That's outside the limits of {who_all(objectors)}." }
  for whole in dimension.stack_ups {
    :range(left) = whole.leeway else continue

    // Until the other parts are agreed, a step only has to keep some of what's left.
    fits = if whole.has_others_agreed {
      left.holds(range)
    } else {
      ranges.overlap([left, range]) is not none
    }

    if not fits { return "That's outside the range that {whole.name} leaves." }
  }

  agreed = try standing_range(dimension)
  if not agreed.holds(range) { return "That's outside the range that's already agreed." }
  if agreed == range { "That's the range that's already agreed." } else { none }
}

// The widget counts in whole numbers, so its thumbs are at positions among the stops.
view Slider(room: Range, chosen: Range, on.slide: Range) {
  live stops = stops_in(room)
  var thumbs = range_slider.Range { low: 0, high: 0 }

  task follow {
    restart on chosen, @stops

    @thumbs = range_slider.Range {
      low: stop_at(@stops, chosen.low),
      high: stop_at(@stops, chosen.high),
    }
  }

  <range_slider.Slider
    aria-label="Next range"
    low_label="Low end"
    high_label="High end"
    max={@stops.size - 1}
    value={edit @thumbs}
    on.input={on.slide(slid(chosen, @stops, @thumbs.low, @thumbs.high))}
  />
}
