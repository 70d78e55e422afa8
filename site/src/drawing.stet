// Draws a dimension's ranges against one axis: everyone's limits, what they have in common, and the
// lead's steps.
import ../../share/ranges { Range, number, quantity }
import ../../share/spans { Span, Sum, as_sum }
import ../../src/summary { Summary }
import ./conflicts { clashes_of }
import ./findings { overlap_of, without_limits }
import ./room { ranges_left }
import ./scale { Scale }

pub data Step { key number: Int, range: Range }

// What runs down through every lane.
data Guides { axis: Scale, overlap: Range?, gap: Range?, agreed: Range? }

// `unsaved` is a range that the viewer has typed and not yet saved.
pub view Drawing(dimension: Summary, steps: [Step], unsaved: Range?) {
  var is_close_up = false
  live lower_lanes = ranges_left(dimension) + steps.map(it => it.range)
  live guides = guides_for(dimension, @lower_lanes, unsaved, @is_close_up)
  live bars = dimension.limits.map(it => it.range) + @lower_lanes + [unsaved].filter_map(it => it)
  live has_axis = not dimension.limits.is_empty()
    or unsaved is not none
    or dimension.span is not none
    or not ranges_left(dimension).is_empty()
  live figure_length = longest(with_span(dimension, @bars).flat_map(it => [it.low, it.high]))

  <section
    class="card drawing"
    class.long={@figure_length > 6}
    style.--figure-length={@figure_length}
    style.--tick-length={longest(@guides.axis.ticks().map(as_sum))}
    aria-label="Drawing"
  >
    <header class="row">
      <h2>"Ranges " <span class="muted">"({dimension.unit})"</span></h2>
      if dimension.limits.size > 1 {
        <div class="segmented end" role="group" aria-label="Zoom">
          <button class="small" aria-pressed={not @is_close_up} on.click={@is_close_up = false}>
            "All limits"
          </button>
          <button class="small" aria-pressed={@is_close_up} on.click={@is_close_up = true}>
            "Close up"
          </button>
        </div>
      }
    </header>
    <div>
      if @has_axis { <Axis axis={@guides.axis}/> }
      <LimitLanes dimension={dimension} guides={@guides}/>
      if dimension.limits.size > 1 { <OutcomeLane unit={dimension.unit} guides={@guides}/> }
      if dimension.span is some(span) {
        <SpanLane span={span} is_agreed={dimension.agreed_span is not none} guides={@guides}/>
      }
      <LeewayLanes part={dimension} guides={@guides}/>
      <StepLanes dimension={dimension} steps={steps} guides={@guides}/>
      if unsaved is some(range) {
        <Lane title="Not saved yet" guides={@guides} class="unsaved">
          <Bar span={spans.of(range)} axis={@guides.axis}/>
        </Lane>
      }
    </div>
  </section>
}

// The same in small, with no words. A row that has one says in words what it shows.
pub view Thumbnail(dimension: Summary) {
  live guides = guides_for(dimension, [], none, false)

  <div class="thumbnail" aria-hidden="true">
    <Bands guides={@guides}/>
    for limits in dimension.limits {
      <div class="line {limits.discipline.name}">
        <Placed span={spans.of(limits.range)} axis={@guides.axis}/>
      </div>
    }
    for discipline in without_limits(dimension) {
      <div class="line unheard {discipline.name}"></div>
    }
    if dimension.span is some(span) {
      <div class="line span"><Placed span={span} axis={@guides.axis}/></div>
    }
  </div>
}

fn guides_for(
  dimension: Summary,
  lower_lanes: [Range],
  unsaved: Range?,
  is_close_up: Bool,
) -> Guides {
  overlap = overlap_of(dimension.limits)
  gap = clashes_of(dimension.limits).first()?.gap
  agreed = dimension.agreement?.range
  in_question = [overlap, gap, agreed, unsaved].filter_map(range => range)
  axis = if is_close_up and dimension.limits.size > 1 {
    scale.around(in_question.map(spans.of), margin: 30)
  } else {
    all = dimension.limits.map(it => it.range) + lower_lanes + in_question
    scale.around(with_span(dimension, all))
  }

  Guides { axis, overlap: if dimension.limits.size > 1 { overlap } else { none }, gap, agreed }
}

fn with_span(dimension: Summary, shown: [Range]) -> List<Span> {
  shown.map(spans.of) + [dimension.span].filter_map(it => it)
}

fn longest(figures: [Sum]) -> Int { figures.map(it => number(it).size).max() else 0 }

view Axis(axis: Scale) {
  <div class="lane axis" aria-hidden="true">
    <div class="track" style.--step={axis.step_percent().round_to(2)}>
      for tick in axis.ticks() key tick.units {
        <span style.left="{axis.percent(as_sum(tick)).round_to(2)}%">{number(tick)}</span>
      }
    </div>
  </div>
}

view LimitLanes(dimension: Summary, guides: Guides) {
  for limits in dimension.limits {
    <Lane
      title={limits.discipline.title}
      note={limits.specialist}
      is_unconfirmed={not limits.is_confirmed}
      guides={guides}
      class="limits {limits.discipline.name}"
    >
      <Bar span={spans.of(limits.range)} axis={guides.axis}/>
    </Lane>
  }
  for discipline in without_limits(dimension) {
    <Lane title={discipline.title} guides={guides} class="unheard {discipline.name}">
      <span class="missing">"No limits yet"</span>
    </Lane>
  }
}

view OutcomeLane(unit: Str, guides: Guides) {
  if guides.overlap is some(range) {
    <Lane
      title="Overlap"
      note="{quantity(range.width(), unit)} wide"
      guides={guides}
      class="outcome overlap"
    >
      <Bar span={spans.of(range)} axis={guides.axis}/>
    </Lane>
  }
  if guides.gap is some(range) {
    <Lane
      title="Gap"
      note="{quantity(range.width(), unit)} wide"
      guides={guides}
      class="outcome gap"
    >
      <Bar span={spans.of(range)} axis={guides.axis}/>
    </Lane>
  }
}

view SpanLane(span: Span, is_agreed: Bool, guides: Guides) {
  <Lane
    title="Span"
    note={if is_agreed { "Agreed" } else { "Sum of the parts" }}
    guides={guides}
    class="span"
  >
    <Bar span={span} axis={guides.axis}/>
  </Lane>
}

view LeewayLanes(part: Summary, guides: Guides) {
  for whole in part.stack_ups if whole.leeway is not :undecided {
    <Lane title="Left by" note={whole.name} guides={guides} class="leeway">
      if whole.leeway is :range(range) {
        <Bar span={spans.of(range)} axis={guides.axis}/>
      } else {
        <span class="missing">"No range is left"</span>
      }
    </Lane>
  }
}

view StepLanes(dimension: Summary, steps: [Step], guides: Guides) {
  for step in steps {
    is_last = step.number == dimension.agreement?.step
    note = if not is_last {
      ""
    } else if dimension.status is :reopened {
      "Reopened"
    } else {
      "Agreed"
    }
    <Lane
      title="Step {step.number}"
      note={note}
      guides={guides}
      class="step"
      class.last={is_last}
      class.reopened={is_last and dimension.status is :reopened}
    >
      <Bar span={spans.of(step.range)} axis={guides.axis}/>
    </Lane>
  }
}

view Lane(
  title: Str,
  note: Str = "",
  is_unconfirmed: Bool = false,
  guides: Guides,
  children: view(),
  ...div,
) {
  <div class="lane" ...>
    <div class="label">
      <strong>{title}</strong>
      if not note.is_empty() { <small>{note}</small> }
      if is_unconfirmed { <small class="warning">"To be confirmed"</small> }
    </div>
    <div class="track">
      for tick in guides.axis.ticks() key tick.units {
        <i class="tick" style.left="{guides.axis.percent(as_sum(tick)).round_to(2)}%"></i>
      }
      <Bands guides={guides}/>
      children()
    </div>
  </div>
}

view Bands(guides: Guides) {
  if guides.overlap is some(range) {
    <Placed class="band overlap" span={spans.of(range)} axis={guides.axis}/>
  }
  if guides.gap is some(range) {
    <Placed class="band gap" span={spans.of(range)} axis={guides.axis}/>
  }
  if guides.agreed is some(range) {
    <Placed class="band agreed" span={spans.of(range)} axis={guides.axis}/>
  }
}

// A range or a span, with its values written at its ends.
view Bar(span: Span, axis: Scale) {
  <Placed class="bar" class.single={span.low == span.high} span={span} axis={axis}>
    if span.low != span.high {
      <span class="low">{number(span.low)}</span>
      <span class="sr-only">" to "</span>
    }
    <span class="high">{number(span.high)}</span>
  </Placed>
}

view Placed(span: Span, axis: Scale, children: view(), ...div) {
  live place = axis.place(span)

  <div
    style.left="{@place.left.round_to(2)}%"
    style.width="{@place.width.round_to(2)}%"
    class.cut-low={@place.is_cut_low}
    class.cut-high={@place.is_cut_high}
    ...
  >
    children()
  </div>
}
