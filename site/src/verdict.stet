// Says where a dimension stands, in figures and in words.
import icons { Icon }
import ../../share/ranges { Range, quantity }
import ../../share/status { Status }
import ../../src/summary { Summary }
import ./conflicts { Conflict, conflicts_of, gap_to_close }
import ./findings { excluding, is_stack_up, not_heard_in_words, overlap_of, part_names, who_all }
import ./room { room_in_words }

pub view StatusBadge(status: Status) { <span class="badge {status.tone}">{status.title}</span> }

pub view Figures(dimension: Summary) {
  live unit = dimension.unit

  <dl class="stats figures">
    <div>
      <dt>
        if dimension.unheard.is_empty() { "Everyone accepts" } else { "Accepted so far" }
      </dt>
      <dd>
        if dimension.limits.is_empty() {
          "No limits yet"
        } else {
          {overlap_of(dimension.limits)?.in_words(@unit) else "No value"}
        }
      </dd>
    </div>
    <div>
      if is_stack_up(dimension) {
        <dt>
          if dimension.agreed_span is none { "Span" } else { "Agreed span" }
        </dt>
        <dd>{dimension.span?.in_words(@unit) else "No span yet"}</dd>
      } else {
        <dt>
          match dimension.status {
            :reopened => "Was agreed"
            :settled => "Agreed value"
            else => "Agreed range"
          }
        </dt>
        <dd>{dimension.agreement?.range.in_words(@unit) else "Not yet"}</dd>
      }
    </div>
    <div>
      if gap_to_close(dimension) is some(gap) {
        <dt>"Gap to close"</dt>
        <dd class="danger">{quantity(gap, @unit)}</dd>
      } else {
        <dt>"Room left"</dt>
        <dd>{room_in_words(dimension) else "Open"}</dd>
      }
    </div>
  </dl>
}

// `reopening` says who last reopened it, and how.
pub view Verdict(dimension: Summary, reopening: Str) {
  live conflicts = conflicts_of(dimension)

  if dimension.agreement is some(agreed) and agreed.is_reopened {
    <div class="alert warning verdict">
      <Icon name={icons.rotate_ccw}/>
      <div>
        <strong>{reopening}</strong>
        <p>{what_now(dimension, agreed.range)}</p>
      </div>
    </div>
  }
  if is_stack_up(dimension) and dimension.status is :reopened {
    <div class="alert warning verdict">
      <Icon name={icons.rotate_ccw}/>
      <strong>
        "Reopened until a lead engineer agrees {part_names(dimension, it => it.status is :reopened)} again"
      </strong>
    </div>
  }
  if not_heard_in_words(dimension) is some(words) {
    <div class="alert warning verdict"><Icon name={icons.mic_off}/><strong>{words}</strong></div>
  }
  <Conflicts
    heading="No value is inside everyone's limits"
    listed={@conflicts.filter(it => it is :between(_))}
    unit={dimension.unit}
  />
  <Conflicts
    heading="The parts can't add up to a value inside everyone's limits"
    listed={@conflicts.filter(it => it is :with_span(_, _))}
    unit={dimension.unit}
  />
}

view Conflicts(heading: Str, listed: [Conflict], unit: Str) {
  if not listed.is_empty() {
    <div class="alert danger verdict">
      <Icon name={icons.triangle_alert}/>
      <div>
        <strong>{heading}</strong>
        for i, conflict in listed key i {
          <p>"{conflict.in_words(unit)} " <b>{conflict.gap_in_words(unit)}</b></p>
        }
      </div>
    </div>
  }
}

fn what_now(dimension: Summary, agreed: Range) -> Text {
  was = agreed.in_words(dimension.unit)
  objectors = excluding(dimension.limits, agreed)
  unconfirmed = dimension.limits.filter(it => not it.is_confirmed)
  if objectors.is_empty() and not unconfirmed.is_empty() {
    "{was} was agreed, but {who_all(unconfirmed)} stated limits for an earlier wording."
  } else if objectors.is_empty() and dimension.stack_ups.any(it => not it.is_archived) {
    "{was} is inside this part's own limits, but its stack-ups also count. It's open until a lead engineer agrees a range again."
  } else if objectors.is_empty() {
    "{was} is inside everyone's limits now, but it's open until a lead engineer agrees a range again."
  } else {
    "The agreed {was} isn't inside the limits of {who_all(objectors)}."
  }
}
