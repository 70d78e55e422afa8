// Each specialist's limits, with the reason that they gave.
import calls
import widgets/dialog
import widgets/relative_time { RelativeTime }
import ../../src/handover { LeftBehind }
import ../../src/summary { NamedLimits, Summary }

pub view Reasons(dimension: Summary, left_behind: [LeftBehind]) {
  <ul class="reasons" aria-label="Reasons">
    for limits in dimension.limits {
      <li class="{limits.discipline.name}">
        <h3>{limits.discipline.title}</h3>
        <p class="figure">{limits.range.in_words(dimension.unit)}</p>
        if not limits.is_confirmed { <span class="badge warning">"To be confirmed"</span> }
        <p class="written">{limits.reason}</p>
        <small class="muted">
          "{limits.specialist}, " <RelativeTime at={limits.stated_at} is_past={true}/>
        </small>
        if left_behind.first_where(it => it.specialist_id == limits.specialist_id) is some(left) {
          <Handover
            dimension={dimension}
            limits={limits}
            may_replace={left.may_replace and not dimension.is_archived}
          />
        }
      </li>
    }
  </ul>
}

view Handover(dimension: Summary, limits: NamedLimits, may_replace: Bool) {
  live decision = calls.deciding_on(limits.range)

  action replace() {
    skip if running

    question: Text = "Replace {limits.specialist}'s limits with yours?"
    detail: Text =
      "Theirs will be set aside, and count again if they return to {limits.discipline.name}."
    if await dialog.confirm(question, detail: detail, accept: "Replace") {
      await Server.handover.replace(dimension.id, limits.specialist_id, @decision.seen)
    }
  }

  <small class="warning">
    "{limits.specialist} has left {limits.discipline.name}. These limits count until a successor states their own and replaces them."
  </small>
  if may_replace {
    <button class="small" on.click={replace()}>"Replace with mine"</button>
  }
}
