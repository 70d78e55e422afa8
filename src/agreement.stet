// What the lead does to the agreed range.
import calls { Seen }
import server/backend { Tx }
import ../share/positions { Reason }
import ../share/ranges { Range }
import ../share/roles { Role }
import ./access { Teammate }
import ./claim_words { all_allow, breaks_no_more, has_recorded, one_refuses, saves_only }
import ./dimension { Dimension, reworded_meanwhile }
import ./objections
import ./proof_help
import ./refusals
import ./state { State }

pub type Agreement = dimension.Agreement

// The range is checked against the limits as they're saved now, and not as the lead's screen had
// them. So only the wording and the agreement have to be as the lead saw them, and a change of
// limits that leaves room doesn't matter.
export mutation narrow(
  edit db: State,
  edit tx: Tx,
  id: Text,
  wording: Seen<Int>,
  seen: Seen<Agreement?>,
  range: Range,
) {
  spec found = (old db).active(id)
  spec is_lead = old tx.role == Role.lead.rank
  spec is_valid = is_lead
    and found is some(it)
    and it.parts.is_empty()
    and it.allows_step(range)
    and wording.value == it.wording
    and seen.value == it.agreement
  claim if succeeds {
    is_valid and all_allow(old db, id, range)
  } else {
    not is_valid or one_refuses(old db, id, range)
  }

  claim if succeeds and found is some(it) {
    next = Agreement { range, step: (it.agreement?.step else 0) + 1 }
    saves_only(db, old db, id, Dimension { ..it, agreement: next })
  }

  claim if succeeds { breaks_no_more(old db, db) }

  lead = access.writer(tx, :agree)
  var saved = lead.active_dimension(db, id)
  if saved.is_stack_up() { fail calls.invalid(follows_its_parts) }
  if saved.obstacle_to(range) is some(obstacle) {
    fail calls.invalid(refusals.explain(db, saved, range, obstacle))
  }

  check_stack_ups_allow(db, lead, id, range)
  wording.check_unchanged(saved.wording, reworded_meanwhile)
  seen.check_unchanged(saved.agreement, changed_meanwhile)
  step = saved.agree(range)
  db.save(edit tx, id, saved, :agreed(step, range))
  proof proof_help.step_is_safe(old db, db, id, range)
}

fn check_stack_ups_allow(db: State, lead: Teammate, part_id: Str, range: Range) {
  claim if succeeds { all_allow(db, part_id, range) } else { one_refuses(db, part_id, range) }

  for whole in lead.stack_ups_of(db, part_id) {
    if objections.to_step(whole, part_id, range) is some(objection) {
      fail calls.invalid(refusals.explain_objection(db, whole.saved, objection))
    }
  }
}

// This is how a lead takes back a step, such as one that was mistyped.
export mutation reopen(
  edit db: State,
  edit tx: Tx,
  id: Text,
  seen: Seen<Agreement?>,
  reason: Reason,
) {
  spec agreed = (old db).active(id)?.agreement
  spec is_lead = old tx.role == Role.lead.rank
  claim succeeds == (is_lead and agreed?.is_reopened == false and seen.value == agreed)
  claim if succeeds { db.saved(id)?.agreement?.is_reopened == true }
  claim if succeeds { has_recorded(db, old db, id, :reopened(reason)) }

  lead = access.writer(tx, :agree)
  var saved = lead.active_dimension(db, id)
  seen.check_unchanged(saved.agreement, changed_meanwhile)
  if saved.standing_range() is none {
    fail calls.invalid(
      if saved.is_stack_up() { follows_its_parts } else { "There's no agreed range to reopen." }
    )
  }

  saved.reopen()
  db.save(edit tx, id, saved, :reopened(reason))
}

const follows_its_parts = "A stack-up follows from its parts, so narrow or reopen those."

const changed_meanwhile =
  "The agreed range has changed or been reopened since you saw it. Have another look."
