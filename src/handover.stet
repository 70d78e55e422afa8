// What becomes of the limits of a specialist who has left their discipline. They stay in force, but
// nobody could ever change them, so a successor may replace them with their own. That only sets
// them aside, and they come back when their holder does.
import calls { Seen }
import server/backend { Tx, User }
import server/members { Members }
import ../share/event { Comeback, KnockOn }
import ../share/positions { Limits }
import ../share/ranges { Range }
import ../share/roles
import ./access { Teammate }
import ./account
import ./claim_words {
  exceed, has_one_more_entry, has_part, has_true_causes, is_untouched, overlooks_nobody, overrules,
  reopens_parts,
}
import ./dimension { Agreement, Dimension }
import ./knock_ons
import ./proof_help
import ./rules
import ./state { database, State }

pub data LeftBehind { specialist_id: Text, may_replace: Bool }

// The limits on this dimension whose specialist has left.
export query left_behind(user: User, id: Text) -> List<LeftBehind> {
  viewer = access.viewer(user)
  saved = viewer.dimension(database.state(), id)
  var found = List<LeftBehind>()
  for specialist_id, limits in saved.limits {
    if has_left(database.members(), specialist_id, limits) {
      found.push(LeftBehind {
        specialist_id,
        may_replace: viewer.refusal_to_replace(saved, limits) is none,
      })
    }
  }

  found
}

export mutation replace(edit db: State, edit tx: Tx, id: Text, leaver_id: Text, seen: Seen<Range>) {
  // The rules say who may not, so this says that a true successor may.
  claim if (old db).active(id) is some(found) and found.limits.get(leaver_id) is some(left) {
    is_gone = (old tx).members.get(leaver_id) is some(leaver)
      and (leaver.disabled or roles.with_rank(leaver.role).discipline != left.discipline)
    is_successor = roles.with_rank(old tx.role).discipline == left.discipline
      and found.limits.get(old tx.user_id)?.discipline == left.discipline
    if is_gone and is_successor and seen.value == left.position.range { succeeds }
  }

  claim if succeeds { db.saved(id) is some(it) and not it.limits.has(leaver_id) }

  successor = access.writer(tx, :state_limits)
  var saved = successor.active_dimension(db, id)
  limits = copy (saved.limits.get(leaver_id) else return)
  name = account.name_of(db, leaver_id)
  if not has_left(tx.members, leaver_id, limits) {
    fail calls.forbidden("They haven't left, so only they can change their limits.")
  }

  if successor.refusal_to_replace(saved, limits) is some(reason) { fail calls.forbidden(reason) }
  seen.check_unchanged(limits.position.range)
  saved.set_limits_aside(leaver_id)
  db.save(edit tx, id, saved, :replaced(name, limits.position.range), leaver_id: leaver_id)
}

// ## Coming back

// Call this in any change that may put someone back in their discipline, after editing their
// account.
pub fn bring_back_everywhere(edit db: State, edit tx: Tx) {
  claim if succeeds { overlooks_nobody(db, tx.members) }

  // `State.rules` asks these of every mutation, but its proof can't follow the loop by itself.
  claim if succeeds { roles.with_rank(old tx.role) is :lead }
  claim identical(tx.members, old tx.members)
  claim every id: Text {
    is_dealt_with(db, old db, id, tx.members, false)
      or (has_come_back(db, old db, id, tx.members, true)
        and any cause: Text { overrules(old db, db, cause, id) })
  }

  claim every id: Text {
    rules.newly_taken_name((old db).saved(id), db.saved(id)) is none
  }

  claim has_true_causes(old db, db) and proof_help.reopens_enough(old db, db)
  claim proof_help.is_well_recorded(db, old db, old tx)

  lead = access.writer(tx, :manage)
  reopenings = reopenings_due(db, lead, tx.members)
  ids = db.dimensions.keys_in(:all)
  for done, id in ids {
    invariant identical(tx.members, old tx.members)
    invariant every other_id: Text {
      is_untouched(db, old db, other_id)
        or has_come_back(db, old db, other_id, tx.members, reopenings.has(other_id))
    }

    invariant every i in done..ids.size { is_untouched(db, old db, ids[i]) }
    invariant every i in 0..done {
      if db.active(ids[i]) is some(it) { rules.sets_aside_only_leavers(it, tx.members) }
    }

    invariant every i in 0..done {
      is_dealt_with(db, old db, ids[i], tx.members, reopenings.has(ids[i]))
    }

    invariant gives_as_causes(db, old db, reopenings)
    invariant proof_help.is_well_recorded(db, old db, old tx)

    bring_back_on(edit db, edit tx, lead, id, reopenings.get(id))
  }

  proof reopenings_were_right(db, old db, tx.members, reopenings)
}

// The parts that limits returning to stack-ups reopen. This comes before any edit, so that each
// stack-up is judged by what was agreed before the save.
fn reopenings_due(db: State, lead: Teammate, accounts: Members) -> Map<Text, KnockOn> {
  claim every part_id, reopening in result { is_due(db, accounts, part_id, reopening) }
  claim every id: Text {
    every part_id: Text {
      if would_reopen(db, accounts, id, part_id) { result.has(part_id) }
    }
  }

  var due = Map<Text, KnockOn>()
  all = lead.dimensions(db)
  for done, (id, saved) in all {
    invariant every part_id, reopening in due { is_due(db, accounts, part_id, reopening) }
    invariant every i in 0..done {
      every part_id: Text {
        if would_reopen(db, accounts, all[i].0, part_id) { due.has(part_id) }
      }
    }

    add_all(edit due, reopenings_by(db, lead, accounts, id, saved))
  }

  due
}

fn add_all(edit due: Map<Text, KnockOn>, more: Map<Text, KnockOn>) {
  claim every id: Text {
    due.get(id) == if more.has(id) { more.get(id) } else { (old due).get(id) }
  }

  for id, knock_on in more { due[id] = knock_on }
}

fn reopenings_by(
  db: State,
  lead: Teammate,
  accounts: Members,
  id: Text,
  saved: Dimension,
) -> Map<Text, KnockOn> {
  proved require identical(db.saved(id), some(saved))
  claim every part_id: Text {
    result.has(part_id) == would_reopen(db, accounts, id, part_id)
  }

  claim every part_id, reopening in result { is_due(db, accounts, part_id, reopening) }

  limits = returning(saved, accounts)
  if limits.is_empty() { return Map() }
  knock_ons.reopenings(db, lead, id, Dimension { ..saved, limits })
}

// Whether limits that are due back on the stack-up under `id` exclude an agreed sum of this part's.
spec fn would_reopen(db: State, accounts: Members, id: Text, part_id: Text) -> Bool {
  db.active(id) is some(whole)
    and has_part(whole, part_id)
    and any holder_id, it in whole.set_aside {
      not rules.has_left(accounts, holder_id, it.discipline)
        and exceed(db, whole.parts, it.position.range)
    }
}

spec fn is_due(db: State, accounts: Members, part_id: Text, reopening: KnockOn) -> Bool {
  reopening is :reopened(cause, range)
    and db.active(part_id) is not none
    and db.agreed(part_id) == range
    and would_reopen(db, accounts, cause, part_id)
}

fn bring_back_on(edit db: State, edit tx: Tx, lead: Teammate, id: Text, reopening: KnockOn?) {
  proved require if reopening is some(it) {
    db.active(id) is not none and it is :reopened(_, range) and db.agreed(id) == range
  }

  claim identical(tx.members, old tx.members)
  claim every other_id: Text { other_id == id or is_untouched(db, old db, other_id) }
  claim is_dealt_with(db, old db, id, tx.members, reopening is not none)
  claim proof_help.records_only(db, old db, id, reopening)
  claim if db.active(id) is some(it) { rules.sets_aside_only_leavers(it, tx.members) }
  claim proof_help.is_well_recorded(db, old db, old tx)

  var saved = lead.linked(db, id)
  if saved.is_archived { return }
  spec start = if reopening is not none { claim_words.reopened(saved) } else { saved }
  knock_ons.apply(edit saved, reopening)
  prove identical(saved, start)
  if bring_back(edit saved, tx.members) is some(comeback) {
    db.save(edit tx, id, saved, :brought_back(comeback), knock_on: reopening)
  } else if reopening is not none {
    db.save(edit tx, id, saved, :knocked_on, knock_on: reopening)
  }
}

// `is_reopened` says whether a stack-up reopened it first.
spec fn has_come_back(
  db: State,
  before: State,
  id: Text,
  accounts: Members,
  is_reopened: Bool,
) -> Bool {
  before.active(id) is some(was)
    and db.active(id) is some(now)
    and is_comeback(if is_reopened { claim_words.reopened(was) } else { was }, now, accounts)
    and has_one_more_entry(db, before, id)
}

spec fn is_dealt_with(
  db: State,
  before: State,
  id: Text,
  accounts: Members,
  is_reopened: Bool,
) -> Bool {
  has_come_back(db, before, id, accounts, is_reopened)
    or (not is_reopened and is_untouched(db, before, id))
}

spec fn gives_as_causes(db: State, before: State, reopenings: Map<Text, KnockOn>) -> Bool {
  every key: (Text, Text) {
    identical(db.history.row(key), before.history.row(key))
      or db.entry(key.0, key.1)?.knock_on == reopenings.get(key.0)
  }
}

proof fn reopenings_were_right(
  db: State,
  before: State,
  accounts: Members,
  reopenings: Map<Text, KnockOn>,
) {
  require every part_id, reopening in reopenings { is_due(before, accounts, part_id, reopening) }
  require every id: Text {
    every part_id: Text {
      if would_reopen(before, accounts, id, part_id) { reopenings.has(part_id) }
    }
  }

  require every id: Text { is_dealt_with(db, before, id, accounts, reopenings.has(id)) }
  require overlooks_nobody(db, accounts) and gives_as_causes(db, before, reopenings)
  claim every part_id, reopening in reopenings {
    reopening is :reopened(cause, _) and overrules(before, db, cause, part_id)
  }

  claim has_true_causes(before, db)
  claim proof_help.agrees_nothing_new(before, db)
  claim every id: Text { reopens_parts(before, db, id) }
}

// Whether `now` is `was` with the limits of everyone who has returned, and reopened if they exclude
// an agreed value.
pub spec fn is_comeback(was: Dimension, now: Dimension, accounts: Members) -> Bool {
  has_limits = every id: Text {
    if was.set_aside.get(id) is some(it) and not rules.has_left(accounts, id, it.discipline) {
      now.limits.get(id) == it and not now.set_aside.has(id)
    } else {
      now.limits.get(id) == was.limits.get(id) and now.set_aside.get(id) == was.set_aside.get(id)
    }
  }

  has_agreement = if was.agreement is some(last) {
    is_excluded = any id, it in was.set_aside {
      not rules.has_left(accounts, id, it.discipline)
        and not rules.is_inside(last.range, it.position.range)
    }

    now.agreement == Agreement { ..last, is_reopened: last.is_reopened or is_excluded }
  } else {
    now.agreement is none
  }

  // This follows from those, and saves the rules' proofs a long search.
  stays_acceptable = if now.agreement is some(agreed) and not agreed.is_reopened {
    was.agreement == agreed and every id, it in now.limits {
      was.limits.get(id) == it or rules.is_inside(agreed.range, it.position.range)
    }
  }

  has_limits
    and has_agreement
    and stays_acceptable
    and (now.details, now.unit, now.wording) == (was.details, was.unit, was.wording)
    and identical((now.parts, now.part_wordings), (was.parts, was.part_wordings))
}

// Puts back in force the limits of everyone who has returned. Returns none if nobody has.
pub fn bring_back(edit saved: Dimension, accounts: Members) -> Comeback? {
  claim is_comeback(old saved, saved, accounts) and saved.is_archived == old saved.is_archived
  claim rules.sets_aside_only_leavers(saved, accounts)
  claim (result is none) == rules.sets_aside_only_leavers(old saved, accounts)
  claim if result is some(comeback) {
    rules.tells_comeback(comeback, old saved, Dimension { ..saved, is_archived: false })
  } else {
    identical(saved, old saved)
  }

  due = returning(saved, accounts)
  if due.is_empty() { return none }

  standing = saved.standing_range()
  saved.bring_back(due)
  reopened = if saved.standing_range() is none { standing } else { none }
  Comeback { limits: due, reopened, by_restoring: saved.is_archived }
}

fn returning(saved: Dimension, accounts: Members) -> Map<Text, Limits> {
  saved.set_aside.filter((holder_id, limits) => not has_left(accounts, holder_id, limits))
}

fn has_left(accounts: Members, specialist_id: Str, limits: Limits) -> Bool {
  member = accounts.get(specialist_id) else return false
  member.disabled or roles.with_rank(member.role).discipline != limits.discipline
}
