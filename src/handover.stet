// What becomes of the limits of a specialist who has left their discipline. They stay in force, but
// nobody could ever change them, so a successor may replace them with their own. That only sets
// them aside, and they come back when their holder does.
import calls { Seen }
import server/backend { Tx, User }
import server/members { Members }
import ../share/ranges { Range }
import ../share/roles
import ./access { Teammate }
import ./account
import ./dimension { Agreement, Dimension, Limits }
import ./event { Comeback, KnockOn }
import ./knock_ons
import ./rules
import ./state { database, State }

pub data LeftBehind { specialist_id: Text, may_replace: Bool }

// The limits on this dimension whose specialist has left.
export query left_behind(user: User, id: Text) -> List<LeftBehind> {
  viewer = access.viewer(user)
  saved = viewer.dimension(database.state(), id)
  var found = List<LeftBehind>()
  for specialist_id, limits in saved.limits {
    if has_left(database.members(), specialist_id, limits) {
      found.push(LeftBehind {
        specialist_id,
        may_replace: viewer.refusal_to_replace(saved, limits) is none,
      })
    }
  }

  found
}

export mutation replace(edit db: State, edit tx: Tx, id: Text, leaver_id: Text, seen: Seen<Range>) {
  // The rules say who may not, so this says that a true successor may.
  claim if (old db).active(id) is some(found) and found.limits.get(leaver_id) is some(left) {
    is_gone = (old tx).members.get(leaver_id) is some(leaver)
      and (leaver.disabled or roles.with_rank(leaver.role).discipline != left.discipline)
    is_successor = roles.with_rank(old tx.role).discipline == left.discipline
      and found.limits.get(old tx.user_id)?.discipline == left.discipline
    if is_gone and is_successor and seen.value == left.position.range { succeeds }
  }

  claim if succeeds { db.saved(id) is some(it) and not it.limits.has(leaver_id) }

  successor = access.writer(tx, :state_limits)
  var saved = successor.active_dimension(db, id)
  limits = copy (saved.limits.get(leaver_id) else return)
  name = account.name_of(db, leaver_id)
  if not has_left(tx.members, leaver_id, limits) {
    fail calls.forbidden("They haven't left, so only they can change their limits.")
  }

  if successor.refusal_to_replace(saved, limits) is some(reason) { fail calls.forbidden(reason) }
  seen.check_unchanged(limits.position.range)
  saved.set_limits_aside(leaver_id)
  db.save(edit tx, id, saved, :replaced(name, limits.position.range), leaver_id: leaver_id)
}

// ## Coming back

// Call this in any change that may put someone back in their discipline, after editing their
// account.
pub fn bring_back_everywhere(edit db: State, edit tx: Tx) {
  claim if succeeds { db.overlooks_nobody(tx.members) }

  // `State.rules` asks these of every mutation, but its proof can't follow the loop by itself.
  claim if succeeds { roles.with_rank(old tx.role) is :lead }
  claim identical(tx.members, old tx.members)
  claim every id: Text {
    is_untouched(db, old db, id) or has_come_back(db, old db, id, tx.members)
  }

  claim db.has_true_new_entries(old db)
  claim db.has_signed_new_entries(old db, old tx.user_id, old tx.now)
  claim db.has_no_new_comments(old db)

  lead = access.writer(tx, :manage)
  reopenings = reopenings_due(db, lead, tx.members)
  ids = db.dimensions.keys_in(:all)
  for done, id in ids {
    invariant identical(tx.members, old tx.members)
    invariant every other_id: Text {
      is_untouched(db, old db, other_id) or has_come_back(db, old db, other_id, tx.members)
    }

    invariant every i in done..ids.size { is_untouched(db, old db, ids[i]) }
    invariant every i in 0..done {
      if db.active(ids[i]) is some(it) { rules.sets_aside_only_leavers(it, tx.members) }
    }

    invariant db.has_true_new_entries(old db)
    invariant db.has_signed_new_entries(old db, old tx.user_id, old tx.now)
    invariant db.has_no_new_comments(old db)

    bring_back_on(edit db, edit tx, lead, id, reopenings.get(id))
  }
}

// The parts that limits returning to stack-ups reopen. This comes before any edit, so that each
// stack-up is judged by what was agreed before the save.
fn reopenings_due(db: State, lead: Teammate, accounts: Members) -> Map<Text, KnockOn> {
  var due = Map<Text, KnockOn>()
  for (id, found) in lead.dimensions(db) {
    if not found.is_stack_up() or found.set_aside.is_empty() { continue }
    var saved = copy found
    _ = bring_back(edit saved, accounts)
    for part_id, reopening in lead.with_parts(db, id, saved).reopenings() {
      due[part_id] = reopening
    }
  }

  due
}

fn bring_back_on(edit db: State, edit tx: Tx, lead: Teammate, id: Text, reopening: KnockOn?) {
  claim identical(tx.members, old tx.members)
  claim every other_id: Text { other_id == id or is_untouched(db, old db, other_id) }
  claim is_untouched(db, old db, id) or has_come_back(db, old db, id, tx.members)
  claim if db.active(id) is some(it) { rules.sets_aside_only_leavers(it, tx.members) }
  claim db.has_true_new_entries(old db)
  claim db.has_signed_new_entries(old db, old tx.user_id, old tx.now)
  claim db.has_no_new_comments(old db)

  var saved = lead.dimension(db, id)
  if saved.is_archived { return }
  knock_ons.apply(edit saved, reopening)
  if bring_back(edit saved, tx.members) is some(comeback) {
    db.save(edit tx, id, saved, :brought_back(comeback), knock_on: reopening)
  } else if reopening is not none {
    db.save(edit tx, id, saved, :knocked_on, knock_on: reopening)
  }
}

spec fn is_untouched(db: State, before: State, id: Text) -> Bool {
  identical(db.dimensions.row(id), before.dimensions.row(id))
    and db.history.count_in(:under(id)) == before.history.count_in(:under(id))
    and every entry_id: Text {
      identical(db.history.row((id, entry_id)), before.history.row((id, entry_id)))
    }
}

spec fn has_come_back(db: State, before: State, id: Text, accounts: Members) -> Bool {
  before.active(id) is some(was)
    and db.active(id) is some(now)
    and is_comeback(was, now, accounts)
    and db.history.count_in(:under(id)) == before.history.count_in(:under(id)) + 1
}

// Whether `now` is `was` with the limits of everyone who has returned, and reopened if they exclude
// an agreed value.
pub spec fn is_comeback(was: Dimension, now: Dimension, accounts: Members) -> Bool {
  has_limits = every id: Text {
    if was.set_aside.get(id) is some(it) and not rules.has_left(accounts, id, it.discipline) {
      now.limits.get(id) == it and not now.set_aside.has(id)
    } else {
      now.limits.get(id) == was.limits.get(id) and now.set_aside.get(id) == was.set_aside.get(id)
    }
  }

  has_agreement = if was.agreement is some(last) {
    is_excluded = any id, it in was.set_aside {
      not rules.has_left(accounts, id, it.discipline)
        and not rules.is_inside(last.range, it.position.range)
    }

    now.agreement == Agreement { ..last, is_reopened: last.is_reopened or is_excluded }
  } else {
    now.agreement is none
  }

  // This follows from those, and saves the rules' proofs a long search.
  stays_acceptable = if now.agreement is some(agreed) and not agreed.is_reopened {
    was.agreement == agreed and every id, it in now.limits {
      was.limits.get(id) == it or rules.is_inside(agreed.range, it.position.range)
    }
  }

  has_limits
    and has_agreement
    and stays_acceptable
    and (now.details, now.unit, now.wording) == (was.details, was.unit, was.wording)
}

// Puts back in force the limits of everyone who has returned. Returns none if nobody has.
pub fn bring_back(edit saved: Dimension, accounts: Members) -> Comeback? {
  claim is_comeback(old saved, saved, accounts) and saved.is_archived == old saved.is_archived
  claim rules.sets_aside_only_leavers(saved, accounts)
  claim (result is none) == rules.sets_aside_only_leavers(old saved, accounts)
  claim if result is some(comeback) {
    rules.tells_comeback(comeback, old saved, Dimension { ..saved, is_archived: false })
  } else {
    identical(saved, old saved)
  }

  due = saved.set_aside.filter((holder_id, limits) => not has_left(accounts, holder_id, limits))
  if due.is_empty() { return none }

  standing = saved.standing_range()
  saved.bring_back(due)
  reopened = if saved.standing_range() is none { standing } else { none }
  Comeback { limits: due, reopened, by_restoring: saved.is_archived }
}

fn has_left(accounts: Members, specialist_id: Str, limits: Limits) -> Bool {
  member = accounts.get(specialist_id) else return false
  member.disabled or roles.with_rank(member.role).discipline != limits.discipline
}
