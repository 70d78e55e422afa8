// What becomes of the limits of a specialist who has left their discipline. They stay in force, but
// nobody could ever change them, so a successor may replace them with their own. That only sets
// them aside, and they come back when their holder does.
import calls { Seen }
import server/backend { Tx, User }
import server/members { Members }
import ../share/ranges { Range }
import ../share/roles
import ./access { Teammate }
import ./account
import ./dimension { Dimension, Limits }
import ./event { Comeback }
import ./state { database, State }

pub data LeftBehind { specialist_id: Text, may_replace: Bool }

// The limits on this dimension whose specialist has left.
export query left_behind(user: User, id: Text) -> List<LeftBehind> {
  viewer = access.viewer(user)
  saved = viewer.dimension(database.state(), id)
  var found = List<LeftBehind>()
  for specialist_id, limits in saved.limits {
    if has_left(database.members(), specialist_id, limits) {
      found.push(LeftBehind {
        specialist_id,
        may_replace: viewer.refusal_to_replace(saved, limits) is none,
      })
    }
  }

  found
}

export mutation replace(edit db: State, edit tx: Tx, id: Text, leaver_id: Text, seen: Seen<Range>) {
  // The rules say who may not, so this says that a true successor may.
  claim if (old db).active(id) is some(found) and found.limits.get(leaver_id) is some(left) {
    is_gone = (old tx).members.get(leaver_id) is some(leaver)
      and (leaver.disabled or roles.with_rank(leaver.role).discipline != left.discipline)
    is_successor = roles.with_rank(old tx.role).discipline == left.discipline
      and found.limits.get(old tx.user_id)?.discipline == left.discipline
    if is_gone and is_successor and seen.value == left.position.range { succeeds }
  }

  claim if succeeds { db.saved(id) is some(it) and not it.limits.has(leaver_id) }

  successor = access.writer(tx, :state_limits)
  var saved = successor.active_dimension(db, id)
  limits = copy (saved.limits.get(leaver_id) else return)
  name = account.name_of(db, leaver_id)
  if not has_left(tx.members, leaver_id, limits) {
    fail calls.forbidden("They haven't left, so only they can change their limits.")
  }

  if successor.refusal_to_replace(saved, limits) is some(reason) { fail calls.forbidden(reason) }
  seen.check_unchanged(limits.position.range)
  saved.set_limits_aside(leaver_id)
  db.save(edit tx, id, saved, :replaced(name, limits.position.range), leaver_id: leaver_id)
}

// Call this in any change that may put someone back in their discipline, after editing their
// account.
pub fn bring_back_everywhere(edit db: State, edit tx: Tx) {
  claim if succeeds { db.overlooks_nobody(tx.members) }

  lead = access.writer(tx, :manage)
  for id in db.dimensions.all().keys() {
    var saved = lead.dimension(db, id)
    if not saved.is_archived and bring_back(edit saved, tx.members) is some(comeback) {
      db.save(edit tx, id, saved, :brought_back(comeback))
    }
  }
}

// Puts back in force the limits of everyone who has returned. Returns none if nobody has.
pub fn bring_back(edit saved: Dimension, accounts: Members) -> Comeback? {
  due = saved.set_aside.filter((holder_id, limits) => not has_left(accounts, holder_id, limits))
  if due.is_empty() { return none }

  standing = saved.standing_range()
  for holder_id, limits in due { saved.set_limits(holder_id, limits) }
  reopened = if saved.standing_range() is none { standing } else { none }
  Comeback { limits: due, reopened, by_restoring: saved.is_archived }
}

fn has_left(accounts: Members, specialist_id: Str, limits: Limits) -> Bool {
  member = accounts.get(specialist_id) else return false
  member.disabled or roles.with_rank(member.role).discipline != limits.discipline
}
