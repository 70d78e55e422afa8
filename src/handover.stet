// What becomes of the limits of a specialist who has left their discipline. They stay in force, but
// nobody could ever change them, so a successor may replace them with their own. That only sets
// them aside, and comeback.stet brings them back when their holder returns.
import calls { Seen }
import server/backend { Tx, User }
import server/members { Members }
import ../share/positions { Limits }
import ../share/ranges { Range }
import ../share/roles
import ./access
import ./account
import ./state { database, State }

pub data LeftBehind { specialist_id: Text, may_replace: Bool }

// The limits on this dimension whose specialist has left.
export query left_behind(user: User, id: Text) -> List<LeftBehind> {
  viewer = access.viewer(user)
  saved = viewer.dimension(database.state(), id)
  var found = List<LeftBehind>()
  for specialist_id, limits in saved.limits {
    if has_left(database.members(), specialist_id, limits) {
      found.push(LeftBehind {
        specialist_id,
        may_replace: viewer.refusal_to_replace(saved, limits) is none,
      })
    }
  }

  found
}

export mutation replace(edit db: State, edit tx: Tx, id: Text, leaver_id: Text, seen: Seen<Range>) {
  // The rules say who may not, so this says that a true successor may.
  claim if (old db).active(id) is some(found) and found.limits.get(leaver_id) is some(left) {
    is_gone = (old tx).members.get(leaver_id) is some(leaver)
      and (leaver.disabled or roles.with_rank(leaver.role).discipline != left.discipline)
    is_successor = roles.with_rank(old tx.role).discipline == left.discipline
      and found.limits.get(old tx.user_id)?.discipline == left.discipline
    if is_gone and is_successor and seen.value == left.position.range { succeeds }
  }

  claim if succeeds { db.saved(id) is some(it) and not it.limits.has(leaver_id) }

  successor = access.writer(tx, :state_limits)
  var saved = successor.active_dimension(db, id)
  limits = copy (saved.limits.get(leaver_id) else return)
  name = account.name_of(db, leaver_id)
  if not has_left(tx.members, leaver_id, limits) {
    fail calls.forbidden("They haven't left, so only they can change their limits.")
  }

  if successor.refusal_to_replace(saved, limits) is some(reason) { fail calls.forbidden(reason) }
  seen.check_unchanged(limits.position.range)
  saved.set_limits_aside(leaver_id)
  db.save(edit tx, id, saved, :replaced(name, limits.position.range), leaver_id: leaver_id)
}

pub fn has_left(accounts: Members, specialist_id: Str, limits: Limits) -> Bool {
  member = accounts.get(specialist_id) else return false
  member.disabled or roles.with_rank(member.role).discipline != limits.discipline
}
