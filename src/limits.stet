// What a specialist does to their own limits.
import calls { Edit, Seen }
import server/backend { Tx }
import ./access
import ./dimension { Limits }
import ./state { State }

pub type Position = dimension.Position

// States the caller's limits, or changes them. The position is none for someone who has none yet.
export mutation set(edit db: State, edit tx: Tx, id: Text, change: Edit<Position?>) -> Position? {
  specialist = access.writer(tx, :state_limits)
  discipline = specialist.role.discipline else panic("only a specialist may state limits")
  var saved = specialist.dimension(db, id)
  earlier = copy saved.position_of(specialist.id)
  position = change.over(earlier) else fail calls.invalid("Enter your limits, and the reason.")
  if earlier == position { return position }

  saved.set_limits(specialist.id, Limits { discipline, position, stated_at: tx.now })
  db.save(id, saved)
  position
}

export mutation withdraw(edit db: State, edit tx: Tx, id: Text, seen: Seen<Position?>) {
  specialist = access.writer(tx, :state_limits)
  var saved = specialist.dimension(db, id)
  if not saved.limits.has(specialist.id) { return }
  seen.check_unchanged(saved.position_of(specialist.id))
  saved.remove_limits(specialist.id)
  db.save(id, saved)
}
