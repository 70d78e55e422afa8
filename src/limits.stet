// What a specialist does to their own limits.
import calls { Edit, Seen }
import server/backend { Tx }
import ../share/event { Entry, Statement }
import ../share/positions { Limits, Position }
import ../share/roles
import ./access
import ./claim_words { has_one_more_entry, reopens_just_its_parts }
import ./dimension { Dimension, reworded_meanwhile }
import ./knock_ons
import ./proof_help
import ./rules
import ./state { State }

// States the caller's limits, or changes them. The position is none for someone who has none yet.
export mutation set(
  edit db: State,
  edit tx: Tx,
  id: Text,
  wording: Seen<Int>,
  change: Edit<Position?>,
) -> Position? {
  spec found = (old db).active(id)
  spec is_specialist = roles.with_rank(old tx.role).discipline is not none
  spec mine = found?.limits.get(old tx.user_id)?.position

  // `over` gives what was typed, unless the form began from other limits than are saved.
  claim succeeds
    == (is_specialist and found?.wording == wording.value and change.over(mine) returns some(_))
  claim if succeeds and change.over(mine) returns typed {
    result == typed and db.saved(id)?.limits.get(old tx.user_id)?.position == typed
  }

  // Whoever is told that their limits are saved has spoken for the discipline that they're in now.
  claim if succeeds {
    db.saved(id)?.limits.get(old tx.user_id)?.discipline == roles.with_rank(old tx.role).discipline
  }

  // They've also spoken for the dimension as it's worded now, which is how their screen had it.
  claim if succeeds {
    db.saved(id) is some(it)
      and it.wording == wording.value
      and it.limits.get(old tx.user_id)?.wording == it.wording
  }

  claim if not identical(db, old db) {
    found is some(was)
      and db.saved(id) is some(now)
      and differs_by_limits_of(old tx.user_id, was, now)
      and has_one_more_entry(db, old db, id)
      and reopens_just_its_parts(db, old db, id)
  }

  claim proof_help.keeps_rules(db, old db, old tx.user_id, old tx.now, id)

  specialist = access.writer(tx, :state_limits)
  discipline = specialist.role.discipline else panic("only a specialist may state limits")
  var saved = specialist.active_dimension(db, id)
  wording.check_unchanged(saved.wording, reworded_meanwhile)
  earlier = copy saved.position_of(specialist.id)
  position = change.over(earlier) else fail calls.invalid("Enter your limits, and the reason.")
  spoke_for = saved.limits.get(specialist.id)?.discipline
  moved_from = if spoke_for == discipline { none } else { spoke_for }
  confirms = saved.limits.get(specialist.id) is some(stated) and not saved.is_confirmed(stated)
  if earlier == position and moved_from is none and not confirms { return position }

  standing = saved.standing_range()
  saved.set_limits(specialist.id, Limits {
    discipline,
    position,
    stated_at: tx.now,
    wording: saved.wording,
  })

  reopened = if saved.standing_range() is none { standing } else { none }
  statement = Statement {
    discipline,
    position,
    earlier: earlier?.range,
    reopened,
    moved_from,
    confirms,
  }

  prove rules.describes(
    Entry { author_id: tx.user_id, at: tx.now, event: :stated(statement) },
    found,
    saved,
  )
  reopenings = knock_ons.reopenings(db, specialist, id, saved)
  knock_ons.save(edit db, edit tx, specialist, id, saved, :stated(statement), reopenings)
  position
}

// Whether `now` is `was` with new limits for this specialist, and reopened if they exclude an
// agreed value.
spec fn differs_by_limits_of(specialist_id: Str, was: Dimension, now: Dimension) -> Bool {
  stated = now.limits.get(specialist_id) else return false
  is_excluded =
    was.agreement is some(last) and not rules.is_inside(last.range, stated.position.range)
  start = if is_excluded { claim_words.reopened(was) } else { was }
  identical(now, Dimension { ..start, limits: now.limits, set_aside: now.set_aside })
    and not now.set_aside.has(specialist_id)
    and every id: Text {
      id == specialist_id
        or (now.limits.get(id) == was.limits.get(id)
          and now.set_aside.get(id) == was.set_aside.get(id))
    }
}

export mutation withdraw(edit db: State, edit tx: Tx, id: Text, seen: Seen<Position?>) {
  spec found = (old db).active(id)
  spec is_specialist = roles.with_rank(old tx.role).discipline is not none
  spec mine = found?.limits.get(old tx.user_id)?.position
  claim succeeds == (is_specialist and found is not none and (mine is none or seen.value == mine))
  claim if succeeds {
    db.saved(id) is some(it) and not it.limits.has(old tx.user_id)
  }

  claim db.dimensions.differs_only_at((old db).dimensions, id)

  specialist = access.writer(tx, :state_limits)
  var saved = specialist.active_dimension(db, id)
  position = saved.position_of(specialist.id) else return
  seen.check_unchanged(position)
  saved.remove_limits(specialist.id)
  db.save(edit tx, id, saved, :withdrew(position.range))
}
