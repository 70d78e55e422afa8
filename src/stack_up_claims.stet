// The words in which claims speak of stack-ups as they're saved, and what follows from them.
import ../share/ranges { Range, Value }
import ../share/spans { least, most }
import ./dimension { Dimension, Part }
import ./objections { after_step, allows_step }
import ./stack_up { NamedPart, StackUp }
import ./state { State }

pub spec fn has_part(whole: Dimension?, part_id: Str) -> Bool {
  whole is some(it) and any part in it.parts { part.id == part_id }
}

pub spec fn may_add_up(db: State, parts: [Part]) -> Bool {
  2 <= parts.size <= 6
    and parts.all_distinct(part => part.id)
    and every part in parts { db.active(part.id)?.parts.size == 0 }
}

pub spec fn are_agreed(db: State, parts: [Part]) -> Bool {
  not parts.is_empty() and every part in parts { db.agreed(part.id) is not none }
}

// In millionths.
pub spec fn lowest(db: State, parts: [Part]) -> Int {
  opaque
  parts.sum(part => least(part.factor, db.agreed(part.id)))
}

pub spec fn highest(db: State, parts: [Part]) -> Int {
  opaque
  parts.sum(part => most(part.factor, db.agreed(part.id)))
}

// Whether these parts are all agreed, and any of their span is outside `accepted`.
pub spec fn exceed(db: State, parts: [Part], accepted: Range) -> Bool {
  are_agreed(db, parts)
    and (lowest(db, parts) < accepted.low.units * 1_000
      or accepted.high.units * 1_000 < highest(db, parts))
}

// Whether what's agreed in `db` exceeds someone's limits on a stack-up that isn't archived.
pub spec fn breaks(db: State, whole: Dimension?) -> Bool {
  whole is some(it)
    and not it.is_archived
    and any _, limits in it.limits { exceed(db, it.parts, limits.position.range) }
}

// This is what a specialist is promised, and the claims elsewhere speak only of a span's two ends.
pub proof fn every_combination_fits(
  db: State,
  parts: [Part],
  accepted: Range,
  value_of: fn(Part) -> Value,
) {
  require are_agreed(db, parts) and not exceed(db, parts, accepted)
  require every part in parts {
    db.agreed(part.id) is some(range) and range.has(value_of(part))
  }

  claim accepted.low.units * 1_000
    <= parts.sum(part => part.factor.units * value_of(part).units)
    <= accepted.high.units * 1_000

  prove every part in parts {
    least(part.factor, db.agreed(part.id))
      <= part.factor.units * value_of(part).units
      <= most(part.factor, db.agreed(part.id))
  } by {
    if db.agreed(part.id) is some(range) {
      spans.no_value_adds_more_or_less(part.factor, range, value_of(part))
    }
  }
}

// ## A stack-up that has been read

// Whether `whole` has its parts as they're saved.
pub spec fn is_read_from(db: State, saved: Dimension, parts: [NamedPart]) -> Bool {
  parts.size == saved.parts.size and every i, part in saved.parts {
    db.saved(part.id) is some(it) and parts[i].is_true_to(part, it)
  }
}

pub spec fn has_plain_parts(db: State, whole: Dimension) -> Bool {
  every part in whole.parts {
    db.saved(part.id) is some(it)
      and it.parts.is_empty()
      and (whole.is_archived or not it.is_archived)
  }
}

pub spec fn is_saved(db: State, whole: StackUp) -> Bool {
  identical(db.saved(whole.id), some(whole.saved))
    and is_read_from(db, whole.saved, whole.parts)
    and has_plain_parts(db, whole.saved)
}

pub proof fn is_judged_as_saved(db: State, whole: Dimension, parts: [NamedPart]) {
  require parts.size == whole.parts.size
  require every i, part in whole.parts {
    parts[i].factor == part.factor
      and parts[i].is_agreed == (db.agreed(part.id) is not none)
      and (not parts[i].is_agreed or parts[i].range == db.agreed(part.id))
  }

  claim breaks(db, whole)
    == (whole.is_stack_up() and not whole.is_archived and stack_up.is_exceeded(whole, parts))

  if are_agreed(db, whole.parts) { adds_up_alike(db, whole.parts, parts) }
}

proof fn adds_up_alike(db: State, saved: [Part], parts: [NamedPart]) {
  require parts.size == saved.size
  require every i, part in saved {
    parts[i].factor == part.factor and parts[i].range == db.agreed(part.id)
  }

  claim stack_up.lowest(parts) == lowest(db, saved)
    and stack_up.highest(parts) == highest(db, saved)

  if parts.size > 0 {
    adds_up_alike(db, saved[..saved.size - 1], parts[..parts.size - 1])
  }
}

// ## Changes

pub spec fn breaks_no_more(before: State, after: State) -> Bool {
  every id: Text {
    not breaks(after, after.saved(id)) or breaks(before, before.saved(id))
  }
}

pub spec fn agrees_nothing_new(before: State, after: State) -> Bool {
  every id: Text {
    after.agreed(id) is none or after.agreed(id) == before.agreed(id)
  }
}

// Whether no part stays agreed if limits that have just come into force on it exclude their sum.
pub spec fn reopens_parts(before: State, after: State, id: Text) -> Bool {
  whole = after.active(id) else return true
  every specialist_id, limits in whole.limits {
    (before.active(id) is some(was)
        and identical(was.parts, whole.parts)
        and was.limits.get(specialist_id) == limits)
      or not exceed(before, whole.parts, limits.position.range)
      or every part in whole.parts { after.agreed(part.id) is none }
  }
}

pub spec fn overrules(before: State, after: State, stack_up_id: Text, part_id: Text) -> Bool {
  breaks(before, after.saved(stack_up_id)) and has_part(after.saved(stack_up_id), part_id)
}

pub spec fn has_true_causes(before: State, after: State) -> Bool {
  every key: (Text, Text) {
    identical(after.history.row(key), before.history.row(key))
      or if after.entry(key.0, key.1)?.knock_on is some(:reopened(cause, _)) {
        overrules(before, after, cause, key.0)
      }
  }
}

// Whether it has taken in every rewording of its parts.
pub spec fn is_up_to_date(db: State, id: Str) -> Bool {
  whole = db.saved(id) else return true
  whole.part_wordings.size == whole.parts.size
    and every i, part in whole.parts { db.saved(part.id)?.wording == whole.part_wordings[i] }
}

pub spec fn keeps_up(before: State, after: State, id: Text) -> Bool {
  (was, now) = (before.saved(id), after.saved(id))
  is_restored = after.active(id) is not none and before.active(id) is none
  has_taken_in = if is_restored or was?.part_wordings != now?.part_wordings {
    is_up_to_date(after, id)
  }

  has_passed_on = if was?.part_wordings == now?.part_wordings and was?.wording != now?.wording {
    every other_id: Text {
      if has_part(after.active(other_id), id) { is_up_to_date(after, other_id) }
    }
  }

  has_taken_in and has_passed_on
}

pub proof fn keeps_span(before: State, after: State, parts: [Part]) {
  about lowest(before, parts), lowest(after, parts)
  claim if every part in parts { after.agreed(part.id) == before.agreed(part.id) } {
    lowest(after, parts) == lowest(before, parts)
      and highest(after, parts) == highest(before, parts)
  }
}

// This is true of every change but a step.
pub spec fn reopens_enough(before: State, after: State) -> Bool {
  agrees_nothing_new(before, after) and every id: Text { reopens_parts(before, after, id) }
}

pub proof fn reopening_is_enough(before: State, after: State) {
  claim if reopens_enough(before, after) { breaks_no_more(before, after) }
}

// ## Steps on a part

pub spec fn all_allow(db: State, part_id: Str, range: Range) -> Bool {
  every id: Text {
    if has_part(db.saved(id), part_id) {
      any whole: StackUp {
        whole.id == id and is_saved(db, whole) and allows_step(whole, part_id, range)
      }
    }
  }
}

pub spec fn one_refuses(db: State, part_id: Str, range: Range) -> Bool {
  any whole: StackUp {
    is_saved(db, whole)
      and has_part(whole.saved, part_id)
      and not allows_step(whole, part_id, range)
  }
}

pub proof fn step_is_safe(before: State, after: State, part_id: Text, range: Range) {
  require all_allow(before, part_id, range)
  require after.agreed(part_id) == range and after.saved(part_id)?.parts.size == 0
  require every id: Text {
    id == part_id or identical(after.saved(id), before.saved(id))
  }

  claim breaks_no_more(before, after)

  prove every whole: StackUp {
    if is_saved(before, whole) and allows_step(whole, part_id, range) {
      not breaks(after, whole.saved)
    }
  } by {
    is_judged_as_saved(after, whole.saved, after_step(whole.parts, part_id, range))
  }
}
