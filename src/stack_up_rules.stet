// What the rules in `State.rules` ask of a stack-up and its parts together. As in rules.stet, none
// of this calls the code that makes the changes.
import server/private_rows { Reader }
import ../share/ranges { Range }
import ./dimension { Dimension, Part }
import ./rules { Author, Change }
import ./state { State }

// Every dimension, as it is before a change or after it.
pub data Design { db: read State, reader: Reader }

fn Design.find(self, id: Str) -> Dimension? { (try @db.dimensions.get(id)).read(@reader) }

fn Design.is_active(self, id: Str) -> Bool { @find(id)?.is_archived == false }

fn Design.agreed(self, id: Str) -> Range? {
  agreement = try (try @find(id)).agreement
  if agreement.is_reopened { none } else { agreement.range }
}

// ## Parts

pub fn Design.may_add_up(self, parts: [Part]) -> Bool {
  2 <= parts.size <= 6 and every i, part in parts {
    @is_active(part.id)
      and @find(part.id)?.parts.size == 0
      and every j in 0..i { parts[j].id != part.id }
  }
}

// This covers adding, archiving and restoring the dimension under `id`.
pub fn has_real_parts(before: Design, after: Design, id: Str) -> Bool {
  now = after.find(id) else return true
  was = before.find(id) else return now.parts.is_empty() or after.may_add_up(now.parts)
  if was.is_archived == now.is_archived { return true }
  if now.is_archived {
    after.db.stack_up_ids(id).all(stack_up_id => not after.is_active(stack_up_id))
  } else {
    now.parts.all(part => after.is_active(part.id))
  }
}

// ## Steps

pub fn steps_once_all_are_heard(before: Design, after: Design, id: Str) -> Bool {
  if after.agreed(id) is none or after.agreed(id) == before.agreed(id) { return true }
  after.db.stack_up_ids(id).all(stack_up_id => {
    whole = after.find(stack_up_id) else return true
    whole.is_archived or rules.has_heard_all(whole)
  })
}

// ## Sums
// These are in millionths.

pub fn lowest(part: Part, range: Range?) -> Int {
  given = range else return 0
  min(part.factor.units * given.low.units, part.factor.units * given.high.units)
}

pub fn highest(part: Part, range: Range?) -> Int {
  given = range else return 0
  max(part.factor.units * given.low.units, part.factor.units * given.high.units)
}

// Whether `whole` is a stack-up in use, whose parts are all agreed here, at values that can add up
// to more or less than someone's limits on it.
pub fn Design.breaks(self, whole: Dimension?) -> Bool {
  Dimension { parts, limits, is_archived, .. } = whole else return false
  if is_archived or parts.is_empty() or parts.any(part => @agreed(part.id) is none) { return false }
  low = parts.sum(part => lowest(part, @agreed(part.id)))
  high = parts.sum(part => highest(part, @agreed(part.id)))
  limits.any(
    (_, it) => low < it.position.range.low.units * 1_000
      or it.position.range.high.units * 1_000 < high
  )
}

// This is the harm that the other rules here are there to prevent. A stack-up starts out with no
// limits to break, so it never breaks any.
pub fn stays_sound(before: Design, after: Design, id: Str) -> Bool {
  is_no_worse(before, after, id)
    and after.db.stack_up_ids(id).all(it => is_no_worse(before, after, it))
}

fn is_no_worse(before: Design, after: Design, id: Str) -> Bool {
  not after.breaks(after.find(id)) or before.breaks(before.find(id))
}

// ## Reopening
// A stack-up's limits after a change are judged by what was agreed before it.

pub fn overrules(before: Design, after: Design, stack_up_id: Str, part_id: Str) -> Bool {
  whole = after.find(stack_up_id)
  before.breaks(whole) and whole?.parts.any(part => part.id == part_id) == true
}

pub fn reopens_every_part(before: Design, after: Design, id: Str) -> Bool {
  whole = after.find(id) else return true
  not before.breaks(whole) or whole.parts.all(part => after.agreed(part.id) is none)
}

pub fn only_lead_agrees(before: Design, after: Design, id: Str, author: Author) -> Bool {
  change = Change {
    before: before.find(id) else return true,
    after: after.find(id) else return true,
    author,
  }

  change.only_lead_agrees()
    or (change.only_reopens()
      and after.db.stack_up_ids(id).any(stack_up_id => overrules(before, after, stack_up_id, id)))
}

// ## Rewording
// `Change.starts_over_if_reworded` counts any change to `part_wordings` as a rewording.

pub fn keeps_up_with_rewordings(before: Design, after: Design, id: Str) -> Bool {
  (was, now) = (before.find(id), after.find(id))
  is_restored = after.is_active(id) and not before.is_active(id)
  if (is_restored or was?.part_wordings != now?.part_wordings) and not after.is_up_to_date(id) {
    return false
  }

  was is none
    or was?.wording == now?.wording
    or after.db.stack_up_ids(id).all(it => not after.is_active(it) or after.is_up_to_date(it))
}

fn Design.is_up_to_date(self, id: Str) -> Bool {
  whole = @find(id) else return true
  whole.part_wordings.size == whole.parts.size
    and every i, part in whole.parts { @find(part.id)?.wording == whole.part_wordings[i] }
}
