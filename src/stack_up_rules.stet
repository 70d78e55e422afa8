// What the rules in `State.rules` ask of a stack-up and its parts together. As in rules.stet, none
// of this calls the code that makes the changes.
import server/private_rows
import ../share/ranges { Range }
import ./claim_words
import ./dimension { Dimension, Part }
import ./rules { Author, Change }
import ./state { State, team_id }

fn find(db: State, id: Str) -> Dimension? {
  claim identical(result, db.saved(id))

  (try db.dimensions.get(id)).read(private_rows.read_as(team_id))
}

fn is_active(db: State, id: Str) -> Bool { find(db, id)?.is_archived == false }

fn agreed(db: State, id: Str) -> Range? {
  claim result == db.agreed(id)

  agreement = try (try find(db, id)).agreement
  if agreement.is_reopened { none } else { agreement.range }
}

// ## Parts

fn may_add_up(db: State, parts: [Part]) -> Bool {
  claim result == claim_words.may_add_up(db, parts)

  2 <= parts.size <= 6 and every i, part in parts {
    is_active(db, part.id)
      and find(db, part.id)?.parts.size == 0
      and every j in 0..i { parts[j].id != part.id }
  }
}

// This covers adding, archiving and restoring the dimension under `id`.
pub fn has_real_parts(before: State, after: State, id: Str) -> Bool {
  now = find(after, id) else return true
  was = find(before, id) else return now.parts.is_empty() or may_add_up(after, now.parts)
  if was.is_archived == now.is_archived { return true }
  if now.is_archived {
    after.stack_up_ids(id).all(stack_up_id => not is_active(after, stack_up_id))
  } else {
    now.parts.all(part => is_active(after, part.id))
  }
}

// ## Steps

pub fn steps_once_all_are_heard(before: State, after: State, id: Str) -> Bool {
  if agreed(after, id) is none or agreed(after, id) == agreed(before, id) { return true }
  after.stack_up_ids(id).all(stack_up_id => {
    whole = find(after, stack_up_id) else return true
    whole.is_archived or rules.has_heard_all(whole)
  })
}

// ## Sums

// The lowest and the highest that these parts can add up to, in millionths, if they're all agreed.
fn agreed_sums(db: State, parts: [Part]) -> (Int, Int)? {
  claim (result is not none) == claim_words.are_agreed(db, parts)
  claim if result is some((lowest, highest)) {
    lowest == claim_words.lowest(db, parts) and highest == claim_words.highest(db, parts)
  }

  if parts.is_empty() { return none }
  var low = 0, high = 0
  for part in parts {
    range = try agreed(db, part.id)
    ends = (part.factor.units * range.low.units, part.factor.units * range.high.units)
    low += min(ends.0, ends.1)
    high += max(ends.0, ends.1)
  }

  (low, high)
}

fn exceed(db: State, parts: [Part], accepted: Range) -> Bool {
  claim result == claim_words.exceed(db, parts, accepted)

  (low, high) = agreed_sums(db, parts) else return false
  low < accepted.low.units * 1_000 or accepted.high.units * 1_000 < high
}

fn breaks(db: State, whole: Dimension?) -> Bool {
  claim result == claim_words.breaks(db, whole)

  whole is some(it)
    and not it.is_archived
    and it.limits.any((_, limits) => exceed(db, it.parts, limits.position.range))
}

// This is the harm that the other rules here are there to prevent. A stack-up starts out with no
// limits to break, so it never breaks any.
pub fn stays_sound(before: State, after: State, id: Str) -> Bool {
  claim if claim_words.breaks_no_more(before, after) { result }

  is_no_worse(before, after, id)
    and after.stack_up_ids(id).all(it => is_no_worse(before, after, it))
}

fn is_no_worse(before: State, after: State, id: Str) -> Bool {
  not breaks(after, find(after, id)) or breaks(before, find(before, id))
}

// ## Reopening
// A stack-up's limits after a change are judged by what was agreed before it.

pub fn overrules(before: State, after: State, stack_up_id: Text, part_id: Text) -> Bool {
  claim result == claim_words.overrules(before, after, stack_up_id, part_id)

  whole = find(after, stack_up_id) else return false
  breaks(before, whole) and whole.parts.any(part => part.id == part_id)
}

pub fn reopens_every_part(before: State, after: State, id: Str) -> Bool {
  claim if claim_words.reopens_parts(before, after, id) { result }

  whole = find(after, id) else return true
  was = find(before, id)
  whole.is_archived
    or whole.parts.all(part => agreed(after, part.id) is none)
    or whole.limits.all((specialist_id, limits) => {
      was_in_force =
        was is some(it) and not it.is_archived and it.limits.get(specialist_id) == limits
      was_in_force or not exceed(before, whole.parts, limits.position.range)
    })
}

pub fn only_lead_agrees(before: State, after: State, id: Str, author: Author) -> Bool {
  change = Change {
    before: find(before, id) else return true,
    after: find(after, id) else return true,
    author,
  }

  change.only_lead_agrees() or (change.only_reopens() and is_overruled(before, after, id))
}

fn is_overruled(before: State, after: State, id: Text) -> Bool {
  claim result == any cause: Text { claim_words.overrules(before, after, cause, id) }

  after.stack_up_ids(id).any(cause => overrules(before, after, cause, id))
}

// ## Rewording
// `Change.starts_over_if_reworded` counts any change to `part_wordings` as a rewording.

pub fn keeps_up_with_rewordings(before: State, after: State, id: Str) -> Bool {
  claim result == claim_words.keeps_up(before, after, id)

  (was, now) = (find(before, id), find(after, id))
  is_restored = is_active(after, id) and not is_active(before, id)
  takes_one_in = was?.part_wordings != now?.part_wordings
  if (is_restored or takes_one_in) and not is_up_to_date(after, id) { return false }
  takes_one_in
    or was?.wording == now?.wording
    or after.stack_up_ids(id).all(it => not is_active(after, it) or is_up_to_date(after, it))
}

fn is_up_to_date(db: State, id: Str) -> Bool {
  claim result == claim_words.is_up_to_date(db, id)

  whole = find(db, id) else return true
  whole.part_wordings.size == whole.parts.size
    and every i, part in whole.parts { find(db, part.id)?.wording == whole.part_wordings[i] }
}
