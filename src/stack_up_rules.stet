// What the rules in `State.rules` ask of a stack-up and its parts together. As in rules.stet, none
// of this calls the code that makes the changes.
import server/private_rows { Reader }
import ../share/ranges { Range }
import ./dimension { Dimension, Part }
import ./rules
import ./state { State }

// Every dimension, as it is before a change or after it.
pub data Design { db: read State, reader: Reader }

fn Design.find(self, id: Str) -> Dimension? { (try @db.dimensions.get(id)).read(@reader) }

fn Design.is_active(self, id: Str) -> Bool { @find(id)?.is_archived == false }

fn Design.agreed(self, id: Str) -> Range? {
  agreement = try (try @find(id)).agreement
  if agreement.is_reopened { none } else { agreement.range }
}

// ## Parts

pub fn Design.may_add_up(self, parts: [Part]) -> Bool {
  2 <= parts.size <= 6 and every i, part in parts {
    @is_active(part.id)
      and @find(part.id)?.parts.size == 0
      and every j in 0..i { parts[j].id != part.id }
  }
}

// This covers adding, archiving and restoring the dimension under `id`.
pub fn has_real_parts(before: Design, after: Design, id: Str) -> Bool {
  now = after.find(id) else return true
  was = before.find(id) else return now.parts.is_empty() or after.may_add_up(now.parts)
  if was.is_archived == now.is_archived { return true }
  if now.is_archived {
    after.db.stack_up_ids(id).all(stack_up_id => not after.is_active(stack_up_id))
  } else {
    now.parts.all(part => after.is_active(part.id))
  }
}

// ## Steps

pub fn steps_once_all_are_heard(before: Design, after: Design, id: Str) -> Bool {
  if after.agreed(id) is none or after.agreed(id) == before.agreed(id) { return true }
  after.db.stack_up_ids(id).all(stack_up_id => {
    whole = after.find(stack_up_id) else return true
    whole.is_archived or rules.has_heard_all(whole)
  })
}
