// The values that a stack-up leaves one of its parts.
import ../share/ranges { Range, Value }
import ../share/spans { Factor, Span, least, most }
import ./dimension { Dimension }
import ./objections { allows_step }
import ./proof_help
import ./stack_up { StackUp, span_of }

// It's undecided while the stack-up is archived or has no limits, and while another part has no
// range.
pub type Leeway = undecided | range(Range) | nothing

spec fn Leeway.holds(self, step: Range) -> Bool {
  match self {
    :undecided => true
    :range(left) => left.low <= step.low and step.high <= left.high
    :nothing => false
  }
}

pub fn left_by(whole: StackUp, part_id: Str) -> Leeway {
  // It allows any step inside what it leaves, and leaves every value that it would let the part be
  // settled at. Until it has heard everyone that it asks, it refuses every step anyway.
  claim if whole.saved.has_heard_all() and whole.parts.count(it => it.id == part_id) == 1 {
    every step: Range {
      if result.holds(step) {
        allows_step(whole, part_id, step)
      } else {
        step.low < step.high or not allows_step(whole, part_id, step)
      }
    }
  }

  if whole.saved.is_archived or whole.saved.limits.is_empty() { return :undecided }
  others = span_of(whole.parts.filter(it => it.id != part_id)) else return :undecided
  part = whole.parts.first_where(it => it.id == part_id) else panic("it isn't a part")
  is_last = whole.has_agreed_all_but(part_id)
  left = values_left(whole.saved, others, part.factor, is_last)
  proof if whole.saved.has_heard_all() and whole.parts.count(it => it.id == part_id) == 1 {
    prove every step: Range {
      allows_step(whole, part_id, step)
        == fits(whole.saved, others, least(part.factor, step), most(part.factor, step), is_last)
    } by {
      proof_help.is_judged_by_its_ends(whole, part, others, step)
    }
  }

  if left is some(range) { :range(range) } else { :nothing }
}

// Limits that conflict may all be within the span's reach, so this doesn't use their overlap.
fn values_left(whole: Dimension, others: Span, factor: Factor, is_last: Bool) -> Range? {
  claim whole.limits.is_empty() or every value: Value {
    added = factor.units * value.units
    (result is some(left) and left.has(value)) == fits(whole, others, added, added, is_last)
  }

  var each_leaves = List<Range>()
  for _, it in whole.limits {
    accepted = it.position.range
    left = if is_last { others.leaves(factor, accepted) } else { others.reaches(factor, accepted) }
    each_leaves.push(try left)
  }

  ranges.overlap(each_leaves)
}

// Whether everyone's limits allow a step that adds from `low` to `high` millionths to `others`.
pub spec fn fits(whole: Dimension, others: Span, low: Int, high: Int, is_last: Bool) -> Bool {
  (bottom, top) = (others.low.units + low, others.high.units + high)
  every _, it in whole.limits {
    (from, to) = (it.position.range.low.units * 1_000, it.position.range.high.units * 1_000)
    if is_last { from <= bottom and top <= to } else { from <= top and bottom <= to }
  }
}
