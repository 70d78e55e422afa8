// A stack-up together with its parts, and what follows from them.
import ../share/disciplines { Discipline }
import ../share/event { KnockOn }
import ../share/ranges { Amount, Range, Value, number }
import ../share/spans { Factor, Span, Sum, Term, least, most }
import ../share/status { Status }
import ./dimension { Dimension, Part }

pub data NamedPart {
  key id: Text,
  factor: Factor,
  name: Text,
  unit: Text,
  range: Range?,  // what it gives the span
  is_agreed: Bool,
  status: Status,
  wording: Int,
}

pub spec fn NamedPart.is_true_to(self, part: Part, saved: Dimension) -> Bool {
  (@id, @factor, @unit, @wording) == (part.id, part.factor, saved.unit, saved.wording)
    and @is_agreed == (saved.agreement?.is_reopened == false)
    and @range == (if @is_agreed { saved.agreement?.range } else { saved.overlap() })
    and (@status is :reopened) == (saved.agreement?.is_reopened == true)
    and (@status is :settled) == (@is_agreed and @range?.low == @range?.high)
}

pub fn named(part: Part, saved: Dimension) -> NamedPart {
  claim result.is_true_to(part, saved)

  agreed = saved.standing_range()
  NamedPart {
    id: part.id,
    factor: part.factor,
    name: saved.title(),
    unit: saved.unit,
    range: if agreed is none { saved.overlap() } else { agreed },
    is_agreed: agreed is not none,
    status: saved.status(),
    wording: saved.wording,
  }
}

pub data StackUp { id: Text, saved: Dimension, parts: List<NamedPart> }

pub spec fn lowest(parts: [NamedPart]) -> Int { parts.sum(it => least(it.factor, it.range)) }

pub spec fn highest(parts: [NamedPart]) -> Int { parts.sum(it => most(it.factor, it.range)) }

spec fn has_span(parts: [NamedPart]) -> Bool {
  every it in parts { it.range is not none }
}

pub spec fn is_span_of(parts: [NamedPart], span: Span?) -> Bool {
  sums = span else return not has_span(parts)
  has_span(parts) and sums.low.units == lowest(parts) and sums.high.units == highest(parts)
}

// Whether these parts have a span that's wholly outside someone's limits on `whole`.
spec fn is_out_of_reach(whole: Dimension, parts: [NamedPart]) -> Bool {
  has_span(parts) and any _, it in whole.limits {
    highest(parts) < it.position.range.low.units * 1_000
      or it.position.range.high.units * 1_000 < lowest(parts)
  }
}

// Whether they're all agreed, and any of their span is outside someone's limits on `whole`.
pub spec fn is_exceeded(whole: Dimension, parts: [NamedPart]) -> Bool {
  has_span(parts) and parts.all(it => it.is_agreed) and any _, it in whole.limits {
    lowest(parts) < it.position.range.low.units * 1_000
      or it.position.range.high.units * 1_000 < highest(parts)
  }
}

fn span_of(parts: [NamedPart]) -> Span? {
  claim is_span_of(parts, result)

  var terms = List<Term>()
  for part in parts {
    terms.push(Term { factor: part.factor, range: try part.range })
  }

  spans.sum_of(terms)
}

pub fn StackUp.span(self) -> Span? { span_of(@parts) }

pub fn StackUp.is_agreed(self) -> Bool { @parts.all(it => it.is_agreed) }

// Limits that the span goes beyond, and by how much.
pub data Miss { specialist_id: Text, discipline: Discipline, amount: Sum }

fn StackUp.worst_miss(self, amount_of: fn(Range) -> Sum) -> Miss? {
  misses = @saved.limits.map((specialist_id, it) => Miss {
    specialist_id,
    discipline: it.discipline,
    amount: amount_of(it.position.range),
  })

  worst = try misses.max_by(it => it.amount)
  if worst.amount > 0 { worst } else { none }
}

// The limits that the whole span is furthest outside, if it's outside any.
pub fn StackUp.gap(self) -> Miss? {
  claim (result is not none) == is_out_of_reach(@saved, @parts)

  span = try @span()
  @worst_miss(limits => span.gap_to(limits))
}

// The limits that any of the span is furthest outside, once every part is agreed.
pub fn StackUp.excess(self) -> Miss? {
  claim (result is not none) == is_exceeded(@saved, @parts)

  span = try @span()
  if @is_agreed() { @worst_miss(limits => span.excess_over(limits)) } else { none }
}

pub fn StackUp.status(self) -> Status {
  spec is_reopened = any it in @parts { it.status is :reopened }
  spec has_conflict = is_out_of_reach(@saved, @parts) or any _, lower in @saved.limits {
    any _, upper in @saved.limits { lower.position.range.high < upper.position.range.low }
  }

  spec is_waiting = not @saved.has_heard_all() or not has_span(@parts)
  spec is_clear = not is_reopened and not has_conflict and not is_waiting
  claim (result is :reopened) == is_reopened
  claim (result is :conflict) == (not is_reopened and has_conflict)
  claim (result is :waiting) == (not is_reopened and not has_conflict and is_waiting)
  claim (result is :settled) == (is_clear and every it in @parts { it.status is :settled })
  claim (result is :narrowing)
    == (is_clear and result is not :settled and any it in @parts { it.is_agreed })

  if @parts.any(it => it.status is :reopened) { return :reopened }
  if @saved.has_conflict() or @gap() is not none { return :conflict }
  if not @saved.unheard().is_empty() or @span() is none { return :waiting }
  if @parts.all(it => it.status is :settled) { return :settled }
  if @parts.any(it => it.is_agreed) { :narrowing } else { :ready }
}

// As in "1 × Bay depth - 0.5 × Tire diameter".
pub fn StackUp.formula(self) -> Text {
  var text = ""
  for i, part in @parts {
    if i > 0 {
      text.add(if part.factor < 0 { " - " } else { " + " })
    }

    factor: Amount = if i > 0 { part.factor.abs() } else { part.factor }
    text.add("{number(factor)} × {part.name}")
  }

  text
}

// ## Steps on a part

pub type Objection = unheard(Discipline) | wholly_outside(Miss) | partly_outside(Miss)

pub spec fn after_step(parts: [NamedPart], part_id: Str, range: Range) -> [NamedPart] {
  parts.map(it => if it.id == part_id { NamedPart { ..it, range, is_agreed: true } } else { it })
}

pub spec fn StackUp.allows_step(self, part_id: Str, range: Range) -> Bool {
  parts = after_step(@parts, part_id, range)
  @saved.is_archived
    or (@saved.has_heard_all()
      and not is_out_of_reach(@saved, parts)
      and not is_exceeded(@saved, parts))
}

// Returns why this stack-up refuses `range` as a part's next step, or none if it doesn't.
pub fn StackUp.objection_to(self, part_id: Str, range: Range) -> Objection? {
  claim (result is none) == @allows_step(part_id, range)

  parts =
    @parts.map(it => if it.id == part_id { NamedPart { ..it, range, is_agreed: true } } else { it })
  StackUp { ..self, parts }.objection()
}

pub fn StackUp.objection(self) -> Objection? {
  if @saved.is_archived { return none }
  if @saved.unheard().first() is some(discipline) { return :unheard(discipline) }
  if @gap() is some(miss) { return :wholly_outside(miss) }
  :partly_outside(try @excess())
}

// What a stack-up leaves one of its parts. That's undecided while it's archived or has no limits,
// and while another part has no range.
pub type Leeway = undecided | range(Range) | nothing

spec fn Leeway.holds(self, step: Range) -> Bool {
  match self {
    :undecided => true
    :range(left) => left.low <= step.low and step.high <= left.high
    :nothing => false
  }
}

pub fn StackUp.leeway_for(self, part_id: Str) -> Leeway {
  // It allows any step inside what it leaves, and leaves every value that it would let the part be
  // settled at. Until it has heard everyone that it asks, it refuses every step anyway.
  claim if @saved.has_heard_all() and @parts.count(it => it.id == part_id) == 1 {
    every step: Range {
      if result.holds(step) {
        @allows_step(part_id, step)
      } else {
        step.low < step.high or not @allows_step(part_id, step)
      }
    }
  }

  if @saved.is_archived or @saved.limits.is_empty() { return :undecided }
  others = span_of(@parts.filter(it => it.id != part_id)) else return :undecided
  part = @parts.first_where(it => it.id == part_id) else panic("it isn't a part")
  is_last = @has_agreed_all_but(part_id)
  left = values_left(@saved, others, part.factor, is_last)
  proof if @saved.has_heard_all() and @parts.count(it => it.id == part_id) == 1 {
    prove every step: Range {
      @allows_step(part_id, step)
        == fits(@saved, others, least(part.factor, step), most(part.factor, step), is_last)
    } by {
      is_judged_by_its_ends(self, part, others, step)
    }
  }

  if left is some(range) { :range(range) } else { :nothing }
}

pub fn StackUp.has_agreed_all_but(self, part_id: Str) -> Bool {
  @parts.all(it => it.is_agreed or it.id == part_id)
}

// Limits that conflict may all be within the span's reach, so this doesn't use their overlap.
fn values_left(whole: Dimension, others: Span, factor: Factor, is_last: Bool) -> Range? {
  claim whole.limits.is_empty() or every value: Value {
    added = factor.units * value.units
    (result is some(left) and left.has(value)) == fits(whole, others, added, added, is_last)
  }

  var each_leaves = List<Range>()
  for _, it in whole.limits {
    accepted = it.position.range
    left = if is_last { others.leaves(factor, accepted) } else { others.reaches(factor, accepted) }
    each_leaves.push(try left)
  }

  ranges.overlap(each_leaves)
}

// Whether everyone's limits allow a step that adds from `low` to `high` millionths to `others`.
spec fn fits(whole: Dimension, others: Span, low: Int, high: Int, is_last: Bool) -> Bool {
  (bottom, top) = (others.low.units + low, others.high.units + high)
  every _, it in whole.limits {
    (from, to) = (it.position.range.low.units * 1_000, it.position.range.high.units * 1_000)
    if is_last { from <= bottom and top <= to } else { from <= top and bottom <= to }
  }
}

proof fn is_judged_by_its_ends(whole: StackUp, part: NamedPart, others: Span, step: Range) {
  require whole.saved.has_heard_all() and not whole.saved.is_archived
  require whole.parts.has(part) and whole.parts.count(it => it.id == part.id) == 1
  require is_span_of(whole.parts.filter(it => it.id != part.id), others)
  claim whole.allows_step(part.id, step) == fits(
    whole.saved,
    others,
    least(part.factor, step),
    most(part.factor, step),
    whole.has_agreed_all_but(part.id),
  )

  spec after = after_step(whole.parts, part.id, step)
  step_adds_to_others(whole.parts, part, step)
  prove has_span(after)
  prove after.all(it => it.is_agreed) == whole.has_agreed_all_but(part.id)

  // The span is the other parts' plus the step's, at each end.
  prove lowest(after) == others.low.units + least(part.factor, step)
  prove highest(after) == others.high.units + most(part.factor, step)
  prove lowest(after) <= highest(after)
}

proof fn step_adds_to_others(parts: [NamedPart], part: NamedPart, step: Range) {
  require every it in parts { it.id != part.id or it.factor == part.factor }

  spec after = after_step(parts, part.id, step)
  spec others = parts.filter(it => it.id != part.id)
  spec times = parts.count(it => it.id == part.id)
  claim lowest(after) == lowest(others) + times * least(part.factor, step)
  claim highest(after) == highest(others) + times * most(part.factor, step)

  if parts.size > 0 { step_adds_to_others(parts[..parts.size - 1], part, step) }
}

// ## Restoring

// Any rewording of its parts while it was archived.
pub fn StackUp.missed_rewording(self) -> KnockOn? {
  current = @parts.map(it => it.wording)
  if current == @saved.part_wordings { none } else { :reworded(@saved.part_wordings, current) }
}
