// A stack-up together with its parts, and the span and the status that follow from them.
import ../share/disciplines { Discipline }
import ../share/event { KnockOn }
import ../share/ranges { Range }
import ../share/spans { Factor, Span, Sum, Term, least, most }
import ../share/status { Status }
import ./dimension { Dimension, Part }

pub data NamedPart {
  key id: Text,
  factor: Factor,
  name: Text,
  unit: Text,
  range: Range?,  // what it gives the span
  is_agreed: Bool,
  status: Status,
  wording: Int,
}

pub spec fn NamedPart.is_true_to(self, part: Part, saved: Dimension) -> Bool {
  (@id, @factor, @unit, @wording) == (part.id, part.factor, saved.unit, saved.wording)
    and @is_agreed == (saved.agreement?.is_reopened == false)
    and @range == (if @is_agreed { saved.agreement?.range } else { saved.overlap() })
    and (@status is :reopened) == (saved.agreement?.is_reopened == true)
    and (@status is :settled) == (@is_agreed and @range?.low == @range?.high)
}

pub fn named(part: Part, saved: Dimension) -> NamedPart {
  claim result.is_true_to(part, saved)

  agreed = saved.standing_range()
  NamedPart {
    id: part.id,
    factor: part.factor,
    name: saved.title(),
    unit: saved.unit,
    range: if agreed is none { saved.overlap() } else { agreed },
    is_agreed: agreed is not none,
    status: saved.status(),
    wording: saved.wording,
  }
}

pub data StackUp { id: Text, saved: Dimension, parts: List<NamedPart> }

pub fn StackUp.is_agreed(self) -> Bool { @parts.all(it => it.is_agreed) }

pub fn StackUp.has_agreed_all_but(self, part_id: Str) -> Bool {
  @parts.all(it => it.is_agreed or it.id == part_id)
}

// Any rewording of its parts while it was archived.
pub fn StackUp.missed_rewording(self) -> KnockOn? {
  current = @parts.map(it => it.wording)
  if current == @saved.part_wordings { none } else { :reworded(@saved.part_wordings, current) }
}

// ## The span

pub spec fn lowest(parts: [NamedPart]) -> Int { parts.sum(it => least(it.factor, it.range)) }

pub spec fn highest(parts: [NamedPart]) -> Int { parts.sum(it => most(it.factor, it.range)) }

pub spec fn has_span(parts: [NamedPart]) -> Bool {
  every it in parts { it.range is not none }
}

pub spec fn is_span_of(parts: [NamedPart], span: Span?) -> Bool {
  sums = span else return not has_span(parts)
  has_span(parts) and sums.low.units == lowest(parts) and sums.high.units == highest(parts)
}

// Whether these parts have a span that's wholly outside someone's limits on `whole`.
pub spec fn is_out_of_reach(whole: Dimension, parts: [NamedPart]) -> Bool {
  has_span(parts) and any _, it in whole.limits {
    highest(parts) < it.position.range.low.units * 1_000
      or it.position.range.high.units * 1_000 < lowest(parts)
  }
}

// Whether they're all agreed, and any of their span is outside someone's limits on `whole`.
pub spec fn is_exceeded(whole: Dimension, parts: [NamedPart]) -> Bool {
  has_span(parts) and parts.all(it => it.is_agreed) and any _, it in whole.limits {
    lowest(parts) < it.position.range.low.units * 1_000
      or it.position.range.high.units * 1_000 < highest(parts)
  }
}

pub fn span_of(parts: [NamedPart]) -> Span? {
  claim is_span_of(parts, result)

  var terms = List<Term>()
  for part in parts {
    terms.push(Term { factor: part.factor, range: try part.range })
  }

  spans.sum_of(terms)
}

pub fn StackUp.span(self) -> Span? { span_of(@parts) }

// ## The span against the limits

// Limits that the span goes beyond, and by how much.
pub data Miss { specialist_id: Text, discipline: Discipline, amount: Sum }

fn StackUp.worst_miss(self, amount_of: fn(Range) -> Sum) -> Miss? {
  misses = @saved.limits.map((specialist_id, it) => Miss {
    specialist_id,
    discipline: it.discipline,
    amount: amount_of(it.position.range),
  })

  worst = try misses.max_by(it => it.amount)
  if worst.amount > 0 { worst } else { none }
}

// The limits that the whole span is furthest outside, if it's outside any.
pub fn StackUp.gap(self) -> Miss? {
  claim (result is not none) == is_out_of_reach(@saved, @parts)

  span = try @span()
  @worst_miss(limits => span.gap_to(limits))
}

// The limits that any of the span is furthest outside, once every part is agreed.
pub fn StackUp.excess(self) -> Miss? {
  claim (result is not none) == is_exceeded(@saved, @parts)

  span = try @span()
  if @is_agreed() { @worst_miss(limits => span.excess_over(limits)) } else { none }
}

pub fn StackUp.status(self) -> Status {
  spec is_reopened = any it in @parts { it.status is :reopened }
  spec has_conflict = is_out_of_reach(@saved, @parts) or any _, lower in @saved.limits {
    any _, upper in @saved.limits { lower.position.range.high < upper.position.range.low }
  }

  spec is_waiting = not @saved.has_heard_all() or not has_span(@parts)
  spec is_clear = not is_reopened and not has_conflict and not is_waiting
  claim (result is :reopened) == is_reopened
  claim (result is :conflict) == (not is_reopened and has_conflict)
  claim (result is :waiting) == (not is_reopened and not has_conflict and is_waiting)
  claim (result is :settled) == (is_clear and every it in @parts { it.status is :settled })
  claim (result is :narrowing)
    == (is_clear and result is not :settled and any it in @parts { it.is_agreed })

  if @parts.any(it => it.status is :reopened) { return :reopened }
  if @saved.has_conflict() or @gap() is not none { return :conflict }
  if not @saved.unheard().is_empty() or @span() is none { return :waiting }
  if @parts.all(it => it.status is :settled) { return :settled }
  if @parts.any(it => it.is_agreed) { :narrowing } else { :ready }
}
