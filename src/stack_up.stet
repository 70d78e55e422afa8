// A stack-up together with its parts, and what follows from them.
import ../share/ranges { Range }
import ../share/spans { Factor, Span, Term }
import ../share/status { Status }
import ./dimension { Dimension, Part }

pub data NamedPart {
  key id: Text,
  factor: Factor,
  name: Text,
  unit: Text,
  range: Range?,  // what it gives the span
  is_agreed: Bool,
  status: Status,
}

pub fn named(part: Part, saved: Dimension) -> NamedPart {
  agreed = saved.standing_range()
  NamedPart {
    id: part.id,
    factor: part.factor,
    name: saved.details.name,
    unit: saved.unit,
    range: if agreed is none { saved.overlap() } else { agreed },
    is_agreed: agreed is not none,
    status: saved.status(),
  }
}

pub data StackUp { id: Text, saved: Dimension, parts: List<NamedPart> }

fn span_of(parts: [NamedPart]) -> Span? {
  var terms = List<Term>()
  for part in parts {
    terms.push(Term { factor: part.factor, range: try part.range })
  }

  spans.sum_of(terms)
}

pub fn StackUp.span(self) -> Span? { span_of(@parts) }

pub fn StackUp.status(self) -> Status {
  span = @span()
  is_missed =
    span is some(sums) and @saved.limits.any((_, it) => sums.gap_to(it.position.range) > 0)
  if @parts.any(it => it.status is :reopened) { return :reopened }
  if @saved.has_conflict() or is_missed { return :conflict }
  if not @saved.unheard().is_empty() or span is none { return :waiting }
  if @parts.all(it => it.status is :settled) { return :settled }
  if @parts.any(it => it.is_agreed) { :narrowing } else { :ready }
}
