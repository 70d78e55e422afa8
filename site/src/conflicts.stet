// The conflicts on a dimension, their gaps, and how to say them.
import ../../share/ranges { Range, quantity }
import ../../share/spans { Sum, as_sum }
import ../../src/summary { NamedLimits, Summary }
import ./findings { who }

// Limits conflict with someone else's, or with a stack-up's span that's wholly outside them.
pub type Conflict = between(Clash) | with_span(limits: NamedLimits, gap: Sum)

// Those between specialists come first, and then those with the span, each with the widest first.
pub fn conflicts_of(dimension: Summary) -> List<Conflict> {
  clashes_of(dimension.limits).map(it => Conflict.between(it)) + with_span(dimension)
}

fn with_span(dimension: Summary) -> List<Conflict> {
  span = dimension.span else return []
  all = dimension.limits.map(it => Conflict.with_span(it, span.gap_to(it.range)))
  all.filter(it => it.gap() > 0).sorted_by(it => -it.gap().units)
}

pub fn Conflict.gap(self) -> Sum {
  match self {
    :between(clash) => as_sum(clash.gap.width())
    :with_span(_, gap) => gap
  }
}

// The widest gap of either kind.
pub fn gap_to_close(dimension: Summary) -> Sum? {
  conflicts_of(dimension).map(it => it.gap()).max()
}

// Two specialists who have no value in common.
pub data Clash { below: NamedLimits, above: NamedLimits, gap: Range }

// Gives the widest gap first. Closing that one is what any agreement takes.
pub fn clashes_of(limits: [NamedLimits]) -> List<Clash> {
  // Whoever is named is really in conflict, by the gap that's given.
  claim every clash in result {
    limits.has(clash.below)
      and limits.has(clash.above)
      and clash.gap.low == clash.below.range.high
      and clash.gap.high == clash.above.range.low
      and clash.gap.low < clash.gap.high
  }

  claim every lower in limits {
    every upper in limits {
      if lower.range.high < upper.range.low {
        any clash in result { clash.below == lower and clash.above == upper }
      }
    }
  }

  claim every clash in result { clash.gap.width() <= result[0].gap.width() }

  ranges.conflicts(limits.map(it => it.range)).map(conflict => Clash {
    below: limits[conflict.below],
    above: limits[conflict.above],
    gap: conflict.gap,
  })
}

// ## In words

// For a row of the board.
pub fn Conflict.headline(self) -> Text {
  match self {
    :between(clash) => "{who(clash.below)} conflicts with {who(clash.above)}"
    :with_span(limits, _) => "The span is outside the limits of {who(limits)}"
  }
}

// For the dimension's own screen.
pub fn Conflict.in_words(self, unit: Str) -> Text {
  match self {
    :between(Clash { below, above, gap }) => {
      most: Text = "{who(below)} accepts at most {quantity(gap.low, unit)}"
      "{most}, but {who(above)} needs at least {quantity(gap.high, unit)}."
    }
    :with_span(limits, _) => "{who(limits)} accepts only {limits.range.in_words(unit)}."
  }
}

pub fn Conflict.gap_in_words(self, unit: Str) -> Text {
  name = if self is :between(_) { "The gap" } else { "The gap to the span" }
  "{name} is {quantity(@gap(), unit)}."
}

// For the viewer's turn. Returns none unless their own limits are in this conflict.
pub fn Conflict.my_task(self, unit: Str) -> Text? {
  other: Text = match self {
    :between(clash) if clash.below.is_mine => clash.above.specialist
    :between(clash) if clash.above.is_mine => clash.below.specialist
    :with_span(limits, _) if limits.is_mine => "the span"
    else => return none
  }

  "Close a gap of {quantity(@gap(), unit)} with {other}"
}
