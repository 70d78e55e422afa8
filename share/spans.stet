// The arithmetic of a stack-up: what its parts can add up to, and how that meets someone's limits.
import ./ranges { Amount, Range, Value }

pub const fewest_parts = 2
pub const most_parts = 6

pub type Factor = Amount
  where -100 <= it <= 100 and it != 0, "Enter a factor from -100 to 100 that isn't zero."

// A value times a factor has six decimals, so a sum is never rounded.
pub type Sum = Decimal(6)

// Both ends are part of it.
pub data Span { low: Sum, high: Sum }

pub data Term { factor: Factor, range: Range }

// In millionths, as a Sum's `units` are.
fn Term.at(self, value: Value) -> Int { @factor.units * value.units }

fn Term.lowest(self) -> Int {
  @at(if @factor > 0 { @range.low } else { @range.high })
}

fn Term.highest(self) -> Int {
  @at(if @factor > 0 { @range.high } else { @range.low })
}

// The least and the most that a part can add to a sum, in millionths.
pub spec fn least(factor: Factor, range: Range?) -> Int {
  opaque
  given = range else return 0
  min(factor.units * given.low.units, factor.units * given.high.units)
}

pub spec fn most(factor: Factor, range: Range?) -> Int {
  opaque
  given = range else return 0
  max(factor.units * given.low.units, factor.units * given.high.units)
}

pub proof fn no_value_adds_more_or_less(factor: Factor, range: Range, value: Value) {
  claim if range.has(value) {
    least(factor, range) <= factor.units * value.units <= most(factor, range)
  }
}

pub fn sum_of(terms: [Term]) -> Span {
  claim result.low.units == terms.sum(it => least(it.factor, it.range))
  claim result.high.units == terms.sum(it => most(it.factor, it.range))

  Span {
    low: Sum.units(terms.sum(it => it.lowest())),
    high: Sum.units(terms.sum(it => it.highest())),
  }
}

pub fn as_sum(amount: Amount) -> Sum { Sum.units(amount.units * 1_000) }

pub fn of(range: Range) -> Span { Span { low: as_sum(range.low), high: as_sum(range.high) } }

pub fn Span.width(self) -> Sum { @high - @low }

// How far its nearest value is beyond `limits`. That's above zero just if it's wholly outside them.
pub fn Span.gap_to(self, limits: Range) -> Sum {
  max(@low - of(limits).high, of(limits).low - @high)
}

// How far its furthest value is beyond `limits`. That's above zero just if any of it is outside.
pub fn Span.excess_over(self, limits: Range) -> Sum {
  max(@high - of(limits).high, of(limits).low - @low)
}

// Returns the values that keep all of this inside `limits` when they're added to it, times
// `factor`, or none if there are no such values.
pub fn Span.leaves(self, factor: Factor, limits: Range) -> Range? {
  claim every value: Value {
    added = factor.units * value.units
    (result is some(left) and left.has(value))
      == (limits.low.units * 1_000 <= @low.units + added
        and @high.units + added <= limits.high.units * 1_000)
  }

  values_adding(factor, (of(limits).low - @low).units, (of(limits).high - @high).units)
}

// The same for the values that keep this from being wholly outside `limits`.
pub fn Span.reaches(self, factor: Factor, limits: Range) -> Range? {
  claim every value: Value {
    added = factor.units * value.units
    (result is some(left) and left.has(value))
      == (limits.low.units * 1_000 <= @high.units + added
        and @low.units + added <= limits.high.units * 1_000)
  }

  // Only its top has to clear their lowest value, and only its bottom their highest.
  values_adding(factor, (of(limits).low - @high).units, (of(limits).high - @low).units)
}

// The values that add from `needed` to `spare` millionths, times `factor`. There are none if more
// is needed than can be spared.
fn values_adding(factor: Factor, needed: Int, spare: Int) -> Range? {
  claim every value: Value {
    (result is some(left) and left.has(value)) == (needed <= factor.units * value.units <= spare)
  }

  (from, to) = if factor > 0 { (needed, spare) } else { (-spare, -needed) }
  size = factor.units.abs()
  prove every value: Value {
    (from.ceil_div(size) <= value.units) == (from <= size * value.units)
  }

  prove every value: Value {
    (value.units <= to.floor_div(size)) == (size * value.units <= to)
  }

  // A small factor can leave room for more than any value may be.
  low = max(Amount.units(from.ceil_div(size)), -1_000_000_000)
  high = min(Amount.units(to.floor_div(size)), 1_000_000_000)
  if low <= high { Range { low, high } } else { none }
}

pub fn Span.in_words(self, unit: Str) -> Text { ranges.from_to(@low, @high, unit) }
