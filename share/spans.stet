// The arithmetic of a stack-up: what its parts can add up to, and how that meets someone's limits.
import ./ranges { Amount, Range, Value }

pub const fewest_parts = 2
pub const most_parts = 6

pub type Factor = Amount
  where -100 <= it <= 100 and it != 0, "Enter a factor from -100 to 100 that isn't zero."

// A value times a factor has six decimals, so a sum is never rounded.
pub type Sum = Decimal(6)

// Both ends are part of it.
pub data Span { low: Sum, high: Sum }

pub data Term { factor: Factor, range: Range }

// In millionths, as a Sum's `units` are.
fn Term.at(self, value: Value) -> Int { @factor.units * value.units }

fn Term.lowest(self) -> Int {
  @at(if @factor > 0 { @range.low } else { @range.high })
}

fn Term.highest(self) -> Int {
  @at(if @factor > 0 { @range.high } else { @range.low })
}

pub fn sum_of(terms: [Term]) -> Span {
  Span {
    low: Sum.units(terms.sum(it => it.lowest())),
    high: Sum.units(terms.sum(it => it.highest())),
  }
}

pub fn as_sum(amount: Amount) -> Sum { Sum.units(amount.units * 1_000) }

pub fn of(range: Range) -> Span { Span { low: as_sum(range.low), high: as_sum(range.high) } }

pub fn Span.width(self) -> Sum { @high - @low }

// How far its nearest value is beyond `limits`. That's above zero just if it's wholly outside them.
pub fn Span.gap_to(self, limits: Range) -> Sum {
  max(@low - of(limits).high, of(limits).low - @high)
}

// How far its furthest value is beyond `limits`. That's above zero just if any of it is outside.
pub fn Span.excess_over(self, limits: Range) -> Sum {
  max(@high - of(limits).high, of(limits).low - @low)
}

// Returns the values that keep all of this inside `limits` when they're added to it, times
// `factor`, or none if there are no such values.
pub fn Span.leaves(self, factor: Factor, limits: Range) -> Range? {
  (least, most) = ((of(limits).low - @low).units, (of(limits).high - @high).units)
  (from, to) = if factor > 0 { (least, most) } else { (-most, -least) }
  size = factor.units.abs()

  // A small factor can leave room for more than any value may be.
  low = max(Amount.units(from.ceil_div(size)), -1_000_000_000)
  high = min(Amount.units(to.floor_div(size)), 1_000_000_000)
  if low <= high { Range { low, high } } else { none }
}

pub fn Span.in_words(self, unit: Str) -> Text { ranges.from_to(@low, @high, unit) }
