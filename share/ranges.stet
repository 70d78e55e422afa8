// Ranges of values, and how several of them meet. The server decides by these, and the page draws
// by them.
import ./names

// Values are exact, so two limits that read the same are the same.
pub type Amount = Decimal(3)

pub type Value = Amount
  where -1_000_000_000 <= it <= 1_000_000_000,
    "Enter a value of no more than a billion, either way."

// Both ends are part of it.
pub data Range { low: Value, high: Value }
  where low <= high, "The lowest value can't be above the highest."

pub fn Range.has(self, value: Value) -> Bool { @low <= value <= @high }

pub fn Range.holds(self, other: Range) -> Bool {
  claim result == every value: Value { not other.has(value) or @has(value) }

  @has(other.low) and @has(other.high)
}

pub fn Range.is_single(self) -> Bool { @low == @high }

pub fn Range.width(self) -> Amount { Amount(@high) - @low }

// Returns the values that are in every range, or none if there are no such values or no ranges.
pub fn overlap(ranges: [Range]) -> Range? {
  claim if ranges.is_empty() {
    result is none
  } else {
    every value: Value {
      (result is some(shared) and shared.has(value)) == every range in ranges { range.has(value) }
    }
  }

  low = (try ranges.max_by(range => range.low)).low
  high = (try ranges.min_by(range => range.high)).high
  if low <= high { Range { low, high } } else { none }
}

// Two ranges that share no value, by their positions. The gap runs from the top of the one below to
// the bottom of the one above.
pub data Conflict { below: Size, above: Size, gap: Range }

// Returns every pair of ranges that conflict, with the widest gap first.
pub fn conflicts(ranges: [Range]) -> List<Conflict> {
  // Nobody is named who isn't in conflict, and the gap is the true one.
  claim every found in result { is_real(found, ranges) }

  // Nobody who is in conflict is left out.
  claim every below, lower in ranges {
    every above, upper in ranges {
      if lower.high < upper.low {
        any found in result { found.below == below and found.above == above }
      }
    }
  }

  // The page calls the first one the gap to close.
  claim every found in result { found.gap.width() <= result[0].gap.width() }

  var all = List<Conflict>()
  for below, lower in ranges {
    for above, upper in ranges {
      if lower.high < upper.low {
        all.push(Conflict { below, above, gap: Range { low: lower.high, high: upper.low } })
      }
    }
  }

  all.sorted_by(found => -found.gap.width().units)
}

spec fn is_real(found: Conflict, ranges: [Range]) -> Bool {
  ranges.get(found.below) is some(lower)
    and ranges.get(found.above) is some(upper)
    and lower.high < upper.low
    and found.gap.low == lower.high
    and found.gap.high == upper.low
}

// ## In words

// Leaves out the zeros that end a fraction. There's no separator for thousands, as on a drawing.
pub fn number<D: Decimal>(amount: D) -> Text {
  var text = amount.text()
  while text.ends_with("0") { text.truncate(text.size - 1) }
  Text(text.strip_suffix(".") else text)
}

pub fn quantity<D: Decimal>(amount: D, unit: Str) -> Text {
  shown = names.without_direction_controls(unit)
  if shown == "°" { "{number(amount)}°" } else { "{number(amount)} {shown}" }
}

pub fn from_to<D: Decimal>(low: D, high: D, unit: Str) -> Text {
  if low == high { quantity(low, unit) } else { "{number(low)} to {quantity(high, unit)}" }
}

pub fn Range.in_words(self, unit: Str) -> Text { from_to(@low, @high, unit) }
