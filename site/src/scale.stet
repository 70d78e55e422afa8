// Where values go along a drawing's axis.
import ../../share/ranges { Amount }
import ../../share/spans { Span, Sum }

// Everything here is in thousandths, as an Amount's `units` are. `step` is between two ticks.
pub data Scale { start: Int, end: Int, step: Int } where start < end and step >= 1

// Where a range is drawn, in percent of the axis. An end that's off the axis is cut.
pub data Place { left: F64, width: F64, is_cut_low: Bool, is_cut_high: Bool }

// Returns the smallest of 1, 2, 5, 10, 20 and so on that covers `length` in at most `parts` steps.
pub fn round_step(length: Int, parts: Int) -> Int {
  var power = 1
  loop {
    for factor in [1, 2, 5] {
      if factor * power * parts >= length { return factor * power }
    }

    power *= 10
  }
}

// An axis that shows all of these, with `margin` percent of their extent to spare on each side.
pub fn around(shown: [Span], margin: Int = 4) -> Scale {
  low = shown.map(it => it.low.units.floor_div(1_000)).min() else 0
  high = shown.map(it => it.high.units.ceil_div(1_000)).max() else 0

  // A single value has no extent, so it gets one whole unit on each side.
  spare = if low == high { 1_000 } else { ((high - low) * margin).ceil_div(100) }
  Scale { start: low - spare, end: high + spare, step: round_step(high - low + 2 * spare, 7) }
}

pub fn Scale.ticks(self) -> List<Amount> {
  var ticks = List<Amount>()
  for i in @start.ceil_div(@step)..=@end.floor_div(@step) { ticks.push(Amount.units(i * @step)) }
  ticks
}

pub fn Scale.percent(self, value: Sum) -> F64 {
  (start, end) = (@start * 1_000, @end * 1_000)
  100.0 * F64(value.units.clamp(start, end) - start) / F64(end - start)
}

pub fn Scale.step_percent(self) -> F64 { 100.0 * F64(@step) / F64(@end - @start) }

pub fn Scale.place(self, span: Span) -> Place {
  Place {
    left: @percent(span.low),
    width: @percent(span.high) - @percent(span.low),
    is_cut_low: span.low.units < @start * 1_000,
    is_cut_high: span.high.units > @end * 1_000,
  }
}
