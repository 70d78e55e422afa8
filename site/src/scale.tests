test "the axis has round ticks, and a margin on each side" {
  axis = around([Range { low: 400, high: 450 }, Range { low: 420, high: 500 }])
  expect (axis.start, axis.end) == (396_000, 504_000)
  expect axis.ticks().map(ranges.number) == ["400", "420", "440", "460", "480", "500"]
  expect around([Range { low: -0.3, high: 0.2 }]).ticks().map(ranges.number)
    == ["-0.3", "-0.2", "-0.1", "0", "0.1", "0.2"]
}

test "a range that runs off the axis is cut there" {
  axis = Scale { start: 0, end: 200_000, step: 50_000 }
  expect axis.span(Range { low: 50, high: 900 })
    == Span { left: 25.0, width: 75.0, is_cut_low: false, is_cut_high: true }
}

test "every range fits on its axis, which has a few ticks" (shown: List<Range>) {
  axis = around(shown)
  expect 2 <= axis.ticks().size <= 8
  for range in shown {
    span = axis.span(range)
    expect not span.is_cut_low and not span.is_cut_high
  }
}
