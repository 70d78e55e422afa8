import ../../share/ranges { Range }

test "the axis has round ticks, and a margin on each side" {
  axis = around([Span { low: 400, high: 450 }, Span { low: 420, high: 500 }])
  expect (axis.start, axis.end) == (396_000, 504_000)
  expect axis.ticks().map(ranges.number) == ["400", "420", "440", "460", "480", "500"]
  expect around([Span { low: -0.3, high: 0.2 }]).ticks().map(ranges.number)
    == ["-0.3", "-0.2", "-0.1", "0", "0.1", "0.2"]
}

test "a range that runs off the axis is cut there" {
  axis = Scale { start: 0, end: 200_000, step: 50_000 }
  expect axis.place(Span { low: 50, high: 900 })
    == Place { left: 25.0, width: 75.0, is_cut_low: false, is_cut_high: true }
}

test "every range fits on its axis, which has a few ticks" (shown: List<Range>) {
  axis = around(shown.map(spans.of))
  expect 2 <= axis.ticks().size <= 8
  for range in shown {
    place = axis.place(spans.of(range))
    expect not place.is_cut_low and not place.is_cut_high
  }
}

test "so does the span of any six parts" (term: spans.Term) {
  span = spans.sum_of(List.filled(6, term))
  place = around([span], margin: 30).place(span)
  expect not place.is_cut_low and not place.is_cut_high
}
