import ./ranges { between }

fn term(factor: Factor, low: Value, high: Value) -> Term {
  Term { factor, range: between(low, high) }
}

test "a span runs from the lowest sum to the highest, whatever the factors' signs" {
  expect sum_of([term(1, 2400, 2650), term(0.5, 1150, 1280)]).in_words("mm") == "2975 to 3290 mm"
  expect sum_of([term(1, 1200, 1400), term(-1, 1150, 1280)]).in_words("mm") == "-80 to 250 mm"
}

test "a span is exact, from the smallest sums to the largest" {
  expect sum_of([term(0.001, 0.001, 0.001), term(1, 0, 0)]).in_words("mm") == "0.000001 mm"
  expect sum_of(List.filled(6, term(each<Factor>(100, -100), -1_000_000_000, 1_000_000_000)))
      .in_words("mm")
    == "-600000000000 to 600000000000 mm"
}

test "a span that touches limits isn't wholly outside them" {
  span = Span { low: 10, high: 20.0005 }
  expect span.gap_to(between(0, 10)) == 0 and span.gap_to(between(0, 9)) == 1
  expect span.gap_to(between(20.001, 30)) == 0.0005
  expect span.excess_over(between(10, 20)) == 0.0005 and span.excess_over(between(13, 19)) == 3
}

test "the range that's left is rounded inward" {
  others = Span { low: 0, high: 0 }
  expect others.leaves(3, between(1, 2)) == between(0.334, 0.666)
  expect others.leaves(-3, between(1, 2)) == between(-0.666, -0.334)
  expect others.leaves(3, between(1, 1)) is none
}

test "no range is left if the other parts vary by more than the limits allow" {
  expect Span { low: 2500, high: 2600 }.leaves(0.5, between(3000, 3200)) == between(1000, 1200)
  expect Span { low: 2400, high: 2650 }.leaves(0.5, between(3000, 3200)) is none
}

test "the values that reach the limits are rounded inward too" {
  others = Span { low: 0, high: 1 }
  expect others.reaches(3, between(2, 2)) == between(0.334, 0.666)
  expect others.reaches(-3, between(2, 2)) == between(-0.666, -0.334)
  expect Span { low: 0, high: 0 }.reaches(3, between(1, 1)) is none
}

test "only values within a billion are left" {
  others = Span { low: 0, high: 0 }
  expect others.leaves(0.001, between(1, 2_000_000)) == between(1_000, 1_000_000_000)
  expect others.leaves(0.001, between(1_000_001, 2_000_000)) is none
}

test "a value is left just if it keeps the whole span inside the limits" (
  other: Term,
  factor: Factor,
  limits: Range,
  drawn: Value,
) {
  left = sum_of([other]).leaves(factor, limits)
  var tried: List<Amount> = [drawn]
  if left is some(it) {
    tried.extend([it.low - 0.001, it.low, it.high, it.high + 0.001])
  }

  for value in tried.filter_map(it => Value.of(it)) {
    fits = sum_of([other, term(factor, value, value)]).excess_over(limits) <= 0
    expect (left?.has(value) == true) == fits
  }
}
