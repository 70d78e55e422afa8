pub fn between(low: Value, high: Value) -> Range { Range { low, high } }

test "the overlap runs from the highest low to the lowest high" {
  expect overlap([between(400, 450), between(380, 430), between(410, 500)]) == between(410, 430)
  expect overlap([between(-5, 2.5)]) == between(-5, 2.5)
  expect overlap([]) is none
}

test "ranges that touch overlap in one value, and a thousandth more is a conflict" {
  expect overlap([between(400, 420), between(420, 450)]) == between(420, 420)
  expect conflicts([between(400, 420), between(420, 450)]).is_empty()
  expect conflicts([between(420.001, 450), between(400, 420)])
    == [Conflict { below: 1, above: 0, gap: between(420, 420.001) }]
}

test "the widest gap comes first" {
  found = conflicts([between(0, 10), between(12, 14), between(19, 30), between(0, 40)])
  expect found.map(it => (it.below, it.above, number(it.gap.width())))
    == [(0, 2, "9"), (1, 2, "5"), (0, 1, "2")]
}

test "there's either an overlap or a conflict to show, and never both" (
  first: Range,
  rest: List<Range>,
) {
  ranges = [first] + rest
  expect (overlap(ranges) is none) != conflicts(ranges).is_empty()
}

test "a number is written without its trailing zeros" {
  amounts: List<Amount> = [0, 100, 420.5, -0.025]
  expect amounts.map(it => number(it)) == ["0", "100", "420.5", "-0.025"]
  expect between(-1.5, 20).in_words("°") == "-1.5 to 20°"
  expect between(410, 410).in_words("mm") == "410 mm"
}

test "a number reads back as the same value" (value: Value) {
  expect Amount.read(number(value)) == value
}

test "no unit sets the direction of the text after it" (amount: Value, start: Text, end: Text) {
  control = each("", "\u{202b}", "\u{202e}", "\u{2067}")
  expect not names.has_direction_control(quantity(amount, "{start}{control}{end}"))
}
