test "no spacing or hidden character between two words makes another name" (
  first: Text,
  last: Text,
) {
  space = each("  ", "\t", "\n", "\u{a0}", "\u{202f}", " \u{200b} ", "\u{ad} ", " \u{202c}")
  expect key("{space}{first}{space}{last}{space}") == key("{first} {last}")
}

test "names that read differently have different keys" {
  listed: List<Text> = ["Pin 1 2", "Pin 12", "Pin 1-2", "Pin A", "Pin Ä", "Pin"]
  expect Set.of(listed.map(name => key(name))).size == listed.size
}
