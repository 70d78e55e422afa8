test "the halves and the midpoint are exact" {
  expect halves_and_midpoint(Range { low: 900, high: 915 }).map(it => it.range.in_words("mm"))
    == ["900 to 907.5 mm", "903.75 to 911.25 mm", "907.5 to 915 mm", "907.5 mm"]
  expect halves_and_midpoint(Range { low: 7, high: 7 }).is_empty()
}

test "a slider stops at both ends, even if they aren't round" {
  stops = stops_in(Range { low: -0.3, high: 80.25 }).map(stop => ranges.number(stop))
  expect stops[..3] == ["-0.3", "0", "1"] and stops[stops.size - 2..] == ["80", "80.25"]
}

test "nothing is offered outside the room that's left" (room: Range) {
  expect halves_and_midpoint(room).all(it => room.holds(it.range))
  stops = stops_in(room)
  expect stops.size <= 102 and stops == stops.sorted() and stops.all(stop => room.has(stop))
}

test "a thumb moves its own end, and the other only by reaching it" (
  room: Range,
  typed: Range,
  place: u8,
) {
  stops = stops_in(room)
  for chosen in halves_and_midpoint(room).map(it => it.range) + [room, typed] {
    (low_at, high_at) = (stop_at(stops, chosen.low), stop_at(stops, chosen.high))
    to = Int(place) % stops.size
    if to != low_at and to <= high_at {
      expect slid(chosen, stops, to, high_at)
        == Range { low: stops[to], high: max(stops[to], chosen.high) }
    }

    if to != high_at and to >= low_at {
      expect slid(chosen, stops, low_at, to)
        == Range { low: min(stops[to], chosen.low), high: stops[to] }
    }
  }
}
