// The next steps that the lead is offered, by button and by slider.
import ../../share/ranges { Range, Value }
import ../../src/summary { Summary }
import ./findings { overlap_of, standing_range }
import ./scale { round_step }

pub data Proposal { key title: Text, range: Range }

// `room` is what there is to choose from.
pub fn proposals_for(dimension: Summary, room: Range) -> List<Proposal> {
  var offered = List<Proposal>()
  if standing_range(dimension) != room {
    if dimension.agreement is some(last) and room.holds(last.range) {
      offered.push(Proposal { title: "As before", range: last.range })
    }

    title = if overlap_of(dimension.limits) == room { "Whole overlap" } else { "All that's left" }
    offered.push(Proposal { title, range: room })
  }

  offered + halves_and_midpoint(room)
}

// Leaves out any that isn't narrower than `room`.
fn halves_and_midpoint(room: Range) -> List<Proposal> {
  middle = quarter(room, 2)
  all = [
    Proposal { title: "Lower half", range: Range { low: room.low, high: middle } },
    Proposal {
      title: "Middle half",
      range: Range { low: quarter(room, 1), high: quarter(room, 3) },
    },
    Proposal { title: "Upper half", range: Range { low: middle, high: room.high } },
    Proposal { title: "Midpoint", range: Range { low: middle, high: middle } },
  ]

  all.filter(it => it.range != room)
}

fn quarter(room: Range, count: Int) -> Value { room.low + (room.width() * count).div(4, :half_up) }

// The values at which a slider stops: both ends of `room`, and the round numbers between them.
pub fn stops_in(room: Range) -> List<Value> {
  step = round_step(room.width().units, 100)
  var stops: List<Value> = [room.low]
  for i in room.low.units.floor_div(step) + 1..room.high.units.ceil_div(step) {
    stops.push(ranges.Amount.units(i * step))
  }

  if not room.is_single() { stops.push(room.high) }
  stops
}

// The position of the first stop that isn't below `value`, or else of the last.
pub fn stop_at(stops: [Value], value: Value) -> Int {
  stops.find_where(stop => stop >= value) else stops.size - 1
}

// What becomes of `chosen` once the slider's thumbs are at the stops `low_at` and `high_at`. An end
// may be between two stops, so it's kept as it is until its own thumb moves or the other passes it.
pub fn slid(chosen: Range, stops: [Value], low_at: Int, high_at: Int) -> Range {
  low = if low_at == stop_at(stops, chosen.low) { chosen.low } else { stops[low_at] }
  high = if high_at == stop_at(stops, chosen.high) { chosen.high } else { stops[high_at] }
  if low <= high { Range { low, high } } else { Range { low: stops[low_at], high: stops[high_at] } }
}
