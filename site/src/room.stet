// How much room a dimension has left, and whether the lead can take a step in it.
import locale
import ../../share/ranges { Range, quantity }
import ../../share/spans { Sum }
import ../../src/summary { Summary }
import ./findings { is_stack_up, overlap_of, standing_range }

// The values that are still to choose from, which are unbounded until something limits them.
type Room = unbounded | range(Range) | nothing

fn room_of(dimension: Summary) -> Room {
  if dimension.stack_ups.any(it => it.leeway is :nothing) { return :nothing }
  bounds = [own_room(dimension)].filter_map(it => it) + ranges_left(dimension)
  if bounds.is_empty() { return :unbounded }
  if ranges.overlap(bounds) is some(shared) { :range(shared) } else { :nothing }
}

// What it would have to choose from if it were in no stack-up.
fn own_room(dimension: Summary) -> Range? {
  if standing_range(dimension) is some(agreed) { agreed } else { overlap_of(dimension.limits) }
}

// The ranges that its stack-ups leave it.
pub fn ranges_left(part: Summary) -> List<Range> {
  part.stack_ups.filter_map(it => if it.leeway is :range(range) { range } else { none })
}

// The "Room left" figure, if there is one.
pub fn room_in_words(dimension: Summary) -> Text? {
  match room_of(dimension) {
    :unbounded => none
    :range(room) => quantity(try width_of(dimension, room), dimension.unit)
    :nothing => "None"
  }
}

// For a stack-up, that's as much of the span as everyone accepts.
fn width_of(dimension: Summary, accepted: Range) -> Sum? {
  room = spans.of(accepted)
  span = dimension.span else return room.width()
  width = min(room.high, span.high) - max(room.low, span.low)
  if width >= 0 { width } else { none }
}

// ## The next step

// The lead's panel, the lead's turn and the board's "Held up by" all go by this.
pub type NextStep =
  | offered(room: Range)
  | follows_parts
  | settled
  | unheard
  | in_conflict
  | held_up(stack_up_names: List<Text>, reason: Text)

pub fn next_step(dimension: Summary) -> NextStep {
  if is_stack_up(dimension) { return :follows_parts }
  if dimension.status is :settled { return :settled }
  if not dimension.unheard.is_empty() { return :unheard }
  own = own_room(dimension) else return :in_conflict
  for whole in dimension.stack_ups {
    if whole.hold_up is some(reason) { return :held_up([whole.name], reason) }
  }

  if room_of(dimension) is :range(room) { :offered(room) } else { crowded_out(dimension, own) }
}

// Blames the stack-ups that leave a part none of its `own` room.
fn crowded_out(part: Summary, own: Range) -> NextStep {
  if part.stack_ups.first_where(it => it.leeway is :nothing) is some(whole) {
    return :held_up(
      [whole.name],
      "{whole.name} leaves this no range, with its other parts and its limits as they are.",
    )
  }

  names = part.stack_ups
    .filter(it => it.leeway is :range(left) and not left.holds(own))
    .map(it => it.name)
  :held_up(names, "No value inside everyone's limits here is left by {locale.list(names)}.")
}
