// What's waiting for whom, in a line for each dimension.
import ../../src/account { Me }
import ../../src/summary { Summary }
import ./conflicts { conflicts_of }
import ./findings { excluding, has_to_confirm, is_stack_up, part_names, titles, who_all }
import ./room { next_step }

// What a dimension is waiting for, whoever is asking.
pub fn headline(dimension: Summary) -> Text {
  if conflicts_of(dimension).first() is some(conflict) { return conflict.headline() }
  if not dimension.unheard.is_empty() and dimension.status is not :settled {
    return "Waiting for {titles(dimension.unheard)}"
  }

  if is_stack_up(dimension) { return parts_headline(dimension) }
  agreed = dimension.agreement else return "Everyone's limits overlap"
  if not agreed.is_reopened { return "After {agreed.step.with_noun("step", "steps")}" }
  objectors = excluding(dimension.limits, agreed.range)
  if objectors.is_empty() {
    "Has to be agreed again"
  } else {
    "Outside the limits of {who_all(objectors)}"
  }
}

fn parts_headline(whole: Summary) -> Text {
  if whole.status is :reopened {
    "Waiting for {part_names(whole, it => it.status is :reopened)} to be agreed again"
  } else if whole.span is none {
    "Waiting for a range on {part_names(whole, it => it.range is none)}"
  } else {
    "{whole.parts.count(it => it.is_agreed)} of {whole.parts.size} parts agreed"
  }
}

// What this person could do to move a dimension on, if it's held up by them.
pub fn turn_of(me: Me, dimension: Summary) -> Text? {
  if me.may.has(:agree) { return lead_turn(dimension) }
  discipline = try me.role.discipline
  if has_to_confirm(dimension) { return "Confirm your limits" }
  if dimension.unheard.has(discipline) { return "State your limits" }
  conflicts_of(dimension).filter_map(it => it.my_task(dimension.unit)).first()
}

fn lead_turn(dimension: Summary) -> Text? {
  :offered(room) = next_step(dimension) else return none
  match dimension.status {
    :ready => "Take the first step, inside {room.in_words(dimension.unit)}"
    :reopened => "Agree it again, inside {room.in_words(dimension.unit)}"
    else => none
  }
}
