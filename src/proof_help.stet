// What only helps the prover. Nothing here is a promise to a user.
import ../share/ranges { Range }
import ../share/spans { Span, least, most }
import ./leeway { fits }
import ./objections { after_step, allows_step }
import ./stack_up { NamedPart, StackUp, has_span, is_span_of }

// ## What a stack-up leaves a part

pub proof fn is_judged_by_its_ends(whole: StackUp, part: NamedPart, others: Span, step: Range) {
  require whole.saved.has_heard_all() and not whole.saved.is_archived
  require whole.parts.has(part) and whole.parts.count(it => it.id == part.id) == 1
  require is_span_of(whole.parts.filter(it => it.id != part.id), others)
  claim allows_step(whole, part.id, step) == fits(
    whole.saved,
    others,
    least(part.factor, step),
    most(part.factor, step),
    whole.has_agreed_all_but(part.id),
  )

  spec after = after_step(whole.parts, part.id, step)
  step_adds_to_others(whole.parts, part, step)
  prove has_span(after)
  prove after.all(it => it.is_agreed) == whole.has_agreed_all_but(part.id)

  // The span is the other parts' plus the step's, at each end.
  prove stack_up.lowest(after) == others.low.units + least(part.factor, step)
  prove stack_up.highest(after) == others.high.units + most(part.factor, step)
  prove stack_up.lowest(after) <= stack_up.highest(after)
}

proof fn step_adds_to_others(parts: [NamedPart], part: NamedPart, step: Range) {
  require every it in parts { it.id != part.id or it.factor == part.factor }

  spec after = after_step(parts, part.id, step)
  spec others = parts.filter(it => it.id != part.id)
  spec times = parts.count(it => it.id == part.id)
  claim stack_up.lowest(after) == stack_up.lowest(others) + times * least(part.factor, step)
  claim stack_up.highest(after) == stack_up.highest(others) + times * most(part.factor, step)

  if parts.size > 0 { step_adds_to_others(parts[..parts.size - 1], part, step) }
}
