// When a stack-up refuses a step on one of its parts. refusals.stet puts that in words.
import ../share/disciplines { Discipline }
import ../share/ranges { Range }
import ./stack_up { Miss, NamedPart, StackUp, is_exceeded, is_out_of_reach }

pub type Objection = unheard(Discipline) | wholly_outside(Miss) | partly_outside(Miss)

pub spec fn after_step(parts: [NamedPart], part_id: Str, range: Range) -> [NamedPart] {
  parts.map(it => if it.id == part_id { NamedPart { ..it, range, is_agreed: true } } else { it })
}

pub spec fn allows_step(whole: StackUp, part_id: Str, range: Range) -> Bool {
  parts = after_step(whole.parts, part_id, range)
  whole.saved.is_archived
    or (whole.saved.has_heard_all()
      and not is_out_of_reach(whole.saved, parts)
      and not is_exceeded(whole.saved, parts))
}

// Returns why `whole` refuses `range` as a part's next step, or none if it doesn't.
pub fn to_step(whole: StackUp, part_id: Str, range: Range) -> Objection? {
  claim (result is none) == allows_step(whole, part_id, range)

  parts = whole.parts.map(it => if it.id == part_id {
    NamedPart { ..it, range, is_agreed: true }
  } else {
    it
  })

  standing(StackUp { ..whole, parts })
}

// The same for its parts as they are.
pub fn standing(whole: StackUp) -> Objection? {
  if whole.saved.is_archived { return none }
  if whole.saved.unheard().first() is some(discipline) { return :unheard(discipline) }
  if whole.gap() is some(miss) { return :wholly_outside(miss) }
  :partly_outside(try whole.excess())
}
