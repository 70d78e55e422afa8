// A dimension as it's saved, and the ways in which it changes.
import ../share/details { Details }
import ../share/disciplines { Discipline }
import ../share/names
import ../share/positions { Limits, Position }
import ../share/ranges { Range, Value }
import ../share/spans { Factor }
import ../share/status { Status }

pub type Unit = Text
  where not it.is_blank() and it.char_count() <= 12, "Enter a unit of up to 12 characters."

// The last range that the lead agreed. `step` counts them from 1, and goes on through a reopening.
pub data Agreement { range: Range, step: Int, is_reopened: Bool = false }

pub data Part { id: Text, factor: Factor }

pub data Dimension {
  details: Details,
  unit: Unit,
  limits: Map<Text, Limits> = Map(),  // by specialist's id
  agreement: Agreement? = none,
  is_archived: Bool = false,
  // Limits that a successor has replaced. They bind nobody until their holder is back.
  set_aside: Map<Text, Limits> = Map(),
  wording: Int = 0,        // how many times it has been reworded
  parts: List<Part> = [],  // what it's the sum of, if it's a stack-up
  // Each part's `wording`, as this last took it in. It falls behind only while this is archived.
  part_wordings: List<Int> = [],
}

pub fn Dimension.is_stack_up(self) -> Bool { not @parts.is_empty() }

// Its name, as it can stand in a sentence.
pub fn Dimension.title(self) -> Text { names.without_direction_controls(@details.name) }

pub fn Dimension.position_of(self, specialist_id: Str) -> Position? {
  @limits.get(specialist_id)?.position
}

// Whether these limits were saved since the last rewording. If not they still bind, but they don't
// make their discipline heard.
pub fn Dimension.is_confirmed(self, limits: Limits) -> Bool { limits.wording == @wording }

pub fn Dimension.has_heard(self, discipline: Discipline) -> Bool {
  claim result == any _, it in @limits { it.discipline == discipline and it.wording == @wording }

  @limits.any((_, it) => it.discipline == discipline and @is_confirmed(it))
}

pub spec fn Dimension.has_heard_all(self) -> Bool {
  every asked in @details.asked { @has_heard(asked) }
}

// The disciplines that were asked, and haven't been heard.
pub fn Dimension.unheard(self) -> List<Discipline> {
  claim every discipline: Discipline {
    result.has(discipline) == (@details.asked.has(discipline) and not @has_heard(discipline))
  }

  claim result.is_empty() == @has_heard_all()

  Discipline.all.filter(discipline => @details.asked.has(discipline) and not @has_heard(discipline))
}

// The agreed range, unless it has been reopened.
pub fn Dimension.standing_range(self) -> Range? {
  agreed = try @agreement
  if agreed.is_reopened { none } else { agreed.range }
}

pub fn Dimension.overlap(self) -> Range? {
  claim every value: Value {
    (result is some(shared) and shared.has(value))
      == (not @limits.is_empty() and every _, it in @limits { it.position.range.has(value) })
  }

  ranges.overlap(@limits.map((_, it) => it.position.range))
}

pub fn Dimension.has_conflict(self) -> Bool { not @limits.is_empty() and @overlap() is none }

// A stack-up's status depends on its parts, so that comes from `StackUp.status`.
pub fn Dimension.status(self) -> Status {
  // Nothing shows as settled unless one value is agreed, and a reopening always shows.
  claim (result is :settled)
    == (@agreement is some(it) and not it.is_reopened and it.range.low == it.range.high)
  claim (result is :reopened) == (@agreement?.is_reopened == true)
  claim (result is :narrowing)
    == (@agreement is some(it) and not it.is_reopened and it.range.low < it.range.high)

  spec is_unagreed = @agreement is none
  spec has_conflict = any _, lower in @limits {
    any _, upper in @limits { lower.position.range.high < upper.position.range.low }
  }

  claim (result is :conflict) == (is_unagreed and has_conflict)
  claim (result is :waiting) == (is_unagreed and not has_conflict and not @has_heard_all())

  // A lead is told to go ahead just when there's a first step that they could take.
  claim (result is :ready) == (is_unagreed and any range: Range { @allows_step(range) })

  if @agreement is some(agreed) {
    return if agreed.is_reopened {
      :reopened
    } else if agreed.range.is_single() {
      :settled
    } else {
      :narrowing
    }
  }

  if @has_conflict() { return :conflict }
  if @unheard().is_empty() { :ready } else { :waiting }
}

// Returns whether that rewords it.
pub fn Dimension.set_details(edit self, take details: Details) -> Bool {
  is_reworded =
    names.is_rewording((@details.name, @details.description), (details.name, details.description))
  @details = details
  if is_reworded { @count_rewording() }
  is_reworded
}

pub fn Dimension.count_rewording(edit self) {
  @wording += 1
  @reopen()
}

pub const reworded_meanwhile =
  "This dimension has been reworded since you saw it. Have another look."

// ## Limits

pub fn Dimension.set_limits(edit self, specialist_id: Str, take limits: Limits) {
  if @standing_range() is some(agreed) and not limits.position.range.holds(agreed) { @reopen() }
  @limits[specialist_id] = limits
  _ = @set_aside.swap_remove(specialist_id)
}

pub fn Dimension.remove_limits(edit self, specialist_id: Str) {
  claim every id, limits in @limits { id != specialist_id and (old @limits).get(id) == limits }

  _ = @limits.swap_remove(specialist_id)
}

pub fn Dimension.set_limits_aside(edit self, specialist_id: Str) {
  if @limits.swap_remove(specialist_id) is some(limits) { @set_aside[specialist_id] = limits }
}

// Puts `due` in force, in place of being set aside.
pub fn Dimension.bring_back(edit self, due: Map<Text, Limits>) {
  claim every id: Text {
    if due.has(id) {
      @limits.get(id) == due.get(id) and not @set_aside.has(id)
    } else {
      @limits.get(id) == (old @limits).get(id) and @set_aside.get(id) == (old @set_aside).get(id)
    }
  }

  claim if (old @agreement) is some(last) {
    is_excluded = any _, it in due {
      last.range.low < it.position.range.low or it.position.range.high < last.range.high
    }

    @agreement == Agreement { ..last, is_reopened: last.is_reopened or is_excluded }
  } else {
    @agreement is none
  }

  if @standing_range() is some(agreed) and not due.all((_, it) => it.position.range.holds(agreed)) {
    @reopen()
  }

  for holder_id, limits in due {
    invariant every id: Text {
      if due.has(id) and not _rest.has(id) {
        @limits.get(id) == due.get(id) and not @set_aside.has(id)
      } else {
        @limits.get(id) == (old @limits).get(id) and @set_aside.get(id) == (old @set_aside).get(id)
      }
    }

    @limits[holder_id] = limits
    _ = @set_aside.swap_remove(holder_id)
  }
}

// ## The agreed range

pub type Obstacle =
  | unheard(Discipline)
  | outside(specialist_id: Text, limits: Limits)
  | not_narrower(agreed: Range)

// Whether the rules let a lead agree `range` next.
pub spec fn Dimension.allows_step(self, range: Range) -> Bool {
  is_accepted = every _, it in @limits {
    it.position.range.low <= range.low and range.high <= it.position.range.high
  }

  is_narrower = if @agreement is some(last) and not last.is_reopened {
    last.range.low <= range.low and range.high <= last.range.high and range != last.range
  } else {
    true
  }

  @has_heard_all() and is_accepted and is_narrower
}

// Returns why `range` can't be the next step, or none if it can.
pub fn Dimension.obstacle_to(self, range: Range) -> Obstacle? {
  // The rules would all hold if every step were refused, so this says exactly when one isn't.
  claim (result is none) == @allows_step(range)

  if @unheard().first() is some(discipline) { return :unheard(discipline) }
  for specialist_id, limits in @limits {
    if not limits.position.range.holds(range) { return :outside(specialist_id, limits) }
  }

  agreed = try @standing_range()
  if agreed.holds(range) and range != agreed { none } else { :not_narrower(agreed) }
}

// Returns the step's number.
pub fn Dimension.agree(edit self, range: Range) -> Int {
  step = (@agreement?.step else 0) + 1
  @agreement = Agreement { range, step }
  step
}

pub fn Dimension.reopen(edit self) {
  if edit @agreement is some(agreed) { agreed.is_reopened = true }
}
