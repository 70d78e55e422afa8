// What a dimension's limits come to, and how to say it. room.stet and conflicts.stet build on this.
import locale
import ../../share/disciplines { Discipline }
import ../../share/ranges { Range, Value }
import ../../src/stack_up { NamedPart }
import ../../src/summary { NamedLimits, Summary }

pub fn overlap_of(limits: [NamedLimits]) -> Range? {
  claim every value: Value {
    (result is some(shared) and shared.low <= value <= shared.high)
      == (not limits.is_empty() and every it in limits { it.range.low <= value <= it.range.high })
  }

  ranges.overlap(limits.map(it => it.range))
}

// The limits that leave out part of `range`.
pub fn excluding(limits: [NamedLimits], range: Range) -> List<NamedLimits> {
  claim result == limits.filter(it => range.low < it.range.low or it.range.high < range.high)

  limits.filter(it => not it.range.holds(range))
}

// The agreed range, unless it has been reopened.
pub fn standing_range(dimension: Summary) -> Range? {
  agreed = try dimension.agreement
  if agreed.is_reopened { none } else { agreed.range }
}

pub fn is_stack_up(dimension: Summary) -> Bool { not dimension.parts.is_empty() }

// The disciplines that are unheard, whether they were asked or not.
fn not_heard(limits: [NamedLimits]) -> List<Discipline> {
  claim every discipline: Discipline {
    result.has(discipline)
      == every it in limits { it.discipline != discipline or not it.is_confirmed }
  }

  Discipline.all.filter(discipline => {
    not limits.any(it => it.discipline == discipline and it.is_confirmed)
  })
}

// Whether the viewer's own limits are from before a rewording.
pub fn has_to_confirm(dimension: Summary) -> Bool {
  dimension.limits.any(it => it.is_mine and not it.is_confirmed)
}

// The disciplines that were asked, and don't even have limits to confirm.
pub fn without_limits(dimension: Summary) -> List<Discipline> {
  dimension.unheard.filter(
    discipline => not dimension.limits.any(it => it.discipline == discipline)
  )
}

// ## In words

pub fn who(limits: NamedLimits) -> Text { "{limits.specialist} ({limits.discipline.title})" }

pub fn who_all(limits: [NamedLimits]) -> Text { locale.list(limits.map(who)) }

pub fn titles(listed: [Discipline]) -> Text { locale.list(listed.map(it => Text(it.title))) }

pub fn part_names(dimension: Summary, is_meant: fn(NamedPart) -> Bool) -> Text {
  locale.list(dimension.parts.filter(is_meant).map(it => it.name))
}

// The lead chooses who is asked, so beside an agreed range this names everyone who hasn't spoken.
pub fn not_heard_in_words(dimension: Summary) -> Text? {
  silent = not_heard(dimension.limits)
  if dimension.status is not (:narrowing | :settled) or silent.is_empty() { return none }
  "Not heard from {locale.list(silent.map(it => Text(it.name)))}"
}
