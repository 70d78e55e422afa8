// What each rule in `State.rules` asks of a change to a dimension. None of this calls the code that
// makes the changes, so a mistake there can't hide here.
import server/members { Members }
import ../share/details { Details }
import ../share/disciplines { Discipline }
import ../share/event { Comeback, Entry, KnockOn }
import ../share/names
import ../share/positions { Limits }
import ../share/ranges { Range }
import ../share/roles { Role }
import ./dimension { Agreement, Dimension }

pub data Author { id: Text, role: Role }
pub data Change { before: Dimension, after: Dimension, author: Author }

// Every other rule is about editing a dimension, so this covers adding and removing one.
pub fn starts_blank_and_stays(before: Dimension?, after: Dimension?, author: Author) -> Bool {
  saved = after else return false
  if before is not none { return true }
  author.role is :lead
    and saved.limits.size == 0
    and saved.set_aside.size == 0
    and saved.agreement is none
}

pub fn Change.keeps_unit(self) -> Bool { @after.unit == @before.unit }

pub fn Change.keeps_parts(self) -> Bool {
  @after.parts == @before.parts and (@after.parts.is_empty() or @new_step() is none)
}

// An entry tells of any difference in who is asked, so there mustn't be one that means nothing.
pub fn Change.never_only_reorders_asked(self) -> Bool {
  (was, now) = (@before.details.asked, @after.details.asked)
  now == was or was.any(it => not now.has(it)) or now.any(it => not was.has(it))
}

pub fn Change.only_lead_manages(self) -> Bool {
  @author.role is :lead
    or (@after.details == @before.details and @after.is_archived == @before.is_archived)
}

// Restoring it may also bring back limits or take in a part's rewording, and other rules say how.
pub fn Change.leaves_archived_alone(self) -> Bool {
  not @before.is_archived
    or Dimension { ..@after, is_archived: true } == @before
    or (not @after.is_archived
      and @after.details == @before.details
      and (@brings_any_back() or @takes_in_rewording()))
}

// ## Names

// The name that a dimension takes by being added, renamed or restored.
pub fn newly_taken_name(before: Dimension?, after: Dimension?) -> Text? {
  now = try after
  if now.is_archived { return none }
  was = before else return now.details.name
  if was.is_archived or was.details.name != now.details.name { now.details.name } else { none }
}

pub fn goes_by(saved: Dimension?, name: Str) -> Bool {
  saved is some(it) and not it.is_archived and names.key(it.details.name) == names.key(name)
}

// ## Rewording

pub fn rewords(was: Details, now: Details) -> Bool {
  claim result == names.is_rewording((was.name, was.description), (now.name, now.description))

  names.key(was.name) != names.key(now.name)
    or names.key(was.description) != names.key(now.description)
}

// Limits are saved with the count of rewordings, so none that were saved before this can have the
// new count.
pub fn Change.starts_over_if_reworded(self) -> Bool {
  if not rewords(@before.details, @after.details) and not @takes_in_rewording() {
    return @after.wording == @before.wording
  }

  @before.wording.checked_add(1) == @after.wording and @after.agreement?.is_reopened != false
}

fn Change.takes_in_rewording(self) -> Bool { @after.part_wordings != @before.part_wordings }

// ## Limits

pub fn Change.only_specialist_sets_limits(self, accounts: Members) -> Bool {
  every id, limits in @after.limits {
    @before.limits.get(id) == limits
      or (id == @author.id
        and @author.role.discipline == limits.discipline
        and limits.wording == @after.wording)
      or (@author.role is :lead
        and @before.set_aside.get(id) == limits
        and not has_left(accounts, id, limits.discipline))
  }
}

pub fn Change.only_specialist_removes_limits(self, accounts: Members) -> Bool {
  every id, limits in @before.limits {
    @after.limits.has(id)
      or (id == @author.id and @author.role.discipline is not none)
      or (has_left(accounts, id, limits.discipline)
        and @is_successor(limits.discipline)
        and @after.set_aside.get(id) == limits)
  }
}

// Whether the author is in this discipline, and has limits here for it.
fn Change.is_successor(self, discipline: Discipline) -> Bool {
  @author.role.discipline == discipline and @after.limits.get(@author.id)?.discipline == discipline
}

pub fn Change.keeps_replaced_limits(self, accounts: Members) -> Bool {
  // They're only given up for limits in force, which the rule above says are the holder's own.
  none_is_lost = every id, _ in @before.set_aside {
    @after.set_aside.has(id) or @after.limits.has(id)
  }

  is_each_real = every id, limits in @after.set_aside {
    (@before.set_aside.get(id) == limits
        and (not @after.limits.has(id) or @after.limits.get(id) == @before.limits.get(id)))
      or (@before.limits.get(id) == limits
        and not @after.limits.has(id)
        and has_left(accounts, id, limits.discipline))
  }

  is_restored = @before.is_archived and not @after.is_archived
  none_is_lost and is_each_real and (not is_restored or sets_aside_only_leavers(@after, accounts))
}

pub fn sets_aside_only_leavers(saved: Dimension, accounts: Members) -> Bool {
  every id, limits in saved.set_aside { has_left(accounts, id, limits.discipline) }
}

fn Change.brings_any_back(self) -> Bool {
  any id, _ in @before.set_aside { not @after.set_aside.has(id) }
}

pub fn has_left(accounts: Members, id: Str, discipline: Discipline) -> Bool {
  accounts.get(id) is some(holder)
    and (holder.disabled or roles.with_rank(holder.role).discipline != discipline)
}

// ## The agreed range

pub fn Change.agrees_inside_limits(self) -> Bool {
  agreed = @new_step() else return true
  every _, limits in @after.limits { is_inside(agreed, limits.position.range) }
}

pub fn Change.agrees_once_all_are_heard(self) -> Bool {
  @new_step() is none or has_heard_all(@after)
}

pub fn has_heard_all(saved: Dimension) -> Bool {
  saved.details.asked.all(
    asked => saved.limits.any((_, it) => it.discipline == asked and it.wording == saved.wording)
  )
}

pub fn Change.only_narrows(self) -> Bool {
  last = @before.agreement else return true
  if @after.agreement is none { return false }
  next = @new_step() else return true
  last.is_reopened or (is_inside(next, last.range) and next != last.range)
}

// All that anyone else can do to it is reopen it, by limits that exclude part of it.
pub fn Change.only_lead_agrees(self) -> Bool {
  if @author.role is :lead or @after.agreement == @before.agreement { return true }
  last = @before.agreement else return false
  @after.agreement == reopened(last) and not @new_limits_hold(last.range)
}

pub fn Change.only_reopens(self) -> Bool { @after.agreement == @before.agreement.map(reopened) }

pub fn Change.reopens_if_excluded(self) -> Bool {
  agreed = @after.agreement else return true
  agreed.is_reopened or @new_limits_hold(agreed.range)
}

// This is the harm that the other rules are there to prevent. A dimension starts out sound, so it
// always is.
pub fn Change.stays_sound(self) -> Bool { is_sound(@after) or not is_sound(@before) }

// Whether it shows as agreed only values that everyone can accept.
fn is_sound(saved: Dimension) -> Bool {
  agreed = saved.agreement else return true
  agreed.is_reopened or every _, it in saved.limits { is_inside(agreed.range, it.position.range) }
}

// The range that has been agreed, if anything has been done to the agreement but reopen it.
fn Change.new_step(self) -> Range? {
  agreed = try @after.agreement
  last = @before.agreement else return agreed.range
  if agreed == last or agreed == reopened(last) { none } else { agreed.range }
}

fn Change.new_limits_hold(self, agreed: Range) -> Bool {
  every id, limits in @after.limits {
    @before.limits.get(id) == limits or is_inside(agreed, limits.position.range)
  }
}

// ## The history

// Whether `entry` tells all that was done to a dimension, and nothing that wasn't.
pub fn describes(entry: Entry, before: Dimension?, after: Dimension?) -> Bool {
  now = after else return false
  start = before else return entry.event is :added and entry.knock_on is none
  was = knocked_on(start, entry.knock_on) else return false
  if entry.event is :knocked_on { return entry.knock_on is not none and now == was }
  if entry.event is :brought_back(comeback) { return tells_comeback(comeback, was, now) }
  replayed(was, entry) == now and (now != was or entry.event is :commented(_))
}

// What `knock_on` says became of a dimension, or none if it's wrong about how that was.
pub fn knocked_on(was: Dimension, knock_on: KnockOn?) -> Dimension? {
  match knock_on {
    none => was
    some(:reopened(_, range)) => {
      last = try was.agreement
      if last.is_reopened or last.range != range { return none }
      Dimension { ..was, agreement: reopened(last) }
    }
    some(:reworded(earlier, part_wordings)) => {
      if was.part_wordings != earlier or part_wordings == earlier { return none }
      Dimension {
        ..was,
        wording: try was.wording.checked_add(1),
        part_wordings,
        agreement: was.agreement.map(reopened),
      }
    }
  }
}

// What `entry` says became of a dimension, or none if it's wrong about how that was.
fn replayed(was: Dimension, entry: Entry) -> Dimension? {
  var now = copy was
  match entry.event {
    :added | :edited(_) | :brought_back(_) | :knocked_on => return none
    :revised(earlier, details) => {
      if was.details != earlier or rewords(earlier, details) { return none }
      now.details = details
    }
    :reworded(earlier, details, range) => {
      if was.details != earlier or not rewords(earlier, details) { return none }
      if range != (if was.agreement?.is_reopened == false { was.agreement?.range } else { none }) {
        return none
      }

      now.details = details
      now.wording = try was.wording.checked_add(1)
      now.agreement = was.agreement.map(reopened)
    }
    :archived => now.is_archived = true
    :restored => now.is_archived = false
    :stated(statement) => {
      if range_of(was, entry.author_id) != statement.earlier { return none }
      spoke_for = was.limits.get(entry.author_id)?.discipline else statement.discipline
      if (statement.moved_from else statement.discipline) != spoke_for { return none }
      if statement.moved_from == statement.discipline { return none }
      spoke_of = was.limits.get(entry.author_id)?.wording else was.wording
      if statement.confirms != (spoke_of != was.wording) { return none }
      now.limits[entry.author_id] = Limits {
        discipline: statement.discipline,
        position: statement.position,
        stated_at: entry.at,
        wording: was.wording,
      }

      _ = now.set_aside.swap_remove(entry.author_id)
      if statement.reopened is some(range) {
        last = try was.agreement
        if last.is_reopened or last.range != range { return none }
        now.agreement = reopened(last)
      }
    }
    :withdrew(range) => {
      if range_of(was, entry.author_id) != range { return none }
      _ = now.limits.swap_remove(entry.author_id)
    }
    :replaced(_, range) => {
      leaver_id = try entry.leaver_id
      if range_of(was, leaver_id) != range { return none }
      now.set_aside[leaver_id] = try now.limits.swap_remove(leaver_id)
    }
    :agreed(step, range) => {
      if step - 1 != (was.agreement?.step else 0) { return none }
      now.agreement = Agreement { range, step }
    }
    :reopened(_) => now.agreement = reopened(try was.agreement)
    :commented(_) => {}
  }

  now
}

pub fn tells_comeback(comeback: Comeback, was: Dimension, now: Dimension) -> Bool {
  back = comeback.limits
  have_moved = every id, limits in back {
    was.set_aside.get(id) == limits and now.limits.get(id) == limits and not now.set_aside.has(id)
  }

  is_excluded = was.agreement is some(last)
    and not last.is_reopened
    and any _, limits in back { not is_inside(last.range, limits.position.range) }

  expected = Dimension {
    ..was,
    limits: now.limits,
    set_aside: now.set_aside,
    agreement: if is_excluded { was.agreement.map(reopened) } else { was.agreement },
    is_archived: false,
  }

  not back.is_empty()
    and have_moved
    and differ_only_at(back, was.limits, now.limits)
    and differ_only_at(back, was.set_aside, now.set_aside)
    and now == expected
    and comeback.reopened == (if is_excluded { was.agreement?.range } else { none })
    and comeback.by_restoring == was.is_archived
}

fn differ_only_at(ids: Map<Text, Limits>, was: Map<Text, Limits>, now: Map<Text, Limits>) -> Bool {
  was.all((id, limits) => ids.has(id) or now.get(id) == limits)
    and now.all((id, limits) => ids.has(id) or was.get(id) == limits)
}

pub fn may_comment(author: Author, saved: Dimension?) -> Bool {
  saved?.is_archived == false and (author.role is :lead or author.role.discipline is not none)
}

fn range_of(saved: Dimension, specialist_id: Str) -> Range? {
  saved.limits.get(specialist_id)?.position.range
}

// ## Helpers

fn reopened(agreed: Agreement) -> Agreement { Agreement { ..agreed, is_reopened: true } }

pub fn is_inside(inner: Range, outer: Range) -> Bool {
  outer.low <= inner.low and inner.high <= outer.high
}
