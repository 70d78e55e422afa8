// The words in which claims speak of the saved design. They read its rows through `State.saved` and
// the three methods after it. proof_help.stet has the words that only a proof needs.
import server/members { Members }
import ../share/event { Event }
import ../share/ranges { Range, Value }
import ../share/spans { least, most }
import ./dimension { Agreement, Dimension, Part }
import ./objections { allows_step }
import ./rules
import ./stack_up { NamedPart, StackUp }
import ./state { State }

// ## The design

// Whether every dimension with this name is archived, or is the one under `id`.
pub spec fn is_name_free(db: State, id: Str, name: Str) -> Bool {
  every other_id: Text {
    other_id == id or not rules.goes_by(db.saved(other_id), name)
  }
}

// Whether nobody who is in their discipline has limits set aside, unless the dimension is archived.
pub spec fn overlooks_nobody(db: State, accounts: Members) -> Bool {
  every id: Text {
    if db.active(id) is some(it) { rules.sets_aside_only_leavers(it, accounts) }
  }
}

pub spec fn reopened(saved: Dimension) -> Dimension {
  Dimension { ..saved, agreement: saved.agreement.map(it => Agreement { ..it, is_reopened: true }) }
}

// ## What a change has done

// Whether the dimension under `id` is now `expected`, and every other is as it was.
pub spec fn saves_only(db: State, before: State, id: Str, expected: Dimension?) -> Bool {
  db.saved(id) == expected and db.dimensions.differs_only_at(before.dimensions, id)
}

// Whether neither the dimension under `id` nor its history has changed.
pub spec fn is_untouched(db: State, before: State, id: Text) -> Bool {
  identical(db.dimensions.row(id), before.dimensions.row(id))
    and db.history.count_in(:under(id)) == before.history.count_in(:under(id))
    and every entry_id: Text {
      identical(db.history.row((id, entry_id)), before.history.row((id, entry_id)))
    }
}

pub spec fn has_one_more_entry(db: State, before: State, id: Text) -> Bool {
  db.history.count_in(:under(id)) == before.history.count_in(:under(id)) + 1
}

pub spec fn has_recorded(db: State, before: State, id: Text, event: Event) -> Bool {
  any entry_id: Text {
    before.entry(id, entry_id) is none and db.entry(id, entry_id)?.event == event
  }
}

// ## Stack-ups and their sums

pub spec fn has_part(whole: Dimension?, part_id: Str) -> Bool {
  whole is some(it) and any part in it.parts { part.id == part_id }
}

pub spec fn may_add_up(db: State, parts: [Part]) -> Bool {
  2 <= parts.size <= 6
    and parts.all_distinct(part => part.id)
    and every part in parts { db.active(part.id)?.parts.size == 0 }
}

// Whether it has taken in every rewording of its parts.
pub spec fn is_up_to_date(db: State, id: Str) -> Bool {
  whole = db.saved(id) else return true
  whole.part_wordings.size == whole.parts.size
    and every i, part in whole.parts { db.saved(part.id)?.wording == whole.part_wordings[i] }
}

pub spec fn are_agreed(db: State, parts: [Part]) -> Bool {
  not parts.is_empty() and every part in parts { db.agreed(part.id) is not none }
}

// In millionths.
pub spec fn lowest(db: State, parts: [Part]) -> Int {
  opaque
  parts.sum(part => least(part.factor, db.agreed(part.id)))
}

pub spec fn highest(db: State, parts: [Part]) -> Int {
  opaque
  parts.sum(part => most(part.factor, db.agreed(part.id)))
}

// The prover applies this by itself, which it can only do for a lemma beside `lowest`.
pub proof fn keeps_span(before: State, after: State, parts: [Part]) {
  about lowest(before, parts), lowest(after, parts)
  claim if every part in parts { after.agreed(part.id) == before.agreed(part.id) } {
    lowest(after, parts) == lowest(before, parts)
      and highest(after, parts) == highest(before, parts)
  }
}

// Whether these parts are all agreed, and any of their span is outside `accepted`.
pub spec fn exceed(db: State, parts: [Part], accepted: Range) -> Bool {
  are_agreed(db, parts)
    and (lowest(db, parts) < accepted.low.units * 1_000
      or accepted.high.units * 1_000 < highest(db, parts))
}

// Whether what's agreed in `db` exceeds someone's limits on a stack-up that isn't archived.
pub spec fn breaks(db: State, whole: Dimension?) -> Bool {
  whole is some(it)
    and not it.is_archived
    and any _, limits in it.limits { exceed(db, it.parts, limits.position.range) }
}

// This is what a specialist is promised, and the claims elsewhere speak only of a span's two ends.
pub proof fn every_combination_fits(
  db: State,
  parts: [Part],
  accepted: Range,
  value_of: fn(Part) -> Value,
) {
  require are_agreed(db, parts) and not exceed(db, parts, accepted)
  require every part in parts {
    db.agreed(part.id) is some(range) and range.has(value_of(part))
  }

  claim accepted.low.units * 1_000
    <= parts.sum(part => part.factor.units * value_of(part).units)
    <= accepted.high.units * 1_000

  prove every part in parts {
    least(part.factor, db.agreed(part.id))
      <= part.factor.units * value_of(part).units
      <= most(part.factor, db.agreed(part.id))
  } by {
    if db.agreed(part.id) is some(range) {
      spans.no_value_adds_more_or_less(part.factor, range, value_of(part))
    }
  }
}

// ## A stack-up that has been read

// Whether `whole` has its parts as they're saved.
pub spec fn is_read_from(db: State, saved: Dimension, parts: [NamedPart]) -> Bool {
  parts.size == saved.parts.size and every i, part in saved.parts {
    db.saved(part.id) is some(it) and parts[i].is_true_to(part, it)
  }
}

pub spec fn has_plain_parts(db: State, whole: Dimension) -> Bool {
  every part in whole.parts {
    db.saved(part.id) is some(it)
      and it.parts.is_empty()
      and (whole.is_archived or not it.is_archived)
  }
}

pub spec fn is_saved(db: State, whole: StackUp) -> Bool {
  identical(db.saved(whole.id), some(whole.saved))
    and is_read_from(db, whole.saved, whole.parts)
    and has_plain_parts(db, whole.saved)
}

pub spec fn all_allow(db: State, part_id: Str, range: Range) -> Bool {
  every id: Text {
    if has_part(db.saved(id), part_id) {
      any whole: StackUp {
        whole.id == id and is_saved(db, whole) and allows_step(whole, part_id, range)
      }
    }
  }
}

pub spec fn one_refuses(db: State, part_id: Str, range: Range) -> Bool {
  any whole: StackUp {
    is_saved(db, whole)
      and has_part(whole.saved, part_id)
      and not allows_step(whole, part_id, range)
  }
}

// ## What a change has done to stack-ups and their parts

pub spec fn breaks_no_more(before: State, after: State) -> Bool {
  every id: Text {
    not breaks(after, after.saved(id)) or breaks(before, before.saved(id))
  }
}

// Whether no part stays agreed if limits that have just come into force on it exclude their sum.
pub spec fn reopens_parts(before: State, after: State, id: Text) -> Bool {
  whole = after.active(id) else return true
  every specialist_id, limits in whole.limits {
    (before.active(id) is some(was)
        and identical(was.parts, whole.parts)
        and was.limits.get(specialist_id) == limits)
      or not exceed(before, whole.parts, limits.position.range)
      or every part in whole.parts { after.agreed(part.id) is none }
  }
}

pub spec fn overrules(before: State, after: State, stack_up_id: Text, part_id: Text) -> Bool {
  breaks(before, after.saved(stack_up_id)) and has_part(after.saved(stack_up_id), part_id)
}

pub spec fn has_true_causes(before: State, after: State) -> Bool {
  every key: (Text, Text) {
    identical(after.history.row(key), before.history.row(key))
      or if after.entry(key.0, key.1)?.knock_on is some(:reopened(cause, _)) {
        overrules(before, after, cause, key.0)
      }
  }
}

pub spec fn keeps_up(before: State, after: State, id: Text) -> Bool {
  (was, now) = (before.saved(id), after.saved(id))
  is_restored = after.active(id) is not none and before.active(id) is none
  has_taken_in = if is_restored or was?.part_wordings != now?.part_wordings {
    is_up_to_date(after, id)
  }

  has_passed_on = if was?.part_wordings == now?.part_wordings and was?.wording != now?.wording {
    every other_id: Text {
      if has_part(after.active(other_id), id) { is_up_to_date(after, other_id) }
    }
  }

  has_taken_in and has_passed_on
}

// Whether all that happened beyond the dimension under `id` is that its parts were reopened, just
// if its limits now exclude a sum that was agreed.
pub spec fn reopens_just_its_parts(db: State, before: State, id: Text) -> Bool {
  every other_id: Text {
    other_id == id
      or if overrules(before, db, id, other_id) {
        before.active(other_id) is some(was)
          and identical(db.saved(other_id), some(reopened(was)))
          and has_one_more_entry(db, before, other_id)
      } else {
        is_untouched(db, before, other_id)
      }
  }
}

// The same for rewording its stack-ups, just if it was reworded itself.
pub spec fn rewords_just_its_stack_ups(db: State, before: State, id: Text) -> Bool {
  is_reworded = db.saved(id)?.wording != before.saved(id)?.wording
  every other_id: Text {
    other_id == id
      or if is_reworded and has_part(before.active(other_id), id) {
        before.saved(other_id) is some(was)
          and db.saved(other_id) is some(now)
          and identical(now, Dimension {
            ..reopened(was),
            wording: now.wording,
            part_wordings: now.part_wordings,
          })
          and now.wording == was.wording + 1
          and now.agreement?.is_reopened != false
          and now.part_wordings != was.part_wordings
          and has_one_more_entry(db, before, other_id)
      } else {
        is_untouched(db, before, other_id)
      }
  }
}

// ## Limits that come back

// Whether `now` is `was` with the limits of everyone who has returned, and reopened if they exclude
// an agreed value.
pub spec fn is_comeback(was: Dimension, now: Dimension, accounts: Members) -> Bool {
  has_limits = every id: Text {
    if was.set_aside.get(id) is some(it) and not rules.has_left(accounts, id, it.discipline) {
      now.limits.get(id) == it and not now.set_aside.has(id)
    } else {
      now.limits.get(id) == was.limits.get(id) and now.set_aside.get(id) == was.set_aside.get(id)
    }
  }

  has_agreement = if was.agreement is some(last) {
    is_excluded = any id, it in was.set_aside {
      not rules.has_left(accounts, id, it.discipline)
        and not rules.is_inside(last.range, it.position.range)
    }

    now.agreement == Agreement { ..last, is_reopened: last.is_reopened or is_excluded }
  } else {
    now.agreement is none
  }

  // This follows from those, and saves the rules' proofs a long search.
  stays_acceptable = if now.agreement is some(agreed) and not agreed.is_reopened {
    was.agreement == agreed and every id, it in now.limits {
      was.limits.get(id) == it or rules.is_inside(agreed.range, it.position.range)
    }
  }

  has_limits
    and has_agreement
    and stays_acceptable
    and (now.details, now.unit, now.wording) == (was.details, was.unit, was.wording)
    and identical((now.parts, now.part_wordings), (was.parts, was.part_wordings))
}

// Whether that's all that has happened to the dimension under `id`, in one entry.
pub spec fn has_come_back(db: State, before: State, id: Text, accounts: Members) -> Bool {
  before.active(id) is some(was)
    and db.active(id) is some(now)
    and is_comeback(was, now, accounts)
    and has_one_more_entry(db, before, id)
}

// The same for a part that a stack-up reopened first.
pub spec fn has_come_back_reopened(db: State, before: State, id: Text, accounts: Members) -> Bool {
  before.active(id) is some(was)
    and db.active(id) is some(now)
    and is_comeback(reopened(was), now, accounts)
    and has_one_more_entry(db, before, id)
}

// Whether nothing has happened to it but a comeback, or a reopening that a stack-up had cause for.
pub spec fn only_comes_back(db: State, before: State, id: Text, accounts: Members) -> Bool {
  is_untouched(db, before, id)
    or has_come_back(db, before, id, accounts)
    or (has_come_back_reopened(db, before, id, accounts)
      and any cause: Text { overrules(before, db, cause, id) })
}
