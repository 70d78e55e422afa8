// Saves a change to one dimension together with what it does to others.
import server/backend { Tx }
import ../share/event { Entry, Event, KnockOn }
import ./access { Teammate }
import ./dimension { Agreement, Dimension }
import ./rules
import ./stack_up_claims {
  breaks, has_part, has_plain_parts, has_true_causes, is_judged_as_saved, is_up_to_date, overrules,
}
import ./state { State }

// ## Finding them

// The parts that `whole` reopens once it's saved under `id`, by their ids.
pub fn reopenings(db: State, author: Teammate, id: Text, whole: Dimension) -> Map<Text, KnockOn> {
  claim every part_id: Text {
    result.has(part_id) == (breaks(db, whole) and has_part(whole, part_id))
  }

  claim every part_id, reopening in result {
    db.active(part_id)?.parts.size == 0
      and db.agreed(part_id) is some(range)
      and reopening == KnockOn.reopened(id, range)
  }

  found = author.with_parts(db, id, whole)
  proof is_judged_as_saved(db, whole, found.parts)
  if whole.is_archived or found.excess() is none { return Map() }
  Map.of(found.parts, part => (part.id, KnockOn.reopened(id, part.range else panic("it's agreed"))))
}

// The stack-ups that a part's new `wording` rewords, by their ids. One that's archived catches up
// when it's restored.
pub fn rewordings(db: State, lead: Teammate, part_id: Text, wording: Int) -> Map<Text, KnockOn> {
  claim every id: Text { result.has(id) == has_part(db.active(id), part_id) }
  claim not result.has(part_id)
  claim every id, rewording in result { takes_in(db, id, rewording, part_id, wording) }

  var found = Map<Text, KnockOn>()
  for whole in lead.stack_ups_of(db, part_id) {
    if whole.saved.is_archived { continue }
    taken = whole.parts.map(it => if it.id == part_id { wording } else { it.wording })
    if taken == whole.saved.part_wordings { panic("a stack-up is never ahead of its part") }
    found[whole.id] = :reworded(whole.saved.part_wordings, taken)
  }

  found
}

spec fn takes_in(db: State, id: Text, rewording: KnockOn, part_id: Text, wording: Int) -> Bool {
  db.saved(id) is some(whole)
    and has_plain_parts(db, whole)
    and suits(whole, rewording)
    and rewording is :reworded(_, taken)
    and taken.size == whole.parts.size
    and every i, part in whole.parts {
      taken[i] == if part.id == part_id { wording } else { db.saved(part.id)?.wording }
    }
}

pub proof fn rewordings_catch_up(
  db: State,
  before: State,
  part_id: Text,
  wording: Int,
  due: Map<Text, KnockOn>,
) {
  require every id, rewording in due {
    has_part(before.saved(id), part_id) and takes_in(before, id, rewording, part_id, wording)
  }

  require db.saved(part_id)?.wording == wording and not due.has(part_id)
  require every id: Text { id == part_id or has_taken(db, before, id, due.get(id)) }
  claim every id, _ in due { is_up_to_date(db, id) }
}

// ## Saving them

pub spec fn suits(saved: Dimension, knock_on: KnockOn?) -> Bool {
  match knock_on {
    none => true
    some(:reopened(_, range)) => saved.standing_range() == range
    some(:reworded(earlier, taken)) => earlier == saved.part_wordings and taken != earlier
  }
}

pub fn apply(edit saved: Dimension, knock_on: KnockOn?) {
  claim if suits(old saved, knock_on) {
    identical(rules.knocked_on(old saved, knock_on), some(saved))
  }

  match knock_on {
    none => {}
    some(:reopened(_, _)) => saved.reopen()
    some(:reworded(_, part_wordings)) => {
      saved.count_rewording()
      saved.part_wordings = part_wordings
    }
  }
}

// `others` is by the id of each other dimension that changes. `own` is one that has been applied to
// `changed`.
pub fn save(
  edit db: State,
  edit tx: Tx,
  author: Teammate,
  id: Text,
  changed: Dimension,
  event: Event,
  others: Map<Text, KnockOn>,
  own: KnockOn? = none,
) {
  spec entry = Entry { author_id: old tx.user_id, at: old tx.now, event, knock_on: own }
  proved require rules.describes(entry, db.saved(id), changed) and event is not :commented(_)
  proved require own is not some(:reopened(_, _)) and not others.has(id)
  proved require every other_id, it in others {
    db.saved(other_id) is some(other) and suits(other, it)
  }

  proved require every other_id, it in others {
    if it is :reopened(cause, _) {
      cause == id and breaks(db, changed) and has_part(changed, other_id)
    }
  }

  claim identical(db.saved(id), some(changed)) and has_one_more_entry(db, old db, id)
  claim every other_id: Text {
    other_id == id or has_taken(db, old db, other_id, others.get(other_id))
  }

  claim is_well_recorded(db, old db, old tx.user_id, old tx.now)
  claim identical(tx.members, old tx.members)

  db.save(edit tx, id, changed, event, knock_on: own)
  for other_id, knock_on in others {
    invariant identical(db.saved(id), some(changed)) and has_one_more_entry(db, old db, id)
    invariant every it: Text {
      it == id or has_taken(db, old db, it, if _rest.has(it) { none } else { others.get(it) })
    }

    invariant db.has_true_new_entries(old db)
    invariant db.has_signed_new_entries(old db, old tx.user_id, old tx.now)
    invariant db.has_no_new_comments(old db)
    invariant has_true_causes(old db, db)
    invariant identical(tx.members, old tx.members)

    prove is_untouched(db, old db, other_id)
    save_other(edit db, edit tx, author, other_id, knock_on)
  }
}

fn save_other(edit db: State, edit tx: Tx, author: Teammate, id: Text, knock_on: KnockOn) {
  proved require db.saved(id) is some(it) and suits(it, knock_on)
  claim has_taken(db, old db, id, knock_on)
  claim every other_id: Text { other_id == id or is_untouched(db, old db, other_id) }
  claim db.has_true_new_entries(old db)
  claim db.has_signed_new_entries(old db, old tx.user_id, old tx.now)
  claim db.has_no_new_comments(old db)
  claim records_only(db, old db, id, knock_on)
  claim identical(tx.members, old tx.members)

  var saved = author.linked(db, id)
  apply(edit saved, knock_on)
  db.save(edit tx, id, saved, :knocked_on, knock_on: knock_on)
}

// ## For claims

pub spec fn is_untouched(db: State, before: State, id: Text) -> Bool {
  identical(db.dimensions.row(id), before.dimensions.row(id))
    and db.history.count_in(:under(id)) == before.history.count_in(:under(id))
    and every entry_id: Text {
      identical(db.history.row((id, entry_id)), before.history.row((id, entry_id)))
    }
}

pub spec fn has_one_more_entry(db: State, before: State, id: Text) -> Bool {
  db.history.count_in(:under(id)) == before.history.count_in(:under(id)) + 1
}

// Whether every new entry is under `id`, and has this knock-on.
pub spec fn records_only(db: State, before: State, id: Text, knock_on: KnockOn?) -> Bool {
  every key: (Text, Text) {
    identical(db.history.row(key), before.history.row(key))
      or (key.0 == id and db.entry(key.0, key.1)?.knock_on == knock_on)
  }
}

spec fn has_taken(db: State, before: State, id: Text, knock_on: KnockOn?) -> Bool {
  if knock_on is none { return is_untouched(db, before, id) }
  before.saved(id) is some(was)
    and db.saved(id) is not none
    and identical(db.saved(id), rules.knocked_on(was, knock_on))
    and has_one_more_entry(db, before, id)
}

pub spec fn is_well_recorded(db: State, before: State, author_id: Str, at: Moment) -> Bool {
  db.has_true_new_entries(before)
    and db.has_signed_new_entries(before, author_id, at)
    and db.has_no_new_comments(before)
    and has_true_causes(before, db)
}

pub spec fn reopened(saved: Dimension) -> Dimension {
  Dimension { ..saved, agreement: saved.agreement.map(it => Agreement { ..it, is_reopened: true }) }
}

// Whether all that happened beyond the dimension under `id` is that its parts were reopened, just
// if its limits now exclude a sum that was agreed.
pub spec fn reopens_just_its_parts(db: State, before: State, id: Text) -> Bool {
  every other_id: Text {
    other_id == id
      or if overrules(before, db, id, other_id) {
        before.active(other_id) is some(was)
          and identical(db.saved(other_id), some(reopened(was)))
          and has_one_more_entry(db, before, other_id)
      } else {
        is_untouched(db, before, other_id)
      }
  }
}

// The same for rewording its stack-ups, just if it was reworded itself.
pub spec fn rewords_just_its_stack_ups(db: State, before: State, id: Text) -> Bool {
  is_reworded = db.saved(id)?.wording != before.saved(id)?.wording
  every other_id: Text {
    other_id == id
      or if is_reworded and has_part(before.active(other_id), id) {
        before.saved(other_id) is some(was)
          and db.saved(other_id) is some(now)
          and identical(now, Dimension {
            ..reopened(was),
            wording: now.wording,
            part_wordings: now.part_wordings,
          })
          and now.wording == was.wording + 1
          and now.part_wordings != was.part_wordings
          and has_one_more_entry(db, before, other_id)
      } else {
        is_untouched(db, before, other_id)
      }
  }
}
