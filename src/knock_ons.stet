// Saves a change to one dimension together with what it does to others.
import server/backend { Tx }
import ../share/event { Entry, Event, KnockOn }
import ./access { Teammate }
import ./claim_words { breaks, has_one_more_entry, has_part, has_true_causes, is_untouched }
import ./dimension { Dimension }
import ./proof_help
import ./rules
import ./state { State }

// ## Finding them

// The parts that `whole` reopens once it's saved under `id`, by their ids.
pub fn reopenings(db: State, author: Teammate, id: Text, whole: Dimension) -> Map<Text, KnockOn> {
  claim every part_id: Text {
    result.has(part_id) == (breaks(db, whole) and has_part(whole, part_id))
  }

  claim every part_id, reopening in result {
    db.active(part_id)?.parts.size == 0
      and db.agreed(part_id) is some(range)
      and reopening == KnockOn.reopened(id, range)
  }

  found = author.with_parts(db, id, whole)
  proof proof_help.is_judged_as_saved(db, whole, found.parts)
  if whole.is_archived or found.excess() is none { return Map() }
  Map.of(found.parts, part => (part.id, KnockOn.reopened(id, part.range else panic("it's agreed"))))
}

// The stack-ups that a part's new `wording` rewords, by their ids. One that's archived catches up
// when it's restored.
pub fn rewordings(db: State, lead: Teammate, part_id: Text, wording: Int) -> Map<Text, KnockOn> {
  claim every id: Text { result.has(id) == has_part(db.active(id), part_id) }
  claim not result.has(part_id)
  claim every id, rewording in result { proof_help.takes_in(db, id, rewording, part_id, wording) }

  var found = Map<Text, KnockOn>()
  for whole in lead.stack_ups_of(db, part_id) {
    if whole.saved.is_archived { continue }
    taken = whole.parts.map(it => if it.id == part_id { wording } else { it.wording })
    if taken == whole.saved.part_wordings { panic("a stack-up is never ahead of its part") }
    found[whole.id] = :reworded(whole.saved.part_wordings, taken)
  }

  found
}

// ## Saving them

pub fn apply(edit saved: Dimension, knock_on: KnockOn?) {
  claim if proof_help.suits(old saved, knock_on) {
    identical(rules.knocked_on(old saved, knock_on), some(saved))
  }

  match knock_on {
    none => {}
    some(:reopened(_, _)) => saved.reopen()
    some(:reworded(_, part_wordings)) => {
      saved.count_rewording()
      saved.part_wordings = part_wordings
    }
  }
}

// `others` is by the id of each other dimension that changes. `own` is one that has been applied to
// `changed`.
pub fn save(
  edit db: State,
  edit tx: Tx,
  author: Teammate,
  id: Text,
  changed: Dimension,
  event: Event,
  others: Map<Text, KnockOn>,
  own: KnockOn? = none,
) {
  spec entry = Entry { author_id: old tx.user_id, at: old tx.now, event, knock_on: own }
  proved require rules.describes(entry, db.saved(id), changed) and event is not :commented(_)
  proved require own is not some(:reopened(_, _)) and not others.has(id)
  proved require every other_id, it in others {
    db.saved(other_id) is some(other) and proof_help.suits(other, it)
  }

  proved require every other_id, it in others {
    if it is :reopened(cause, _) {
      cause == id and breaks(db, changed) and has_part(changed, other_id)
    }
  }

  claim identical(db.saved(id), some(changed)) and has_one_more_entry(db, old db, id)
  claim every other_id: Text {
    other_id == id or proof_help.has_taken(db, old db, other_id, others.get(other_id))
  }

  claim proof_help.is_well_recorded(db, old db, old tx.user_id, old tx.now)
    and has_true_causes(old db, db)
  claim identical(tx.members, old tx.members)

  db.save(edit tx, id, changed, event, knock_on: own)
  for other_id, knock_on in others {
    invariant identical(db.saved(id), some(changed)) and has_one_more_entry(db, old db, id)
    invariant every it: Text {
      it == id
        or proof_help.has_taken(db, old db, it, if _rest.has(it) { none } else { others.get(it) })
    }

    invariant proof_help.is_well_recorded(db, old db, old tx.user_id, old tx.now)
      and has_true_causes(old db, db)
    invariant identical(tx.members, old tx.members)

    prove is_untouched(db, old db, other_id)
    save_other(edit db, edit tx, author, other_id, knock_on)
  }
}

fn save_other(edit db: State, edit tx: Tx, author: Teammate, id: Text, knock_on: KnockOn) {
  proved require db.saved(id) is some(it) and proof_help.suits(it, knock_on)
  claim proof_help.has_taken(db, old db, id, knock_on)
  claim every other_id: Text { other_id == id or is_untouched(db, old db, other_id) }
  claim proof_help.is_well_recorded(db, old db, old tx.user_id, old tx.now)
  claim proof_help.records_only(db, old db, id, knock_on)
  claim identical(tx.members, old tx.members)

  var saved = author.linked(db, id)
  apply(edit saved, knock_on)
  db.save(edit tx, id, saved, :knocked_on, knock_on: knock_on)
}
