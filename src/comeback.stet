// Brings back limits that were set aside, once their holder is in their discipline again.
import server/backend { Tx }
import server/members { Members }
import ../share/event { Comeback, KnockOn }
import ../share/positions { Limits }
import ../share/roles
import ./access { Teammate }
import ./claim_words { is_comeback, is_untouched, only_comes_back, overlooks_nobody }
import ./dimension { Dimension }
import ./handover { has_left }
import ./knock_ons
import ./proof_help
import ./rules
import ./state { State }

// Call this in any change that may put someone back in their discipline, after editing their
// account.
pub fn bring_back_everywhere(edit db: State, edit tx: Tx) {
  claim if succeeds { overlooks_nobody(db, tx.members) }
  claim every id: Text { only_comes_back(db, old db, id, tx.members) }
  claim if succeeds { roles.with_rank(old tx.role) is :lead }
  claim identical(tx.members, old tx.members)
  claim proof_help.keeps_rules_everywhere(db, old db, old tx.user_id, old tx.now)

  lead = access.writer(tx, :manage)
  reopenings = reopenings_due(db, lead, tx.members)
  ids = db.dimensions.keys_in(:all)
  for done, id in ids {
    invariant identical(tx.members, old tx.members)
    invariant proof_help.has_brought_back(db, old db, tx.members, reopenings, ids, done)
    invariant proof_help.is_well_recorded(db, old db, old tx.user_id, old tx.now)

    bring_back_on(edit db, edit tx, lead, id, reopenings.get(id))
  }

  proof proof_help.reopenings_were_right(db, old db, tx.members, reopenings)
}

// ## What stack-ups reopen

// The parts that limits returning to stack-ups reopen. This comes before any edit, so that each
// stack-up is judged by what was agreed before the save.
fn reopenings_due(db: State, lead: Teammate, accounts: Members) -> Map<Text, KnockOn> {
  claim every part_id, reopening in result { proof_help.is_due(db, accounts, part_id, reopening) }
  claim every id: Text {
    every part_id: Text {
      if proof_help.would_reopen(db, accounts, id, part_id) { result.has(part_id) }
    }
  }

  var due = Map<Text, KnockOn>()
  all = lead.dimensions(db)
  for done, (id, saved) in all {
    invariant every part_id, reopening in due {
      proof_help.is_due(db, accounts, part_id, reopening)
    }

    invariant every i in 0..done {
      every part_id: Text {
        if proof_help.would_reopen(db, accounts, all[i].0, part_id) { due.has(part_id) }
      }
    }

    add_all(edit due, reopenings_by(db, lead, accounts, id, saved))
  }

  due
}

fn add_all(edit due: Map<Text, KnockOn>, more: Map<Text, KnockOn>) {
  claim every id: Text {
    due.get(id) == if more.has(id) { more.get(id) } else { (old due).get(id) }
  }

  for id, knock_on in more { due[id] = knock_on }
}

fn reopenings_by(
  db: State,
  lead: Teammate,
  accounts: Members,
  id: Text,
  saved: Dimension,
) -> Map<Text, KnockOn> {
  proved require identical(db.saved(id), some(saved))
  claim every part_id: Text {
    result.has(part_id) == proof_help.would_reopen(db, accounts, id, part_id)
  }

  claim every part_id, reopening in result { proof_help.is_due(db, accounts, part_id, reopening) }

  limits = returning(saved, accounts)
  if limits.is_empty() { return Map() }
  knock_ons.reopenings(db, lead, id, Dimension { ..saved, limits })
}

// ## One dimension

fn bring_back_on(edit db: State, edit tx: Tx, lead: Teammate, id: Text, reopening: KnockOn?) {
  proved require if reopening is some(it) {
    db.active(id) is not none and it is :reopened(_, range) and db.agreed(id) == range
  }

  claim identical(tx.members, old tx.members)
  claim every other_id: Text { other_id == id or is_untouched(db, old db, other_id) }
  claim proof_help.is_dealt_with(db, old db, id, tx.members, reopening)
  claim proof_help.records_only(db, old db, id, reopening)
  claim if db.active(id) is some(it) { rules.sets_aside_only_leavers(it, tx.members) }
  claim proof_help.is_well_recorded(db, old db, old tx.user_id, old tx.now)

  var saved = lead.linked(db, id)
  if saved.is_archived { return }
  spec start = if reopening is not none { claim_words.reopened(saved) } else { saved }
  knock_ons.apply(edit saved, reopening)
  prove identical(saved, start)
  if bring_back(edit saved, tx.members) is some(comeback) {
    db.save(edit tx, id, saved, :brought_back(comeback), knock_on: reopening)
  } else if reopening is not none {
    db.save(edit tx, id, saved, :knocked_on, knock_on: reopening)
  }
}

// Puts back in force the limits of everyone who has returned. Returns none if nobody has.
pub fn bring_back(edit saved: Dimension, accounts: Members) -> Comeback? {
  claim is_comeback(old saved, saved, accounts) and saved.is_archived == old saved.is_archived
  claim rules.sets_aside_only_leavers(saved, accounts)
  claim (result is none) == rules.sets_aside_only_leavers(old saved, accounts)
  claim if result is some(comeback) {
    rules.tells_comeback(comeback, old saved, Dimension { ..saved, is_archived: false })
  } else {
    identical(saved, old saved)
  }

  due = returning(saved, accounts)
  if due.is_empty() { return none }

  standing = saved.standing_range()
  saved.bring_back(due)
  reopened = if saved.standing_range() is none { standing } else { none }
  Comeback { limits: due, reopened, by_restoring: saved.is_archived }
}

fn returning(saved: Dimension, accounts: Members) -> Map<Text, Limits> {
  saved.set_aside.filter((holder_id, limits) => not has_left(accounts, holder_id, limits))
}
