// Reading dimensions, and what the lead does to the list of them.
import calls { Edit }
import server/backend { Tx, User }
import server/members { Members }
import server/private_rows { Private }
import ../share/details { Details }
import ../share/event { Entry, Event, KnockOn }
import ../share/names
import ../share/roles { Role }
import ../share/spans { fewest_parts, most_parts }
import ./access { Teammate }
import ./claim_words {
  has_one_more_entry, has_part, is_comeback, is_name_free, is_up_to_date, may_add_up,
  reopens_just_its_parts, rewords_just_its_stack_ups, saves_only,
}
import ./comeback
import ./dimension { Dimension, Part, Unit }
import ./knock_ons
import ./proof_help
import ./rules
import ./state { State, team_id }
import ./summary { Summary, summarize }

export query list(user: User, db: State) -> List<Summary> {
  claim succeeds == (roles.with_rank(user.role) is not :waiting)
  claim if succeeds {
    every shown in result {
      db.saved(shown.id) is some(it) and shown.is_true_to(db, user.id, it)
    }
  }

  claim if succeeds {
    every id: Text {
      db.saved(id) is none or any shown in result { shown.id == id }
    }
  }

  viewer = access.viewer(user)
  viewer.dimensions(db).map(((id, saved)) => summarize(db, viewer, id, saved))
}

export query one(user: User, db: State, id: Text) -> Summary {
  claim succeeds == (roles.with_rank(user.role) is not :waiting and db.saved(id) is not none)
  claim if succeeds and db.saved(id) is some(it) {
    result.id == id and result.is_true_to(db, user.id, it)
  }

  viewer = access.viewer(user)
  summarize(db, viewer, id, viewer.dimension(db, id))
}

// Returns the new dimension's id.
export mutation add(edit db: State, edit tx: Tx, details: Details, unit: Unit) -> Text {
  spec is_lead = old tx.role == Role.lead.rank
  spec is_free = every other_id: Text { not rules.goes_by((old db).saved(other_id), details.name) }
  claim if is_lead and is_free { succeeds }
  claim if succeeds { saves_only(db, old db, result, Dimension { details, unit }) }

  lead = access.writer(tx, :manage)
  insert(edit db, edit tx, lead, Dimension { details, unit })
}

// Returns the new stack-up's id.
export mutation add_stack_up(
  edit db: State,
  edit tx: Tx,
  details: Details,
  unit: Unit,
  parts: List<Part>,
) -> Text {
  spec is_lead = old tx.role == Role.lead.rank
  spec is_free = every other_id: Text { not rules.goes_by((old db).saved(other_id), details.name) }
  claim if is_lead and is_free and may_add_up(old db, parts) { succeeds }
  claim if succeeds {
    db.saved(result) is some(it) and saves_only(db, old db, result, Dimension {
      details,
      unit,
      parts,
      part_wordings: it.part_wordings,
    })
  }

  claim if succeeds { may_add_up(db, parts) and is_up_to_date(db, result) }

  claim if succeeds { proof_help.has_true_new_entries(db, old db) }

  lead = access.writer(tx, :manage)
  check_parts(db, lead, parts)
  part_wordings = parts.map(part => lead.linked(db, part.id).wording)
  insert(edit db, edit tx, lead, Dimension { details, unit, parts, part_wordings })
}

fn check_parts(db: State, lead: Teammate, parts: [Part]) {
  claim succeeds == may_add_up(db, parts)

  if not (fewest_parts <= parts.size <= most_parts) {
    fail calls.invalid("A stack-up has two to six parts.")
  }

  for i, part in parts {
    found = lead.dimension(db, part.id)
    if found.is_archived {
      fail calls.invalid("{found.title()} is archived, so it can't be a part.")
    }

    if found.is_stack_up() {
      fail calls.invalid("{found.title()} is a stack-up, so it can't be a part.")
    }

    if parts[..i].any(it => it.id == part.id) {
      fail calls.invalid("{found.title()} can only be a part once.")
    }
  }
}

fn insert(edit db: State, edit tx: Tx, lead: Teammate, take added: Dimension) -> Text {
  id = tx.new_id()
  check_name_is_free(db, lead, id, added.details.name, field: "details.name")
  db.dimensions.insert(id, Private(team_id, added))
  db.record(edit tx, id, :added)
  id
}

export mutation update(edit db: State, edit tx: Tx, id: Text, change: Edit<Details>) -> Details {
  spec found = (old db).active(id)
  spec is_lead = old tx.role == Role.lead.rank
  claim if found is some(it) and change.over(it.details) returns typed {
    if succeeds {
      result.is_edit_of(it.details, typed)
        and db.saved(id) is some(edited)
        and rewords_just_its_stack_ups(db, old db, id)
        and if rules.rewords(it.details, result) {
          identical(edited, Dimension {
            ..claim_words.reopened(it),
            details: result,
            wording: edited.wording,
          }) and edited.wording == it.wording + 1
        } else {
          identical(edited, Dimension { ..it, details: result })
        }
    } else {
      not is_lead or not is_name_free(old db, id, typed.name)
    }
  } else {
    fails
  }

  claim if succeeds {
    is_lead and (found?.details == result or is_name_free(db, id, result.name))
  }

  claim proof_help.keeps_rules(db, old db, old tx.user_id, old tx.now, id)
  claim every other_id: Text {
    other_id == id or proof_help.only_takes_in((old db).saved(other_id), db.saved(other_id))
  }

  lead = access.writer(tx, :manage)
  var saved = lead.active_dimension(db, id)
  details = saved.details.edited_to(change.over(saved.details))
  if details == saved.details { return details }

  check_name_is_free(db, lead, id, details.name, field: "change.name")
  (earlier, standing) = (copy saved.details, saved.standing_range())
  is_reworded = saved.set_details(details)
  event: Event = if is_reworded {
    :reworded(earlier, details, standing)
  } else {
    :revised(earlier, details)
  }

  prove rules.describes(Entry { author_id: tx.user_id, at: tx.now, event }, found, saved)
  rewordings: Map<Text, KnockOn> = if is_reworded {
    knock_ons.rewordings(db, lead, id, saved.wording)
  } else {
    Map()
  }

  knock_ons.save(edit db, edit tx, lead, id, saved, event, rewordings)
  proof if is_reworded {
    proof_help.rewordings_catch_up(db, old db, id, saved.wording, rewordings)
  }

  details
}

export mutation set_archived(edit db: State, edit tx: Tx, id: Text, is_archived: Bool) {
  spec found = (old db).saved(id)
  spec is_lead = old tx.role == Role.lead.rank
  spec may_archive = every other_id: Text { not has_part((old db).active(other_id), id) }
  spec may_restore = found is some(it)
    and is_name_free(old db, id, it.details.name)
    and every part in it.parts { (old db).active(part.id) is not none }
  claim if is_lead and found is not none and (if is_archived { may_archive } else { may_restore }) {
    succeeds
  }

  claim if succeeds and found?.is_archived != is_archived {
    if is_archived { may_archive } else { may_restore }
  }

  // Nothing else changes, except that restoring it brings back the limits of whoever has returned.
  // A stack-up then also takes in its parts' rewordings, and may reopen them.
  claim if succeeds and found is some(it) and it.is_archived and not is_archived {
    db.active(id) is some(restored)
      and is_restored(it, restored, (old tx).members)
      and is_up_to_date(db, id)
      and reopens_just_its_parts(db, old db, id)
  } else {
    db.dimensions.differs_only_at((old db).dimensions, id)
      and (fails
        or (found is some(it) and identical(db.saved(id), some(Dimension { ..it, is_archived }))))
  }

  claim if succeeds { is_lead }
  claim identical(tx.members, old tx.members)
  claim proof_help.keeps_rules(db, old db, old tx.user_id, old tx.now, id)

  lead = access.writer(tx, :manage)
  saved = lead.dimension(db, id)
  if saved.is_archived == is_archived { return }

  if is_archived {
    check_stack_ups_are_archived(db, lead, id)
    db.save(edit tx, id, Dimension { ..saved, is_archived }, :archived)
  } else {
    check_parts_are_restored(db, lead, saved.parts)
    check_name_is_free(db, lead, id, saved.details.name)
    restore(edit db, edit tx, lead, id, saved)
  }
}

fn restore(edit db: State, edit tx: Tx, lead: Teammate, id: Text, archived: Dimension) {
  proved require identical(db.saved(id), some(archived)) and archived.is_archived
  claim db.active(id) is some(restored) and is_restored(archived, restored, (old tx).members)
  claim is_up_to_date(db, id) and has_one_more_entry(db, old db, id)
  claim reopens_just_its_parts(db, old db, id) and not has_part(archived, id)
  claim identical(tx.members, old tx.members)
  claim proof_help.keeps_rules(db, old db, old tx.user_id, old tx.now, id)

  var saved = copy archived
  rewording = lead.with_parts(db, id, archived).missed_rewording()
  knock_ons.apply(edit saved, rewording)
  event: Event =
    comeback.bring_back(edit saved, tx.members).map(it => Event.brought_back(it)) else :restored
  saved.is_archived = false
  reopenings = knock_ons.reopenings(db, lead, id, saved)
  knock_ons.save(edit db, edit tx, lead, id, saved, event, reopenings, own: rewording)
}

// Whether `now` is `was` with the limits of whoever has returned, and reworded if a part has been.
spec fn is_restored(was: Dimension, now: Dimension, accounts: Members) -> Bool {
  if now.part_wordings == was.part_wordings {
    return is_comeback(was, now, accounts)
      and if rules.sets_aside_only_leavers(was, accounts) {
        identical(now, Dimension { ..was, is_archived: false })
      } else {
        any holder_id, _ in was.set_aside { not now.set_aside.has(holder_id) }
      }
  }

  reworded = Dimension {
    ..claim_words.reopened(was),
    wording: now.wording,
    part_wordings: now.part_wordings,
  }

  now.wording == was.wording + 1 and is_comeback(reworded, now, accounts)
}

fn check_stack_ups_are_archived(db: State, lead: Teammate, part_id: Str) {
  claim succeeds == every id: Text { not has_part(db.active(id), part_id) }

  for id in db.stack_up_ids(part_id) {
    found = lead.linked(db, id)
    if not found.is_archived {
      fail calls.invalid("This is a part of {found.title()}, so archive that first.")
    }
  }
}

fn check_parts_are_restored(db: State, lead: Teammate, parts: [Part]) {
  for part in parts {
    found = lead.linked(db, part.id)
    if found.is_archived {
      fail calls.invalid("Its part {found.title()} is archived, so restore that first.")
    }
  }
}

fn check_name_is_free(db: State, lead: Teammate, id: Str, name: Str, field: Str? = none) {
  // A name is refused only if it's really in use.
  claim succeeds == is_name_free(db, id, name)

  wanted = names.key(name)
  for (other_id, other) in lead.dimensions(db) {
    if other_id != id and not other.is_archived and names.key(other.details.name) == wanted {
      fail calls.invalid("There's already a dimension called {other.details.name}.", field: field)
    }
  }
}
