// Reading dimensions, and what the lead does to the list of them.
import calls { Edit }
import server/backend { Tx, User }
import server/private_rows { Private }
import ../share/names
import ../share/roles { Role }
import ../share/spans { fewest_parts, most_parts }
import ./access { Teammate }
import ./dimension { Dimension, Part, Unit }
import ./event { Entry, Event, KnockOn }
import ./handover
import ./knock_ons
import ./rules
import ./state { State, team_id }
import ./summary { Summary, summarize }

pub type Details = dimension.Details

export query list(user: User, db: State) -> List<Summary> {
  claim succeeds == (roles.with_rank(user.role) is not :waiting)
  claim if succeeds {
    every shown in result {
      db.saved(shown.id) is some(it) and shown.is_true_to(db, user.id, it)
    }
  }

  claim if succeeds {
    every id: Text {
      db.saved(id) is none or any shown in result { shown.id == id }
    }
  }

  viewer = access.viewer(user)
  viewer.dimensions(db).map(((id, saved)) => summarize(db, viewer, id, saved))
}

export query one(user: User, db: State, id: Text) -> Summary {
  claim succeeds == (roles.with_rank(user.role) is not :waiting and db.saved(id) is not none)
  claim if succeeds and db.saved(id) is some(it) {
    result.id == id and result.is_true_to(db, user.id, it)
  }

  viewer = access.viewer(user)
  summarize(db, viewer, id, viewer.dimension(db, id))
}

// Returns the new dimension's id.
export mutation add(edit db: State, edit tx: Tx, details: Details, unit: Unit) -> Text {
  spec is_lead = old tx.role == Role.lead.rank
  spec is_free = every other_id: Text { not rules.goes_by((old db).saved(other_id), details.name) }
  claim if is_lead and is_free { succeeds }
  claim if succeeds { db.saves_only(old db, result, Dimension { details, unit }) }

  lead = access.writer(tx, :manage)
  insert(edit db, edit tx, lead, Dimension { details, unit })
}

// Returns the new stack-up's id.
export mutation add_stack_up(
  edit db: State,
  edit tx: Tx,
  details: Details,
  unit: Unit,
  parts: List<Part>,
) -> Text {
  lead = access.writer(tx, :manage)
  check_parts(db, lead, parts)
  part_wordings = parts.map(part => lead.linked(db, part.id).wording)
  insert(edit db, edit tx, lead, Dimension { details, unit, parts, part_wordings })
}

fn check_parts(db: State, lead: Teammate, parts: [Part]) {
  if not (fewest_parts <= parts.size <= most_parts) {
    fail calls.invalid("A stack-up has two to six parts.")
  }

  for i, part in parts {
    found = lead.dimension(db, part.id)
    if found.is_archived {
      fail calls.invalid("{found.title()} is archived, so it can't be a part.")
    }

    if found.is_stack_up() {
      fail calls.invalid("{found.title()} is a stack-up, so it can't be a part.")
    }

    if parts[..i].any(it => it.id == part.id) {
      fail calls.invalid("{found.title()} can only be a part once.")
    }
  }
}

fn insert(edit db: State, edit tx: Tx, lead: Teammate, take added: Dimension) -> Text {
  id = tx.new_id()
  check_name_is_free(db, lead, id, added.details.name, field: "details.name")
  db.dimensions.insert(id, Private(team_id, added))
  db.record(edit tx, id, :added)
  id
}

export mutation update(edit db: State, edit tx: Tx, id: Text, change: Edit<Details>) -> Details {
  spec found = (old db).active(id)
  spec is_lead = old tx.role == Role.lead.rank
  claim if found is some(it) and change.over(it.details) returns typed {
    if succeeds {
      result == typed
        and db.saved(id) is some(edited)
        and db.dimensions.differs_only_at((old db).dimensions, id)
        and if rules.rewords(it.details, typed) {
          edited == Dimension {
            ..it,
            details: typed,
            agreement: edited.agreement,
            wording: edited.wording,
          } and edited.standing_range() is none
        } else {
          edited == Dimension { ..it, details: typed }
        }
    } else {
      not is_lead or not (old db).is_name_free(id, typed.name)
    }
  } else {
    fails
  }

  // `State.rules` asks these of every mutation, but its proof for this one needs the help.
  claim if succeeds { db.has_true_new_entries(old db) }
  claim if succeeds {
    db.has_signed_new_entries(old db, old tx.user_id, old tx.now)
  }

  lead = access.writer(tx, :manage)
  var saved = lead.active_dimension(db, id)
  details = change.over(saved.details)
  if details == saved.details { return details }

  check_name_is_free(db, lead, id, details.name, field: "change.name")
  (earlier, standing) = (copy saved.details, saved.standing_range())
  is_reworded = saved.set_details(details)
  event: Event = if is_reworded {
    :reworded(earlier, details, standing)
  } else {
    :revised(earlier, details)
  }

  prove rules.describes(Entry { author_id: tx.user_id, at: tx.now, event }, found, saved)
  rewordings: Map<Text, KnockOn> = if is_reworded {
    rewordings_by(db, lead, id, saved.wording)
  } else {
    Map()
  }

  knock_ons.save(edit db, edit tx, lead, id, saved, event, rewordings)
  details
}

// By the stack-up's id. One that's archived catches up when it's restored.
fn rewordings_by(db: State, lead: Teammate, part_id: Str, wording: Int) -> Map<Text, KnockOn> {
  in_use = lead.stack_ups_of(db, part_id).filter(it => not it.saved.is_archived)
  Map.of(in_use, it => (it.id, it.rewording_by(part_id, wording)))
}

export mutation set_archived(edit db: State, edit tx: Tx, id: Text, is_archived: Bool) {
  spec found = (old db).saved(id)
  spec is_lead = old tx.role == Role.lead.rank
  claim if is_lead
      and found is some(it)
      and (is_archived or (old db).is_name_free(id, it.details.name)) {
    succeeds
  }

  // Nothing else changes, except that restoring it brings back the limits of whoever has returned.
  claim if succeeds and found is some(it) and it.is_archived and not is_archived {
    db.active(id) is some(restored) and handover.is_comeback(it, restored, (old tx).members)
  } else if succeeds {
    found is some(it) and db.saved(id) == Dimension { ..it, is_archived }
  }

  claim db.dimensions.differs_only_at((old db).dimensions, id)

  // `State.rules` asks these of every mutation, but its proof for this one needs the help.
  claim identical(tx.members, old tx.members)
  claim if succeeds { db.has_true_new_entries(old db) }
  claim if succeeds { db.has_no_new_comments(old db) }

  lead = access.writer(tx, :manage)
  var saved = lead.dimension(db, id)
  if saved.is_archived == is_archived { return }

  var event = Event.archived
  var rewording: KnockOn? = none
  if is_archived {
    check_stack_ups_are_archived(db, lead, id)
  } else {
    check_parts_are_restored(db, lead, saved.parts)
    check_name_is_free(db, lead, id, saved.details.name)
    rewording = lead.with_parts(db, id, saved).missed_rewording()
    knock_ons.apply(edit saved, rewording)
    event =
      handover.bring_back(edit saved, tx.members).map(it => Event.brought_back(it)) else :restored
  }

  saved.is_archived = is_archived
  reopenings = lead.with_parts(db, id, saved).reopenings()
  knock_ons.save(edit db, edit tx, lead, id, saved, event, reopenings, own: rewording)
}

fn check_stack_ups_are_archived(db: State, lead: Teammate, part_id: Str) {
  for id in db.stack_up_ids(part_id) {
    found = lead.linked(db, id)
    if not found.is_archived {
      fail calls.invalid("This is a part of {found.title()}, so archive that first.")
    }
  }
}

fn check_parts_are_restored(db: State, lead: Teammate, parts: [Part]) {
  for part in parts {
    found = lead.linked(db, part.id)
    if found.is_archived {
      fail calls.invalid("Its part {found.title()} is archived, so restore that first.")
    }
  }
}

fn check_name_is_free(db: State, lead: Teammate, id: Str, name: Str, field: Str? = none) {
  // A name is refused only if it's really in use.
  claim succeeds == db.is_name_free(id, name)

  wanted = names.key(name)
  for (other_id, other) in lead.dimensions(db) {
    if other_id != id and not other.is_archived and names.key(other.details.name) == wanted {
      fail calls.invalid("There's already a dimension called {other.details.name}.", field: field)
    }
  }
}
