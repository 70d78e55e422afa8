// The rules that `State.rules` applies to every change, by name and in groups. rules.stet and
// stack_up_rules.stet say what each asks. store_rules.tests and stack_up_rules.tests break each on
// purpose.
import server/private_rows { Reader }
import server/saved_state { Tx }
import ../share/names { has_direction_control }
import ../share/roles { Role }
import ./claim_words { has_true_causes, is_name_free }
import ./proof_help
import ./rules { Author, Change }
import ./stack_up_rules
import ./state { State, opened, team_id }

// The dimensions that a change has edited.
pub type Edits { before: read State, after: read State, reader: Reader, author: Author }

pub fn Edits.new(before: State, after: State, tx: Tx) -> Edits {
  from before, after

  author = Author { id: tx.user_id, role: roles.with_rank(tx.role) }
  Edits { before, after, reader: private_rows.read_as(team_id), author }
}

fn Edits.all(self, rule: fn(Change) -> Bool) -> Bool {
  @after.dimensions.all_changes(@before.dimensions, (_, old_row, new_row) => {
    before = opened(old_row, @reader) else return true
    after = opened(new_row, @reader) else return true
    rule(Change { before, after, author: @author })
  })
}

// For a rule that also looks at other dimensions. It's given the id of each that's edited or added.
fn Edits.all_in_design(self, rule: fn(State, State, Str) -> Bool) -> Bool {
  @after.dimensions.all_changes(@before.dimensions, (id, _, _) => rule(@before, @after, id))
}

// ## People's names

pub fn check_people(before: State, after: State, edit tx: Tx) {
  only_own_name =
    after.names.all_changes(before.names, (member_id, _, _) => member_id == tx.user_id)
  tx.guard_rule(
    "only a lead can set someone else's name",
    only_own_name or tx.role >= Role.lead.rank,
  )

  is_plain =
    after.names.all_changes(before.names, (_, _, name) => not has_direction_control(name else ""))
  tx.guard_rule("a name can't set the direction of the text after it", is_plain)
}

// ## Adding and naming a dimension

pub fn check_adding(edits: Edits, edit tx: Tx) {
  Edits { before, after, reader, author } = edits
  kept_rows = tx.keeps_rule(
    "a lead adds a dimension, which starts blank and is never deleted",
    after.dimensions.all_changes(before.dimensions, (_, was, now) => {
      rules.starts_blank_and_stays(opened(was, reader), opened(now, reader), author)
    }),
  )
  proved require kept_rows

  // This walks the whole table, but only for a change that takes a name.
  has_own_name = after.dimensions.all_changes(before.dimensions, (id, was, now) => {
    name = rules.newly_taken_name(opened(was, reader), opened(now, reader)) else return true
    has_no_namesake(after, id, name)
  })

  kept_names = tx.keeps_rule("dimensions that aren't archived never share a name", has_own_name)
  proved require kept_names
}

fn has_no_namesake(after: State, id: Str, name: Str) -> Bool {
  claim result == is_name_free(after, id, name)

  reader = private_rows.read_as(team_id)
  after.dimensions.all().keys().all(other_id => {
    other_id == id or not rules.goes_by(opened(after.dimensions.get(other_id), reader), name)
  })
}

// ## Editing and archiving

pub fn check_details(edits: Edits, edit tx: Tx) {
  kept_unit = tx.keeps_rule("a dimension's unit never changes", edits.all(it => it.keeps_unit()))
  proved require kept_unit

  kept_details = tx.keeps_rule(
    "only a lead edits or archives a dimension",
    edits.all(it => it.only_lead_manages()),
  )
  proved require kept_details

  kept_order = tx.keeps_rule(
    "the order of the disciplines isn't a change",
    edits.all(it => it.never_only_reorders_asked()),
  )
  proved require kept_order

  kept_archive = tx.keeps_rule(
    "an archived dimension doesn't change",
    edits.all(it => it.leaves_archived_alone()),
  )
  proved require kept_archive

  kept_wording = tx.keeps_rule(
    "no range stays agreed through a rewording",
    edits.all(it => it.starts_over_if_reworded()),
  )
  proved require kept_wording
}

// ## Limits

pub fn check_limits(edits: Edits, edit tx: Tx) {
  kept_limits = tx.keeps_rule(
    "only a specialist sets their limits",
    edits.all(it => it.only_specialist_sets_limits(tx.members)),
  )
  proved require kept_limits

  kept_removals = tx.keeps_rule(
    "only a specialist, or their successor, removes their limits",
    edits.all(it => it.only_specialist_removes_limits(tx.members)),
  )
  proved require kept_removals

  kept_aside = tx.keeps_rule(
    "replaced limits are set aside, until their holder returns or states others",
    edits.all(it => it.keeps_replaced_limits(tx.members)),
  )
  proved require kept_aside
}

// ## The agreed range

pub fn check_agreements(edits: Edits, edit tx: Tx) {
  kept_inside = tx.keeps_rule(
    "a range is agreed only inside everyone's limits",
    edits.all(it => it.agrees_inside_limits()),
  )
  proved require kept_inside

  kept_heard = tx.keeps_rule(
    "a range is agreed only once each discipline is heard",
    edits.all(it => it.agrees_once_all_are_heard()),
  )
  proved require kept_heard

  kept_narrowing =
    tx.keeps_rule("each step is narrower, unless it's reopened", edits.all(it => it.only_narrows()))
  proved require kept_narrowing

  kept_lead = tx.keeps_rule(
    "only a lead agrees a range",
    edits.all_in_design(
      (was, now, id) => stack_up_rules.only_lead_agrees(was, now, id, edits.author)
    ),
  )
  proved require kept_lead

  kept_reopening = tx.keeps_rule(
    "limits that exclude an agreed value reopen it",
    edits.all(it => it.reopens_if_excluded()),
  )
  proved require kept_reopening

  kept_sound = tx.keeps_rule(
    "nothing stays agreed that someone can't accept",
    edits.all(it => it.stays_sound()),
  )
  proved require kept_sound
}

// ## Stack-ups

pub fn check_stack_ups(edits: Edits, edit tx: Tx) {
  kept_parts = tx.keeps_rule(
    "a stack-up keeps its parts, and is never agreed itself",
    edits.all(it => it.keeps_parts()),
  )
  proved require kept_parts

  kept_real = tx.keeps_rule(
    "a stack-up has two to six different parts, which are in use",
    edits.all_in_design(stack_up_rules.has_real_parts),
  )
  proved require kept_real

  kept_wholes_heard = tx.keeps_rule(
    "a part is agreed only once its stack-ups have heard each discipline",
    edits.all_in_design(stack_up_rules.steps_once_all_are_heard),
  )
  proved require kept_wholes_heard

  kept_parts_open = tx.keeps_rule(
    "limits that exclude an agreed sum reopen every part",
    edits.all_in_design(stack_up_rules.reopens_every_part),
  )
  proved require kept_parts_open

  kept_sums = tx.keeps_rule(
    "no sum stays agreed that someone can't accept",
    edits.all_in_design(stack_up_rules.stays_sound),
  )
  proved require kept_sums

  kept_up = tx.keeps_rule(
    "a part's rewording is its stack-ups' too",
    edits.all_in_design(stack_up_rules.keeps_up_with_rewordings),
  )
  proved require kept_up
}

// ## The history

pub fn check_history(edits: Edits, edit tx: Tx) {
  Edits { before, after, reader, author } = edits
  is_recorded = after.dimensions.all_changes(before.dimensions, (id, _, _) => {
    after.history.count_under(id) == before.history.count_under(id) + 1
  })

  kept_record = tx.keeps_rule("every change is in the history, once", is_recorded)
  proved require kept_record

  is_signed = after.history.all_changes(before.history, (_, was, now) => {
    entry = opened(now, reader) else return false
    was is none and entry.author_id == tx.user_id and entry.at == tx.now
  })

  kept_history = tx.keeps_rule("the history is only added to, now and in one's own name", is_signed)
  proved require kept_history

  kept_truth = tx.keeps_rule("an entry says just what was done", tells_truth(before, after))
  proved require kept_truth

  kept_cause = tx.keeps_rule(
    "a stack-up reopens a part only if its limits exclude an agreed sum",
    blames_truly(before, after),
  )
  proved require kept_cause

  is_allowed = after.history.all_changes(before.history, (key, _, now) => {
    opened(now, reader)?.event is not some(:commented(_))
      or rules.may_comment(author, opened(after.dimensions.get(key.0), reader))
  })

  kept_comments =
    tx.keeps_rule("only a specialist or a lead comments, unless it's archived", is_allowed)
  proved require kept_comments
}

fn tells_truth(before: State, after: State) -> Bool {
  claim if proof_help.has_true_new_entries(after, before) { result }

  reader = private_rows.read_as(team_id)
  after.history.all_changes(before.history, (key, _, now) => {
    entry = opened(now, reader) else return false
    rules.describes(
      entry,
      opened(before.dimensions.get(key.0), reader),
      opened(after.dimensions.get(key.0), reader),
    )
  })
}

fn blames_truly(before: State, after: State) -> Bool {
  claim if has_true_causes(before, after) { result }

  reader = private_rows.read_as(team_id)
  after.history.all_changes(before.history, (key, _, now) => {
    some(:reopened(stack_up_id, _)) = opened(now, reader)?.knock_on else return true
    stack_up_rules.overrules(before, after, stack_up_id, key.0)
  })
}
