// What the server saves, and the rules that it follows. Rows are held in memory, and each change is
// synced to a log on disk before the reply is sent.
import server/members { Members }
import server/private_rows { Private, Reader }
import server/saved_state
import server/store
import ../share/event { Entry, Event, KnockOn }
import ../share/names { has_direction_control }
import ../share/ranges { Range }
import ../share/roles { Role }
import ./dimension { Dimension }
import ./notices
import ./rules { Author, Change }
import ./stack_up_claims { has_part }
import ./stack_up_rules

// A form shows the message that follows each `where`.
pub type UserName = Text
  where not it.is_blank() and it.char_count() <= 100, "Enter a name of up to 100 characters."

// The owner of every private row. Only someone who has been let in can read as the team.
pub const team_id = "team"

pub type State {
  // By user id. Show these to others, and not email addresses.
  pub names: store.Table<Text, UserName> = store.Table(),
  // By id. Stack-ups are here too.
  pub dimensions: store.Table<Text, Private<Dimension>, store.InMemory, DimensionIndexes> =
    store.Table(),
  // By the dimension's id and then the entry's, which is in the order that they were added.
  pub history: store.Table<(Text, Text), Private<Entry>, store.InMemory, HistoryIndexes> =
    store.Table(),
}

pub State is store.Tables

// Finds a part's stack-ups, by the part's id.
pub data DimensionIndexes { parts: store.Index<Text> }

pub DimensionIndexes is store.Indexes<Text, Private<Dimension>> {
  fn add_keys(edit self, _id: Text, row: Private<Dimension>) {
    claim every id: Text {
      @parts.has(id)
        == ((old @parts).has(id) or any part in row.read_for_index(@parts).parts { part.id == id })
    }

    for part in row.read_for_index(@parts).parts { @parts.add(part.id) }
  }
}

// The oldest comes first, and archived ones are included.
pub fn State.stack_up_ids(self, part_id: Str) -> List<Text> {
  claim every id: Text {
    if @saved(id) is not none { result.has(id) == has_part(@saved(id), part_id) }
  }

  @dimensions.all_with_key(it => it.parts, part_id).keys()
}

// By the dimension's id. These find what its screen needs, however many comments have come since.
pub data HistoryIndexes { steps: store.Index<Text>, reopenings: store.Index<Text> }

pub HistoryIndexes is store.Indexes<(Text, Text), Private<Entry>> {
  fn add_keys(edit self, key: (Text, Text), row: Private<Entry>) {
    if row.read_for_index(@steps).event is :agreed(_, _) { @steps.add(key.0) }
    if row.read_for_index(@reopenings).reopens() { @reopenings.add(key.0) }
  }
}

// The dimension that's saved under `id`, for claims to read.
pub spec fn State.saved(self, id: Str) -> Dimension? {
  opened(@dimensions.row(id), private_rows.read_as(team_id))
}

pub spec fn State.active(self, id: Str) -> Dimension? {
  found = try @saved(id)
  if found.is_archived { none } else { found }
}

// The agreed range, unless it has been reopened.
pub spec fn State.agreed(self, id: Str) -> Range? {
  agreement = try (try @saved(id)).agreement
  if agreement.is_reopened { none } else { agreement.range }
}

// Whether the dimension under `id` is now `expected`, and every other is as it was.
pub spec fn State.saves_only(self, before: State, id: Str, expected: Dimension?) -> Bool {
  @saved(id) == expected and @dimensions.differs_only_at(before.dimensions, id)
}

pub spec fn State.entry(self, id: Text, entry_id: Text) -> Entry? {
  opened(@history.row((id, entry_id)), private_rows.read_as(team_id))
}

pub spec fn State.has_recorded(self, before: State, id: Text, event: Event) -> Bool {
  any entry_id: Text {
    before.entry(id, entry_id) is none and @entry(id, entry_id)?.event == event
  }
}

pub spec fn State.has_true_new_entries(self, before: State) -> Bool {
  every key: (Text, Text) {
    identical(@history.row(key), before.history.row(key))
      or (@entry(key.0, key.1) is some(added)
        and rules.describes(added, before.saved(key.0), @saved(key.0)))
  }
}

pub spec fn State.has_signed_new_entries(self, before: State, author_id: Str, at: Moment) -> Bool {
  every key: (Text, Text) {
    identical(@history.row(key), before.history.row(key))
      or (before.history.row(key) is none
        and @entry(key.0, key.1) is some(added)
        and added.author_id == author_id
        and added.at == at)
  }
}

pub spec fn State.has_no_new_comments(self, before: State) -> Bool {
  every key: (Text, Text) {
    identical(@history.row(key), before.history.row(key))
      or @entry(key.0, key.1)?.event is not some(:commented(_))
  }
}

// Whether every dimension with this name is archived, or is the one under `id`.
pub spec fn State.is_name_free(self, id: Str, name: Str) -> Bool {
  every other_id: Text { other_id == id or not rules.goes_by(@saved(other_id), name) }
}

// Whether nobody who is in their discipline has limits set aside, unless the dimension is archived.
pub spec fn State.overlooks_nobody(self, accounts: Members) -> Bool {
  every id: Text {
    if @active(id) is some(it) { rules.sets_aside_only_leavers(it, accounts) }
  }
}

pub fn State.save(
  edit self,
  edit tx: saved_state.Tx,
  id: Str,
  take changed: Dimension,
  take event: Event,
  take leaver_id: Text? = none,
  take knock_on: KnockOn? = none,
) {
  claim identical(@saved(id), some(changed))
  claim every other_id: Text {
    other_id == id or identical(@saved(other_id), (old self).saved(other_id))
  }

  spec entry = Entry {
    author_id: old tx.user_id,
    at: old tx.now,
    event: old event,
    leaver_id: old leaver_id,
    knock_on: old knock_on,
  }

  claim if rules.describes(entry, (old self).saved(id), changed) { @has_true_new_entries(old self) }
  claim @has_signed_new_entries(old self, old tx.user_id, old tx.now)
  claim every key: (Text, Text) {
    identical(@history.row(key), (old self).history.row(key))
      or (key.0 == id and identical(@entry(key.0, key.1), some(entry)))
  }

  @dimensions.put(id, Private(team_id, changed))
  @record(edit tx, id, event, leaver_id: leaver_id, knock_on: knock_on)
}

pub fn State.record(
  edit self,
  edit tx: saved_state.Tx,
  id: Str,
  take event: Event,
  take leaver_id: Text? = none,
  take knock_on: KnockOn? = none,
) {
  entry = Entry { author_id: tx.user_id, at: tx.now, event, leaver_id, knock_on }
  @history.insert((id, tx.new_id()), Private(team_id, entry))
}

pub const database = saved_state.Database<State>.new()

// Users sign in with an email address that they've shown is theirs. Their session is in a cookie.
pub const store_options: saved_state.Options = saved_state.Options {
  members: members.Options {
    token_transport: :cookie,
    names: :confirmed_emails,
    top_role: Role.lead.rank,  // so that a lead who leaves can be removed by another
  },
}

pub State is saved_state.Stored {
  keeps_members = true
  keeps_jobs = true
  staff_role = Role.lead.rank  // The lowest rank for an export that takes `Staff`.

  fn add_to_change(before: State, edit after: State, edit tx: saved_state.Tx) {
    // `queue` reads the design as its author, so it would miss an edit by anyone who can't.
    if not tx.skips_proof {
      proved require roles.with_rank(tx.role) is not :waiting
        or identical(after.dimensions, before.dimensions)
    }

    notices.queue(before, after, edit tx)
  }

  // This runs after every change, whichever mutation, job or sign-up made it. If a rule is broken,
  // nothing is saved. state.tests breaks each rule on purpose.
  fn rules(before: State, after: State, edit tx: saved_state.Tx) {
    State { names, dimensions, history } = after

    only_own_name = names.all_changes(before.names, (member_id, _, _) => member_id == tx.user_id)
    tx.guard_rule(
      "only a lead can set someone else's name",
      only_own_name or tx.role >= Role.lead.rank,
    )

    is_plain =
      names.all_changes(before.names, (_, _, name) => not has_direction_control(name else ""))
    tx.guard_rule("a name can't set the direction of the text after it", is_plain)

    reader = private_rows.read_as(team_id)
    author = Author { id: tx.user_id, role: roles.with_rank(tx.role) }

    kept_rows = tx.keeps_rule(
      "a lead adds a dimension, which starts blank and is never deleted",
      dimensions.all_changes(before.dimensions, (_, was, now) => {
        rules.starts_blank_and_stays(opened(was, reader), opened(now, reader), author)
      }),
    )
    proved require kept_rows

    // This walks the whole table, but only for a change that takes a name.
    has_own_name = dimensions.all_changes(before.dimensions, (id, was, now) => {
      name = rules.newly_taken_name(opened(was, reader), opened(now, reader)) else return true
      after.has_no_namesake(id, name)
    })

    kept_names = tx.keeps_rule("dimensions that aren't archived never share a name", has_own_name)
    proved require kept_names

    edits = Edits { before, after, reader, author }

    kept_unit = tx.keeps_rule("a dimension's unit never changes", edits.all(it => it.keeps_unit()))
    proved require kept_unit

    kept_details = tx.keeps_rule(
      "only a lead edits or archives a dimension",
      edits.all(it => it.only_lead_manages()),
    )
    proved require kept_details

    kept_order = tx.keeps_rule(
      "the order of the disciplines isn't a change",
      edits.all(it => it.never_only_reorders_asked()),
    )
    proved require kept_order

    kept_archive = tx.keeps_rule(
      "an archived dimension doesn't change",
      edits.all(it => it.leaves_archived_alone()),
    )
    proved require kept_archive

    kept_wording = tx.keeps_rule(
      "no range stays agreed through a rewording",
      edits.all(it => it.starts_over_if_reworded()),
    )
    proved require kept_wording

    kept_limits = tx.keeps_rule(
      "only a specialist sets their limits",
      edits.all(it => it.only_specialist_sets_limits(tx.members)),
    )
    proved require kept_limits

    kept_removals = tx.keeps_rule(
      "only a specialist, or their successor, removes their limits",
      edits.all(it => it.only_specialist_removes_limits(tx.members)),
    )
    proved require kept_removals

    kept_aside = tx.keeps_rule(
      "replaced limits are set aside, until their holder returns or states others",
      edits.all(it => it.keeps_replaced_limits(tx.members)),
    )
    proved require kept_aside

    kept_inside = tx.keeps_rule(
      "a range is agreed only inside everyone's limits",
      edits.all(it => it.agrees_inside_limits()),
    )
    proved require kept_inside

    kept_heard = tx.keeps_rule(
      "a range is agreed only once each discipline is heard",
      edits.all(it => it.agrees_once_all_are_heard()),
    )
    proved require kept_heard

    kept_narrowing = tx.keeps_rule(
      "each step is narrower, unless it's reopened",
      edits.all(it => it.only_narrows()),
    )
    proved require kept_narrowing

    kept_lead = tx.keeps_rule(
      "only a lead agrees a range",
      edits.all_in_design((was, now, id) => stack_up_rules.only_lead_agrees(was, now, id, author)),
    )
    proved require kept_lead

    kept_reopening = tx.keeps_rule(
      "limits that exclude an agreed value reopen it",
      edits.all(it => it.reopens_if_excluded()),
    )
    proved require kept_reopening

    kept_sound = tx.keeps_rule(
      "nothing stays agreed that someone can't accept",
      edits.all(it => it.stays_sound()),
    )
    proved require kept_sound

    kept_parts = tx.keeps_rule(
      "a stack-up keeps its parts, and is never agreed itself",
      edits.all(it => it.keeps_parts()),
    )
    proved require kept_parts

    kept_real = tx.keeps_rule(
      "a stack-up has two to six different parts, which are in use",
      edits.all_in_design(stack_up_rules.has_real_parts),
    )
    proved require kept_real

    kept_wholes_heard = tx.keeps_rule(
      "a part is agreed only once its stack-ups have heard each discipline",
      edits.all_in_design(stack_up_rules.steps_once_all_are_heard),
    )
    proved require kept_wholes_heard

    kept_parts_open = tx.keeps_rule(
      "limits that exclude an agreed sum reopen every part",
      edits.all_in_design(stack_up_rules.reopens_every_part),
    )
    proved require kept_parts_open

    // The rule below looks only at what has changed, and this covers every stack-up.
    if not tx.skips_proof {
      proof stack_up_claims.reopening_is_enough(before, after)
      proved require stack_up_claims.breaks_no_more(before, after)
    }

    kept_sums = tx.keeps_rule(
      "no sum stays agreed that someone can't accept",
      edits.all_in_design(stack_up_rules.stays_sound),
    )
    proved require kept_sums

    kept_up = tx.keeps_rule(
      "a part's rewording is its stack-ups' too",
      edits.all_in_design(stack_up_rules.keeps_up_with_rewordings),
    )
    proved require kept_up

    is_recorded = dimensions.all_changes(before.dimensions, (id, _, _) => {
      history.count_under(id) == before.history.count_under(id) + 1
    })

    kept_record = tx.keeps_rule("every change is in the history, once", is_recorded)
    proved require kept_record

    is_signed = history.all_changes(before.history, (_, was, now) => {
      entry = opened(now, reader) else return false
      was is none and entry.author_id == tx.user_id and entry.at == tx.now
    })

    kept_history =
      tx.keeps_rule("the history is only added to, now and in one's own name", is_signed)
    proved require kept_history

    kept_truth = tx.keeps_rule("an entry says just what was done", after.tells_truth(before))
    proved require kept_truth

    kept_cause = tx.keeps_rule(
      "a stack-up reopens a part only if its limits exclude an agreed sum",
      after.blames_truly(before),
    )
    proved require kept_cause

    is_allowed = history.all_changes(before.history, (key, _, now) => {
      opened(now, reader)?.event is not some(:commented(_))
        or rules.may_comment(author, opened(dimensions.get(key.0), reader))
    })

    kept_comments =
      tx.keeps_rule("only a specialist or a lead comments, unless it's archived", is_allowed)
    proved require kept_comments
  }
}

fn opened<T: Copy + Owned>(row: Private<T>?, reader: Reader) -> T? { (try row).read(reader) }

fn State.has_no_namesake(self, id: Str, name: Str) -> Bool {
  claim result == @is_name_free(id, name)

  reader = private_rows.read_as(team_id)
  @dimensions.all().keys().all(other_id => {
    other_id == id or not rules.goes_by(opened(@dimensions.get(other_id), reader), name)
  })
}

fn State.tells_truth(self, before: State) -> Bool {
  claim if @has_true_new_entries(before) { result }

  reader = private_rows.read_as(team_id)
  @history.all_changes(before.history, (key, _, now) => {
    entry = opened(now, reader) else return false
    rules.describes(
      entry,
      opened(before.dimensions.get(key.0), reader),
      opened(@dimensions.get(key.0), reader),
    )
  })
}

fn State.blames_truly(self, before: State) -> Bool {
  claim if stack_up_claims.has_true_causes(before, self) { result }

  reader = private_rows.read_as(team_id)
  @history.all_changes(before.history, (key, _, now) => {
    some(:reopened(stack_up_id, _)) = opened(now, reader)?.knock_on else return true
    stack_up_rules.overrules(before, self, stack_up_id, key.0)
  })
}

// The dimensions that a change has edited.
type Edits { before: read State, after: read State, reader: Reader, author: Author }

fn Edits.all(self, rule: fn(Change) -> Bool) -> Bool {
  @after.dimensions.all_changes(@before.dimensions, (_, old_row, new_row) => {
    before = opened(old_row, @reader) else return true
    after = opened(new_row, @reader) else return true
    rule(Change { before, after, author: @author })
  })
}

// For a rule that also looks at other dimensions. It's given the id of each that's edited or added.
fn Edits.all_in_design(self, rule: fn(State, State, Str) -> Bool) -> Bool {
  @after.dimensions.all_changes(@before.dimensions, (id, _, _) => rule(@before, @after, id))
}
