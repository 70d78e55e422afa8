// What the server saves, and the rules that it follows. Rows are held in memory, and each change is
// synced to a log on disk before the reply is sent.
import server/private_rows { Private, Reader }
import server/saved_state
import server/store
import ../share/event { Entry, Event, KnockOn }
import ../share/ranges { Range }
import ../share/roles { Role }
import ./claim_words { breaks_no_more, has_part }
import ./dimension { Dimension }
import ./notices
import ./proof_help
import ./rules
import ./store_rules

// A form shows the message that follows each `where`.
pub type UserName = Text
  where not it.is_blank() and it.char_count() <= 100, "Enter a name of up to 100 characters."

// The owner of every private row. Only someone who has been let in can read as the team.
pub const team_id = "team"

pub type State {
  // By user id. Show these to others, and not email addresses.
  pub names: store.Table<Text, UserName> = store.Table(),
  // By id. Stack-ups are here too.
  pub dimensions: store.Table<Text, Private<Dimension>, store.InMemory, DimensionIndexes> =
    store.Table(),
  // By the dimension's id and then the entry's, which is in the order that they were added.
  pub history: store.Table<(Text, Text), Private<Entry>, store.InMemory, HistoryIndexes> =
    store.Table(),
}

pub State is store.Tables

// ## Indexes

// Finds a part's stack-ups, by the part's id.
pub data DimensionIndexes { parts: store.Index<Text> }

pub DimensionIndexes is store.Indexes<Text, Private<Dimension>> {
  fn add_keys(edit self, _id: Text, row: Private<Dimension>) {
    claim every id: Text {
      @parts.has(id)
        == ((old @parts).has(id) or any part in row.read_for_index(@parts).parts { part.id == id })
    }

    for part in row.read_for_index(@parts).parts { @parts.add(part.id) }
  }
}

// The oldest comes first, and archived ones are included.
pub fn State.stack_up_ids(self, part_id: Str) -> List<Text> {
  claim every id: Text {
    if @saved(id) is not none { result.has(id) == has_part(@saved(id), part_id) }
  }

  @dimensions.all_with_key(it => it.parts, part_id).keys()
}

// By the dimension's id. These find what its screen needs, however many comments have come since.
pub data HistoryIndexes { steps: store.Index<Text>, reopenings: store.Index<Text> }

pub HistoryIndexes is store.Indexes<(Text, Text), Private<Entry>> {
  fn add_keys(edit self, key: (Text, Text), row: Private<Entry>) {
    if row.read_for_index(@steps).event is :agreed(_, _) { @steps.add(key.0) }
    if row.read_for_index(@reopenings).reopens() { @reopenings.add(key.0) }
  }
}

// ## Rows, as claims read them

pub spec fn State.saved(self, id: Str) -> Dimension? {
  opened(@dimensions.row(id), private_rows.read_as(team_id))
}

pub spec fn State.active(self, id: Str) -> Dimension? {
  found = try @saved(id)
  if found.is_archived { none } else { found }
}

// The agreed range, unless it has been reopened.
pub spec fn State.agreed(self, id: Str) -> Range? {
  agreement = try (try @saved(id)).agreement
  if agreement.is_reopened { none } else { agreement.range }
}

pub spec fn State.entry(self, id: Text, entry_id: Text) -> Entry? {
  opened(@history.row((id, entry_id)), private_rows.read_as(team_id))
}

pub fn opened<T: Copy + Owned>(row: Private<T>?, reader: Reader) -> T? { (try row).read(reader) }

// ## Saving

pub fn State.save(
  edit self,
  edit tx: saved_state.Tx,
  id: Str,
  take changed: Dimension,
  take event: Event,
  take leaver_id: Text? = none,
  take knock_on: KnockOn? = none,
) {
  claim identical(@saved(id), some(changed))
  claim every other_id: Text {
    other_id == id or identical(@saved(other_id), (old self).saved(other_id))
  }

  spec entry = Entry {
    author_id: old tx.user_id,
    at: old tx.now,
    event: old event,
    leaver_id: old leaver_id,
    knock_on: old knock_on,
  }

  claim if rules.describes(entry, (old self).saved(id), changed) {
    proof_help.has_true_new_entries(self, old self)
  }

  claim proof_help.has_signed_new_entries(self, old self, old tx.user_id, old tx.now)
  claim every key: (Text, Text) {
    identical(@history.row(key), (old self).history.row(key))
      or (key.0 == id and identical(@entry(key.0, key.1), some(entry)))
  }

  @dimensions.put(id, Private(team_id, changed))
  @record(edit tx, id, event, leaver_id: leaver_id, knock_on: knock_on)
}

pub fn State.record(
  edit self,
  edit tx: saved_state.Tx,
  id: Str,
  take event: Event,
  take leaver_id: Text? = none,
  take knock_on: KnockOn? = none,
) {
  entry = Entry { author_id: tx.user_id, at: tx.now, event, leaver_id, knock_on }
  @history.insert((id, tx.new_id()), Private(team_id, entry))
}

// ## The store

pub const database = saved_state.Database<State>.new()

pub State is saved_state.Stored {
  keeps_members = true
  keeps_jobs = true
  staff_role = Role.lead.rank  // The lowest rank for an export that takes `Staff`.

  fn add_to_change(before: State, edit after: State, edit tx: saved_state.Tx) {
    // `queue` reads the design as its author, so it would miss an edit by anyone who can't.
    if not tx.skips_proof {
      proved require roles.with_rank(tx.role) is not :waiting
        or identical(after.dimensions, before.dimensions)
    }

    notices.queue(before, after, edit tx)
  }

  // This runs after every change, whichever mutation, job or sign-up made it. If a rule is broken,
  // nothing is saved.
  fn rules(before: State, after: State, edit tx: saved_state.Tx) {
    // A new table won't compile until it's listed here, so give it its rules too.
    State { names: _, dimensions: _, history: _ } = after
    edits = store_rules.Edits(before, after, tx)
    store_rules.check_people(before, after, edit tx)
    store_rules.check_adding(edits, edit tx)
    store_rules.check_details(edits, edit tx)
    store_rules.check_limits(edits, edit tx)
    store_rules.check_agreements(edits, edit tx)

    // The rules look only at what has changed, and this covers every stack-up. Having a
    // `proved require` here is also what passes the groups' own on, for each mutation to prove.
    if not tx.skips_proof {
      proof proof_help.reopening_is_enough(before, after)
      proved require breaks_no_more(before, after)
    }

    store_rules.check_stack_ups(edits, edit tx)
    store_rules.check_history(edits, edit tx)
  }
}
