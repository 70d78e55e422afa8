// A dimension's history, which is also where the team discusses it.
import server/backend { Tx, User }
import ../share/event { Comment, Entry, Event, KnockOn }
import ../share/roles
import ./access { Teammate }
import ./account
import ./causes
import ./claim_words { has_recorded }
import ./proof_help
import ./state { State }

// `holders` has the name of each person whose limits it brought back, by their id.
pub data NamedEntry {
  key id: Text,
  number: Int,  // its place in the history, from 1
  author_id: Text,
  author: Text,
  at: Moment,
  event: Event,
  leaver_id: Text?,
  knock_on: KnockOn?,
  holders: Map<Text, Text>,
}

spec fn NamedEntry.is_true_to(self, db: State, entry: Entry) -> Bool {
  event = if entry.event is :replaced(_, range) and entry.leaver_id is some(leaver_id) {
    Event.replaced(db.names.row(leaver_id) else "Someone", range)
  } else {
    entry.event
  }

  names_holders = if entry.event is :brought_back(comeback) {
    every id, _ in comeback.limits { @holders.get(id) == (db.names.row(id) else "Someone") }
  }

  @author == (db.names.row(entry.author_id) else "Someone")
    and (@author_id, @leaver_id, @at) == (entry.author_id, entry.leaver_id, entry.at)
    and @event == event
    and @knock_on == entry.knock_on
    and names_holders
}

const page_size = 100

// Gives the newest entries, or the ones just before the entry whose id is `before`.
export query of(user: User, db: State, id: Text, before: Text? = none) -> List<NamedEntry> {
  claim succeeds == (roles.with_rank(user.role) is not :waiting)
  claim if succeeds {
    every shown in result {
      db.entry(id, shown.id) is some(entry) and shown.is_true_to(db, entry)
    }
  }

  // A page leaves out nothing from its first entry on, so the one before it can start from there.
  claim if succeeds and result.first() is some(first) {
    every entry_id: Text {
      if db.entry(id, entry_id) is not none
          and first.id <= entry_id
          and is_before(entry_id, before) {
        any shown in result { shown.id == entry_id }
      }
    }
  }

  claim if succeeds {
    every shown in result { is_before(shown.id, before) }
  }

  viewer = access.viewer(user)
  earlier = db.history.all().under(id).before(before.map(entry_id => (id, entry_id)))
  (_, first_id) = earlier.reversed().limit(page_size).keys().last() else return []
  entries_at(db, viewer, id, keys_between(db, id, first_id, before))
}

// A proof can't tell which rows a walk's `limit` keeps, so a page is read again from its start.
fn keys_between(db: State, id: Text, first_id: Text, before: Text?) -> List<(Text, Text)> {
  claim every key in result { key.0 == id }
  claim every key in result { first_id <= key.1 }
  claim every key in result { is_before(key.1, before) }
  claim every entry_id: Text {
    if db.history.row((id, entry_id)) is not none
        and first_id <= entry_id
        and is_before(entry_id, before) {
      result.has((id, entry_id))
    }
  }

  rows = db.history.all().under(id).from((id, first_id))
  if before is some(end) { rows.before((id, end)).keys() } else { rows.keys() }
}

spec fn is_before(entry_id: Str, before: Text?) -> Bool {
  if before is some(end) { entry_id < end }
}

// What a screen needs from a history besides its newest entries, however old that is. The steps
// are the ones to draw, with the oldest first, and `cause` is that of the last reopening.
pub data Milestones { steps: List<NamedEntry>, cause: Text? }

const most_steps = 6

export query milestones(user: User, db: State, id: Text) -> Milestones {
  claim succeeds == (roles.with_rank(user.role) is not :waiting)

  viewer = access.viewer(user)
  steps = db.history.all_with_key(it => it.steps, id).reversed().limit(most_steps).keys()
  reopenings = db.history.all_with_key(it => it.reopenings, id).reversed().limit(1).keys()
  Milestones {
    steps: entries_at(db, viewer, id, steps.reversed()),
    cause: viewer.entries(db, reopenings).first().map(it => causes.in_words(db, viewer, id, it.1)),
  }
}

fn entries_at(db: State, viewer: Teammate, id: Text, keys: [(Text, Text)]) -> List<NamedEntry> {
  viewer.entries(db, keys).map(((entry_id, entry)) => named(db, id, entry_id, entry))
}

fn named(db: State, id: Text, entry_id: Text, entry: Entry) -> NamedEntry {
  claim result.id == entry_id and result.is_true_to(db, entry)

  NamedEntry {
    id: entry_id,
    number: db.history.all().under(id).through((id, entry_id)).count(),
    author_id: entry.author_id,
    author: account.name_of(db, entry.author_id),
    at: entry.at,
    event: with_current_name(db, entry),
    leaver_id: entry.leaver_id,
    knock_on: entry.knock_on,
    holders: if entry.event is :brought_back(it) { names_of(db, it.limits.keys()) } else { Map() },
  }
}

// A screen asks for earlier entries only once, so this keeps the names in those up to date.
export query names(user: User, db: State, ids: List<Text>) -> Map<Text, Text> {
  claim succeeds == (roles.with_rank(user.role) is not :waiting)
  claim if succeeds {
    every id in ids { result.get(id) == (db.names.row(id) else "Someone") }
  }

  _ = access.viewer(user)
  names_of(db, ids)
}

fn names_of(db: State, ids: [Text]) -> Map<Text, Text> {
  claim every id in ids { result.get(id) == (db.names.row(id) else "Someone") }

  Map.of(ids, id => (id, Text(account.name_of(db, id))))
}

fn with_current_name(db: State, entry: Entry) -> Event {
  if entry.event is :replaced(_, range) and entry.leaver_id is some(leaver_id) {
    return :replaced(account.name_of(db, leaver_id), range)
  }

  entry.event
}

export mutation comment(edit db: State, edit tx: Tx, id: Text, text: Comment) {
  spec role = roles.with_rank(old tx.role)
  claim succeeds == (role is not (:waiting | :observer) and (old db).active(id) is not none)
  claim if succeeds { has_recorded(db, old db, id, :commented(text)) }
  claim if succeeds { proof_help.has_true_new_entries(db, old db) }

  _ = access.writer(tx, :comment).active_dimension(db, id)
  db.record(edit tx, id, :commented(text))
}
