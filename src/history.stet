// A dimension's history, which is also where the team discusses it.
import server/backend { Tx, User }
import ../share/roles
import ./access
import ./account
import ./event { Comment, Entry, Event }
import ./state { State }

// `holders` has the name of each person whose limits it brought back, by their id.
pub data NamedEntry {
  key id: Text,
  author: Text,
  at: Moment,
  event: Event,
  holders: Map<Text, Text>,
}

spec fn NamedEntry.is_true_to(self, db: State, entry: Entry) -> Bool {
  event = if entry.event is :replaced(_, range) and entry.leaver_id is some(leaver_id) {
    Event.replaced(db.names.row(leaver_id) else "Someone", range)
  } else {
    entry.event
  }

  names_holders = if entry.event is :brought_back(comeback) {
    every id, _ in comeback.limits { @holders.get(id) == (db.names.row(id) else "Someone") }
  }

  @author == (db.names.row(entry.author_id) else "Someone")
    and @at == entry.at
    and @event == event
    and names_holders
}

// Gives the oldest first.
export query of(user: User, db: State, id: Text) -> List<NamedEntry> {
  claim succeeds == (roles.with_rank(user.role) is not :waiting)
  claim if succeeds {
    every shown in result {
      db.entry(id, shown.id) is some(entry) and shown.is_true_to(db, entry)
    }
  }

  claim if succeeds {
    every entry_id: Text {
      db.entry(id, entry_id) is none or any shown in result { shown.id == entry_id }
    }
  }

  access.viewer(user).history(db, id).map(((entry_id, entry)) => NamedEntry {
    id: entry_id,
    author: account.name_of(db, entry.author_id),
    at: entry.at,
    event: with_current_name(db, entry),
    holders: holders_in(db, entry.event),
  })
}

fn holders_in(db: State, event: Event) -> Map<Text, Text> {
  :brought_back(comeback) = event else return Map()
  Map.of(comeback.limits.keys(), id => (id, Text(account.name_of(db, id))))
}

fn with_current_name(db: State, entry: Entry) -> Event {
  if entry.event is :replaced(_, range) and entry.leaver_id is some(leaver_id) {
    return :replaced(account.name_of(db, leaver_id), range)
  }

  entry.event
}

export mutation comment(edit db: State, edit tx: Tx, id: Text, text: Comment) {
  spec role = roles.with_rank(old tx.role)
  claim succeeds == (role is not (:waiting | :observer) and (old db).active(id) is not none)
  claim if succeeds { db.has_recorded(old db, id, :commented(text)) }

  _ = access.writer(tx, :comment).active_dimension(db, id)
  db.record(edit tx, id, :commented(text))
}
