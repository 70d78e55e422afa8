// Who is to be told of a reopening. A notice is queued by the save that reopens the dimension, so
// there's never one without the other, and reopening_mail.stet sends it afterward.
import json { Json }
import server/backend { Tx }
import server/jobs
import server/members { Members }
import ../share/ranges { Range }
import ../share/roles { Role }
import ./access { Teammate }
import ./state { State }

// One mail that's owed. `entry_id` is where the dimension's history tells of the reopening.
// `agreed_as` is what it was called until then, which the oldest notices don't say.
pub data Notice {
  recipient_id: Text,
  dimension_id: Text,
  entry_id: Text,
  agreed: Range,
  agreed_as: Text? = none,
}

pub Notice is Json { is_saved = true }

pub data Notices {}

pub Notices is jobs.Queue {
  name = "reopenings"
  Value = Notice
}

// Whether the change from `before` to `after` owes this person a mail about this dimension.
spec fn is_owed(before: State, after: State, tx: Tx, id: Text, person_id: Text) -> Bool {
  before.agreed(id) is not none
    and after.saved(id) is some(now)
    and after.agreed(id) is none
    and person_id != tx.user_id
    and (now.limits.has(person_id) or lead_ids(tx.members).has(person_id))
}

spec fn Notice.is_true_to(self, before: State, after: State, tx: Tx) -> Bool {
  is_owed(before, after, tx, @dimension_id, @recipient_id)
    and before.agreed(@dimension_id) == @agreed
    and before.saved(@dimension_id)?.title() == @agreed_as
}

// This runs at the end of every change, so it needn't know what can reopen a dimension.
pub fn queue(before: State, after: State, edit tx: Tx) {
  claim before add(_, notice) { notice.is_true_to(before, after, old tx) }
  claim if roles.with_rank(old tx.role) is not :waiting {
    every (id, _) in new_entries(before, after) {
      every person_id: Text {
        if is_owed(before, after, old tx, id, person_id) {
          any add(_, notice) returned _ {
            notice.dimension_id == id and notice.recipient_id == person_id
          }
        }
      }
    }
  }

  for notice in due(before, after, tx) { add(edit tx, notice) }
}

// People take turns in the queue, so an address that's refused holds up nobody else's mail.
fn add(edit tx: Tx, notice: Notice) { Notices {}.add(edit tx, notice.recipient_id, notice) }

fn due(before: State, after: State, tx: Tx) -> List<Notice> {
  claim every notice in result { notice.is_true_to(before, after, tx) }
  claim if roles.with_rank(tx.role) is not :waiting {
    every (id, _) in new_entries(before, after) {
      every person_id: Text {
        if is_owed(before, after, tx, id, person_id) {
          any notice in result {
            notice.dimension_id == id and notice.recipient_id == person_id
          }
        }
      }
    }
  }

  author = access.author(tx) else return []  // Nobody else can edit a dimension.
  reopenings =
    new_entries(before, after).filter_map(key => reopening_in(before, after, author, key.0, key.1))
  if reopenings.is_empty() { return [] }
  leads = lead_ids(tx.members)
  reopenings.flat_map(it => it.notices(leads, author.id))
}

// The keys of the entries that this change has added, which is one for each dimension that it has
// edited. A proof can't see which rows this finds, or which accounts `lead_ids` does.
fn new_entries(before: State, after: State) -> List<(Text, Text)> {
  var keys = List<(Text, Text)>()
  _ = after.history.all_changes(before.history, (key, _, _) => {
    keys.push(key)
    true
  })

  keys
}

fn lead_ids(accounts: Members) -> List<Text> {
  accounts.list().items.filter(it => it.role == Role.lead.rank).map(it => it.id)
}

data Reopening {
  dimension_id: Text,
  entry_id: Text,
  agreed: Range,
  agreed_as: Text,
  holder_ids: List<Text>,
}

// Returns none unless this change has reopened the dimension that the entry is about.
fn reopening_in(
  before: State,
  after: State,
  author: Teammate,
  id: Text,
  entry_id: Text,
) -> Reopening? {
  claim (result is not none)
    == (before.agreed(id) is not none and after.saved(id) is not none and after.agreed(id) is none)
  claim if result is some(it) {
    it.dimension_id == id and before.agreed(id) == it.agreed and every person_id: Text {
      it.holder_ids.has(person_id) == (after.saved(id)?.limits.has(person_id) == true)
    }
  }

  claim if result is some(it) { before.saved(id)?.title() == it.agreed_as }

  was = author.dimension(before, id) catch _ { return none }
  now = author.dimension(after, id) catch _ { return none }
  agreed = try was.standing_range()
  if now.standing_range() is not none { return none }
  Reopening {
    dimension_id: id,
    entry_id,
    agreed,
    agreed_as: was.title(),
    holder_ids: now.limits.keys(),
  }
}

fn Reopening.notices(self, leads: [Text], author_id: Str) -> List<Notice> {
  claim every it in result {
    it.dimension_id == @dimension_id
      and it.agreed == @agreed
      and it.agreed_as == @agreed_as
      and it.recipient_id != author_id
      and (leads.has(it.recipient_id) or @holder_ids.has(it.recipient_id))
  }

  claim every person_id: Text {
    if person_id != author_id and (leads.has(person_id) or @holder_ids.has(person_id)) {
      any it in result { it.recipient_id == person_id }
    }
  }

  // A lead may have limits too, from when they were a specialist.
  everyone = leads + @holder_ids.filter(it => not leads.has(it))
  everyone.filter(it => it != author_id).map(recipient_id => Notice {
    recipient_id,
    dimension_id: @dimension_id,
    entry_id: @entry_id,
    agreed: @agreed,
    agreed_as: @agreed_as,
  })
}
