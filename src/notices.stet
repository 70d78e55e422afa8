// Who is to be told of a reopening. A notice is queued by the save that reopens the dimension, so
// there's never one without the other, and reopening_mail.stet sends it afterward.
import json { Json }
import server/backend { Tx }
import server/jobs
import server/members { Members }
import ../share/ranges { Range }
import ../share/roles { Role }
import ./access { Teammate }
import ./state { State }

// One mail that's owed. `entry_id` is where the dimension's history tells of the reopening.
pub data Notice { recipient_id: Text, dimension_id: Text, entry_id: Text, agreed: Range }

pub Notice is Json { is_saved = true }

pub data Notices {}

pub Notices is jobs.Queue {
  name = "reopenings"
  Value = Notice
}

// This runs at the end of every change, so it needn't know what can reopen a dimension.
pub fn queue(before: State, after: State, edit tx: Tx) {
  for notice in due(before, after, tx) { Notices {}.add(edit tx, notice.recipient_id, notice) }
}

fn due(before: State, after: State, tx: Tx) -> List<Notice> {
  author = access.author(tx) else return []  // Nobody else can edit a dimension.
  reopenings = edited_ids(before, after).filter_map(id => reopening_of(before, after, author, id))
  if reopenings.is_empty() { return [] }
  leads = lead_ids(tx.members)
  reopenings.flat_map(it => it.notices(leads, author.id))
}

fn edited_ids(before: State, after: State) -> List<Text> {
  var ids = List<Text>()
  _ = after.dimensions.all_changes(before.dimensions, (id, _, _) => {
    ids.push(id)
    true
  })

  ids
}

data Reopening { dimension_id: Text, entry_id: Text, agreed: Range, holder_ids: List<Text> }

// Returns none unless this change has reopened the dimension under `id`.
fn reopening_of(before: State, after: State, author: Teammate, id: Text) -> Reopening? {
  was = author.dimension(before, id) catch _ { return none }
  now = author.dimension(after, id) catch _ { return none }
  agreed = try was.standing_range()
  if now.standing_range() is not none { return none }
  (_, entry_id) = after.history.all().under(id).reversed().limit(1).keys().first()
    else panic("every change is in the history")
  Reopening { dimension_id: id, entry_id, agreed, holder_ids: now.limits.keys() }
}

fn lead_ids(accounts: Members) -> List<Text> {
  accounts.list().items.filter(it => it.role == Role.lead.rank).map(it => it.id)
}

fn Reopening.notices(self, leads: [Text], author_id: Str) -> List<Notice> {
  // A lead may have limits too, from when they were a specialist.
  everyone = leads + @holder_ids.filter(it => not leads.has(it))
  everyone.filter(it => it != author_id).map(recipient_id => Notice {
    recipient_id,
    dimension_id: @dimension_id,
    entry_id: @entry_id,
    agreed: @agreed,
  })
}
