// As much of a dimension's history as the reader has asked for, with the oldest first.
import ../../src/history { NamedEntry }

pub helper scrollback(id: Text, newest: [NamedEntry]) {
  // Once the reader has asked for earlier entries, this has every one that they've been sent.
  var kept = List<NamedEntry>()
  live names = Server.history.names(people_in(@kept))
  pub live entries = merged(@kept, newest)

  task keep_newest {
    restart on newest

    if not @kept.is_empty() { @kept = merged(@kept, newest) }
  }

  task follow_names {
    restart on @names

    if @names is some(current) {
      for edit entry in @kept { rename(edit entry, current) }
    }
  }

  pub action show_earlier(entry_id: Text) {
    skip if running

    @kept = merged(@kept, newest)
    page = await Server.history.of(id, before: entry_id)
    @kept = merged(@kept, page)
  }
}

// `page` has no gaps, though `kept` may.
fn merged(kept: [NamedEntry], page: [NamedEntry]) -> List<NamedEntry> {
  first = page.first()?.number else return kept
  kept.filter(it => it.number < first) + page + kept.filter(it => it.number >= first + page.size)
}

fn people_in(entries: [NamedEntry]) -> List<Text> {
  var ids = Set<Text>()
  for entry in entries {
    _ = ids.add(entry.author_id)
    if entry.leaver_id is some(leaver_id) { _ = ids.add(leaver_id) }
    for holder_id, _ in entry.holders { _ = ids.add(holder_id) }
  }

  ids.into_list().sorted()
}

fn rename(edit entry: NamedEntry, names: Map<Text, Text>) {
  if names.get(entry.author_id) is some(name) { entry.author = name }
  if entry.event is :replaced(_, range) and names.get(entry.leaver_id else "") is some(name) {
    entry.event = :replaced(name, range)
  }

  for id, name in names {
    if entry.holders.has(id) { entry.holders[id] = name }
  }
}
