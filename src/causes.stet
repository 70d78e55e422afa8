// Why a dimension was reopened, in the words that its screen and the mail both use.
import messages
import ../share/comebacks
import ../share/event { Entry }
import ./access { Teammate }
import ./account
import ./state { State }

// Says who reopened the dimension under `id` in this entry, and how.
pub fn in_words(db: State, viewer: Teammate, id: Str, entry: Entry) -> Text {
  author = account.name_of(db, entry.author_id)
  if entry.knock_on is some(:reopened(stack_up_id, _)) {
    return "Reopened by {author}, through limits on {viewer.linked(db, stack_up_id).title()}"
  }

  match entry.event {
    :reopened(reason) => "Reopened by {author}: {reason}"
    :stated(_) => "Reopened by new limits from {author}"
    :reworded(_, _, _) => "Reopened when {author} reworded it"
    :brought_back(comeback) => {
      limits = comeback.limits.map(
        (holder_id, it) => (Text(account.name_of(db, holder_id)), it.position.range)
      )
      unit = viewer.linked(db, id).unit
      with Intl = messages.English {} {
        "Reopened when {author} {comebacks.in_words(limits, comeback.by_restoring, unit)}"
      }
    }
    else => panic("no other kind of entry reopens a dimension")
  }
}
