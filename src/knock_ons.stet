// Saves a change to one dimension together with what it does to others.
import server/backend { Tx }
import ./access { Teammate }
import ./dimension { Dimension }
import ./event { Event, KnockOn }
import ./state { State }

pub fn apply(edit saved: Dimension, knock_on: KnockOn?) {
  match knock_on {
    none => {}
    some(:reopened(_, _)) => saved.reopen()
    some(:reworded(_, part_wordings)) => {
      saved.wording += 1
      saved.part_wordings = part_wordings
    }
  }
}

// `others` is by the id of each other dimension that changes. `own` is one that has been applied to
// `changed`.
pub fn save(
  edit db: State,
  edit tx: Tx,
  author: Teammate,
  id: Text,
  changed: Dimension,
  event: Event,
  others: Map<Text, KnockOn>,
  own: KnockOn? = none,
) {
  db.save(edit tx, id, changed, event, knock_on: own)
  for other_id, knock_on in others {
    var other = author.linked(db, other_id)
    apply(edit other, knock_on)
    db.save(edit tx, other_id, other, :knocked_on, knock_on: knock_on)
  }
}
