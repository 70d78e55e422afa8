// Reading dimensions, and what the lead does to the list of them.
import server/backend { Tx, User }
import server/private_rows { Private }
import ./access
import ./dimension { Dimension, Unit }
import ./state { State, team }
import ./summary { Summary, summarize }

pub type Details = dimension.Details

export query list(user: User, db: State) -> List<Summary> {
  viewer = access.viewer(user)
  viewer.dimensions(db).map(((id, saved)) => summarize(db, viewer, id, saved))
}

export query one(user: User, db: State, id: Text) -> Summary {
  viewer = access.viewer(user)
  summarize(db, viewer, id, viewer.dimension(db, id))
}

// Returns the new dimension's id.
export mutation add(edit db: State, edit tx: Tx, details: Details, unit: Unit) -> Text {
  _ = access.writer(tx, :manage)
  id = tx.new_id()
  db.dimensions.insert(id, Private(team, Dimension { details, unit }))
  db.record(edit tx, id, :added)
  id
}
