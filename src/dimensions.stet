// The list of dimensions.
import server/backend { Tx, User }
import server/private_rows { Private }
import ./access
import ./dimension { Dimension, Unit }
import ./state { State, team }

pub type Details = dimension.Details

pub data Listed { key id: Text, name: Text, unit: Text }

export query list(user: User, db: State) -> List<Listed> {
  access.viewer(user)
    .dimensions(db)
    .map(((id, saved)) => Listed { id, name: saved.details.name, unit: saved.unit })
}

// Returns the new dimension's id.
export mutation add(edit db: State, edit tx: Tx, details: Details, unit: Unit) -> Text {
  _ = access.writer(tx, :manage)
  id = tx.new_id()
  db.dimensions.insert(id, Private(team, Dimension { details, unit }))
  id
}
