// The list of dimensions.
import server/backend { Tx, User }
import ./access
import ./dimension { Dimension, Unit }
import ./roles
import ./state { State }

pub type Details = dimension.Details

pub data Listed { key id: Text, name: Text, unit: Text }

export query list(user: User, db: State) -> List<Listed> {
  access.dimensions(db, user)
    .map(((id, saved)) => Listed { id, name: saved.details.name, unit: saved.unit })
}

// Returns the new dimension's id.
export mutation add(user: User, edit db: State, edit tx: Tx, details: Details, unit: Unit) -> Text {
  roles.check_at_least(user.role, :admin)
  id = tx.new_id()
  db.dimensions.insert(id, Dimension { details, unit })
  id
}
