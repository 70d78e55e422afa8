// Who may do what. Queries and mutations get their rows from these functions, and don't test the
// user themselves.
import server/backend { User }
import ./dimension { Dimension }
import ./state { State }

pub fn dimensions(db: State, _user: User) -> List<(Text, Dimension)> {
  db.dimensions.all().map(row => (row.key(), row.value()))
}
