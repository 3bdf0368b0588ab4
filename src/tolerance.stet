// How far a glaze may move from its tested makeup. Everyone may read it, and a keeper sets it.
import calls { Edit }
import server/backend { Staff, User }
import ../share/components { Tolerance }
import ./state { State }

export query current(_: User, db: State) -> Tolerance { db.tolerance }

// allow(mass-assignment): The keeper sets every percentage.
export mutation update(_: Staff, edit db: State, change: Edit<Tolerance>) -> Tolerance {
  db.tolerance = change.over(db.tolerance)
  db.tolerance
}
