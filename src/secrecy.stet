// A proof that the register tells nothing of a recipe but its standing. Nothing calls this.
import server/backend { User }
import server/private_rows { Private }
import ../share/recipe { Recipe }
import ./access
import ./register
import ./state { State }

// Swapping a recipe for any other that has the same standing makes no difference to the answer.
pub fn register_shows_only_standing(edit db: State, user: User, id: Str, other: Recipe) -> Bool
    fails nothing {
  claim result

  saved = db.recipes.get(id) else return true
  standing = access.public_standing(db, id)
  before = register.list(user, db) catch _ { return false }
  db.recipes.put(id, Private(saved.owner, other))
  after = register.list(user, db) catch _ { return false }
  access.public_standing(db, id) != standing or after == before
}
