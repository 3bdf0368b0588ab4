// Proofs that a standing is always found, and that a bucket's outlasts what happens around it.
import calls { Edit, Seen }
import server/backend { Staff, Tx, User }
import ../access
import ../materials { NewBatch }
import ../recipes { Written }
import ../state { State }
import ../truth

// No glaze can take the register down for everyone.
pub fn standing_is_always_found(db: State, id: Str) {
  proved require db.is_valid() and db.glazes.has(id)
  claim never panics

  _ = access.public_standing(db, id)
}

// Nor can a bucket.
pub fn bucket_standing_is_always_found(db: State, number: Int) {
  proved require db.buckets.has(number)
  claim never panics

  _ = access.public_bucket_standing(db, number)
}

// No edit of a recipe, and no new batch, changes any bucket's standing.
pub fn standings_outlast_an_edit(user: User, edit db: State, id: Text, change: Edit<Written>) {
  claim truth.buckets_stand_alike(db, old db)

  _ = recipes.update(user, edit db, id, change)
}

pub fn standings_outlast_a_batch(
  staff: Staff,
  edit db: State,
  edit tx: Tx,
  id: Text,
  seen: Seen<Int>,
  batch: NewBatch,
) {
  claim truth.buckets_stand_alike(db, old db)

  materials.add_batch(staff, edit db, edit tx, id, seen, batch)
}
