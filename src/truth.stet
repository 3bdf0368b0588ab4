// What the book should say of a glaze, worked out from its rows as the brief describes. Only claims
// use this. It doesn't call `mix_of` or `standing_of`, or a slip in those would change both.
import server/backend { User }
import ../share/bucket { standing_by_the_rules }
import ../share/components { Component, Percentages, Tolerance }
import ../share/mix { BatchKey, Portion, has_marked_batch, has_other_materials, has_strayed }
import ../share/recipe { Recipe }
import ../share/standing { Standing, Verdict, has_run }
import ./roles { Role }
import ./state { State }

// Each line of the recipe, from the newest batch of its material.
pub spec fn mixed_today(db: State, recipe: Recipe) -> [Portion] {
  recipe.ingredients.map(line => {
    batches = db.materials.row(line.material_id)?.batches else []
    Portion {
      material_id: line.material_id,
      batch_number: batches.size,
      analysis: batches.last()?.analysis else Percentages {},
      grams: line.grams,
    }
  })
}

pub spec fn verdicts_on(db: State, glaze_id: Str) -> [Verdict] {
  state.open_unchecked(db.verdicts.row(glaze_id)) else []
}

// This is none for a glaze that has no recipe.
pub spec fn standing_today(db: State, glaze_id: Str) -> Standing? {
  recipe = try state.open_unchecked(db.recipes.row(glaze_id))
  standing_from(mixed_today(db, recipe), verdicts_on(db, glaze_id), db.tolerance, db.marks)
}

// Its standing under another tolerance, with each portion of today's mix as it's `imagined`.
pub spec fn standing_if(
  db: State,
  glaze_id: Str,
  tolerance: Tolerance,
  imagined: fn(Portion) -> Portion,
) -> Standing? {
  recipe = try state.open_unchecked(db.recipes.row(glaze_id))
  standing_from(
    mixed_today(db, recipe).map(imagined),
    verdicts_on(db, glaze_id),
    tolerance,
    db.marks,
  )
}

pub spec fn standing_from(
  mix: [Portion],
  verdicts: [Verdict],
  tolerance: Tolerance,
  marks: [BatchKey],
) -> Standing {
  opaque  // The proofs about lists only need this to be the same for the same glaze.

  last = verdicts.last() else return :untested
  if last.outcome is not :passed { return :refused }
  if has_marked_batch(last.tile.mix, marks) { return :needs_retest }
  if has_other_materials(mix, last.tile.mix) or has_run(mix, verdicts, marks) {
    return :needs_retest
  }

  has_moved = any component: Component { has_strayed(mix, last.tile.mix, tolerance, component) }
  if has_moved { :needs_retest } else { :approved }
}

// This is none if there's no such bucket. It reads neither a recipe nor a material.
pub spec fn bucket_standing_if(db: State, number: Int, tolerance: Tolerance) -> Standing? {
  bucket = try db.buckets.row(number)
  contents = try state.open_unchecked(some(bucket.contents))
  standing_by_the_rules(contents.mix, verdicts_on(db, bucket.glaze_id), tolerance, db.marks)
}

pub spec fn bucket_standing_today(db: State, number: Int) -> Standing? {
  bucket_standing_if(db, number, db.tolerance)
}

pub spec fn buckets_stand_alike(db: State, other: State) -> Bool {
  every number: Int {
    bucket_standing_today(db, number) == bucket_standing_today(other, number)
  }
}

pub spec fn was_mixed_from(db: State, number: Int, material_id: Str, batch_number: Int) -> Bool {
  bucket = db.buckets.row(number) else return false
  contents = state.open_unchecked(some(bucket.contents)) else return false
  any it in contents.mix {
    it.material_id == material_id and it.batch_number == batch_number
  }
}

// These are the numbers of just the loads that have the bucket, each once and lowest first.
pub spec fn are_loads_of(numbers: [Int], db: State, bucket_number: Int) -> Bool {
  is_complete = every number: Int {
    has_it = db.loads.row(number) is some(load)
      and any line in load.lines { line.bucket == bucket_number }
    numbers.has(number) == has_it
  }

  is_complete and numbers.strictly_sorted((a, b) => a < b)
}

pub spec fn may_open_bucket(db: State, user: User, number: Int) -> Bool {
  db.buckets.row(number) is some(bucket) and may_open(db, user, bucket.glaze_id)
}

pub spec fn may_open(db: State, user: User, glaze_id: Str) -> Bool {
  glaze = db.glazes.row(glaze_id) else return false
  glaze.potter_id == user.id or user.role >= Role.keeper.rank()
}
