// The rules for recording a bucket and marking it empty.
part of state

fn keep_bucket_rules(before: State, after: State, edit tx: saved_state.Tx) {
  bucket_numbers_are_not_reused = tx.keeps_rule(
    "no bucket's number is reused",
    after.last_bucket_number >= before.last_bucket_number
      and after.buckets.all_changes(before.buckets, (number, old_row, _) => {
        old_row is not none or before.last_bucket_number < number <= after.last_bucket_number
      }),
  )
  proved require bucket_numbers_are_not_reused

  only_its_potter_changes_a_bucket = tx.keeps_rule(
    "only its potter can record a bucket or mark it empty",
    after.buckets.all_changes(before.buckets, (_, old_row, new_row) => {
      bucket = old_row else (new_row else return true)
      before.glazes.get(bucket.glaze_id)?.potter_id == tx.user_id
    }),
  )
  proved require only_its_potter_changes_a_bucket

  buckets_record_their_recipes = tx.keeps_rule(
    "a bucket records its recipe's weights, from batches in the book",
    after.buckets.all_changes(before.buckets, (_, old_row, new_row) => {
      if old_row is not none { return true }
      bucket = new_row else return true
      contents = open_unchecked(some(bucket.contents)) else return false
      recipe = open_unchecked(before.recipes.get(bucket.glaze_id)) else return false
      before.is_mixed_from(contents.mix, recipe)
    }),
  )
  proved require buckets_record_their_recipes

  // A bucket goes only when its glaze is deleted.
  buckets_stay = tx.keeps_rule(
    "what's in a bucket never changes",
    after.buckets.all_changes(before.buckets, (_, old_row, new_row) => {
      was = old_row else return true
      now = new_row else return not after.glazes.has(was.glaze_id)
      now.glaze_id == was.glaze_id and now.contents == was.contents
    }),
  )
  proved require buckets_stay
}

fn State.is_mixed_from(self, mix: Mix, recipe: Recipe) -> Bool {
  if mix.size != recipe.ingredients.size { return false }
  for i, portion in mix {
    line = recipe.ingredients[i]
    stocked = @materials.get(line.material_id) else return false
    if stocked.weigh_out_batch(portion.batch_number, line.grams) != portion { return false }
  }

  true
}
