// The rules for recording a bucket and marking it empty.
part of state

fn keep_bucket_rules(before: State, after: State, edit tx: saved_state.Tx) {
  bucket_numbers_are_not_reused(before, after, edit tx)
  only_its_potter_changes_a_bucket(before, after, edit tx)
  buckets_record_their_recipes(before, after, edit tx)
  buckets_stay(before, after, edit tx)
}

fn bucket_numbers_are_not_reused(before: State, after: State, edit tx: saved_state.Tx) {
  holds = after.last_bucket_number >= before.last_bucket_number
    and after.buckets.all_changes(before.buckets, (number, old_row, _) => {
      old_row is not none or before.last_bucket_number < number <= after.last_bucket_number
    })

  is_kept = tx.keeps_rule("no bucket's number is reused", holds)
  proved require is_kept
}

fn only_its_potter_changes_a_bucket(before: State, after: State, edit tx: saved_state.Tx) {
  holds = after.buckets.all_changes(before.buckets, (_, old_row, new_row) => {
    bucket = old_row else (new_row else return true)
    before.glazes.get(bucket.glaze_id)?.potter_id == tx.user_id
  })

  is_kept = tx.keeps_rule("only its potter can record a bucket or mark it empty", holds)
  proved require is_kept
}

fn buckets_record_their_recipes(before: State, after: State, edit tx: saved_state.Tx) {
  holds = after.buckets.all_changes(before.buckets, (_, old_row, new_row) => {
    if old_row is not none { return true }
    bucket = new_row else return true
    contents = open_unchecked(some(bucket.contents)) else return false
    recipe = open_unchecked(before.recipes.get(bucket.glaze_id)) else return false
    before.is_mixed_from(contents.mix, recipe)
  })

  is_kept = tx.keeps_rule("a bucket records its recipe's weights, from batches in the book", holds)
  proved require is_kept
}

// A bucket goes only when its glaze is deleted.
fn buckets_stay(before: State, after: State, edit tx: saved_state.Tx) {
  holds = after.buckets.all_changes(before.buckets, (_, old_row, new_row) => {
    was = old_row else return true
    now = new_row else return not after.glazes.has(was.glaze_id)
    now.glaze_id == was.glaze_id and now.contents == was.contents
  })

  is_kept = tx.keeps_rule("what's in a bucket never changes", holds)
  proved require is_kept
}

fn State.is_mixed_from(self, mix: Mix, recipe: Recipe) -> Bool {
  if mix.size != recipe.ingredients.size { return false }
  for i, portion in mix {
    line = recipe.ingredients[i]
    stocked = @materials.get(line.material_id) else return false
    if stocked.weigh_out_batch(portion.batch_number, line.grams) != portion { return false }
  }

  true
}
