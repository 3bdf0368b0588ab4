// The rules for what goes in the kiln.
part of state

fn keep_load_rules(before: State, after: State, edit tx: saved_state.Tx) {
  is_keeper = roles.is_keeper(tx.role)

  only_a_keeper_adds_loads = tx.keeps_rule(
    "only a keeper records a load, and nobody rewrites it",
    after.loads.all_changes(before.loads, (_, old_row, _) => old_row is none and is_keeper),
  )
  proved require only_a_keeper_adds_loads

  loads_are_approved = tx.keeps_rule(
    "a load holds only approved buckets",
    after.loads.all_changes(before.loads, (_, _, row) => {
      load = row else return true
      not load.lines.is_empty() and load.lines.all(line => before.may_load(line))
    }),
  )
  proved require loads_are_approved
}

// The line's bucket is approved, and is of the glaze that it names.
fn State.may_load(self, line: LoadLine) -> Bool {
  claim result
    == (@buckets.row(line.bucket) is some(row)
      and @glazes.row(row.glaze_id)?.name == line.glaze_name
      and truth.bucket_standing_today(self, line.bucket) is some(:approved))

  bucket = @buckets.get(line.bucket) else return false
  contents = open_unchecked(some(bucket.contents)) else return false
  verdicts = open_unchecked(@verdicts.get(bucket.glaze_id)) else []
  @glazes.get(bucket.glaze_id)?.name == line.glaze_name
    and bucket_standing(contents.mix, @grounds(verdicts)) is :approved
}
