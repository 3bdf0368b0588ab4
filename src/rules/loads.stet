// The rules for what goes in the kiln.
part of state

fn keep_load_rules(before: State, after: State, edit tx: saved_state.Tx) {
  only_a_keeper_adds_loads(before, after, edit tx)
  loads_are_approved(before, after, edit tx)
}

fn only_a_keeper_adds_loads(before: State, after: State, edit tx: saved_state.Tx) {
  holds = after.loads.all_changes(before.loads, (_, old_row, _) => {
    old_row is none and roles.is_keeper(tx.role)
  })

  is_kept = tx.keeps_rule("only a keeper records a load, and nobody rewrites it", holds)
  proved require is_kept
}

fn loads_are_approved(before: State, after: State, edit tx: saved_state.Tx) {
  holds = after.loads.all_changes(before.loads, (_, _, row) => {
    load = row else return true
    not load.lines.is_empty() and load.lines.all(line => before.may_load(line))
  })

  is_kept = tx.keeps_rule("a load holds only approved buckets", holds)
  proved require is_kept
}

// The line's bucket is approved, and is of the glaze that it names.
fn State.may_load(self, line: LoadLine) -> Bool {
  claim result
    == (@buckets.row(line.bucket) is some(row)
      and @glazes.row(row.glaze_id)?.name == line.glaze_name
      and truth.bucket_standing_today(self, line.bucket) is some(:approved))

  bucket = @buckets.get(line.bucket) else return false
  contents = open_unchecked(some(bucket.contents)) else return false
  verdicts = open_unchecked(@verdicts.get(bucket.glaze_id)) else []
  @glazes.get(bucket.glaze_id)?.name == line.glaze_name
    and bucket_standing(contents.mix, @grounds(verdicts)) is :approved
}
