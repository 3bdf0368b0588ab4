// The rules for the materials, their batches and marks, and the tolerance.
part of state

fn keep_material_rules(before: State, after: State, edit tx: saved_state.Tx) {
  only_a_keeper_changes_materials(before, after, edit tx)
  only_a_keeper_changes_tolerance(before, after, edit tx)
  batches_stay(before, after, edit tx)
  only_a_keeper_marks(before, after, edit tx)
  only_replaced_batches_are_marked(before, after, edit tx)
}

fn only_a_keeper_changes_materials(before: State, after: State, edit tx: saved_state.Tx) {
  holds =
    roles.is_keeper(tx.role) or after.materials.all_changes(before.materials, (_, _, _) => false)

  is_kept = tx.keeps_rule("only a keeper can change the materials", holds)
  proved require is_kept
}

fn only_a_keeper_changes_tolerance(before: State, after: State, edit tx: saved_state.Tx) {
  holds = roles.is_keeper(tx.role) or after.tolerance == before.tolerance
  is_kept = tx.keeps_rule("only a keeper can change the tolerance", holds)
  proved require is_kept
}

fn batches_stay(before: State, after: State, edit tx: saved_state.Tx) {
  holds = after.materials.all_changes(before.materials, (_, old_row, new_row) => {
    was = old_row else return true
    new_row is some(now) and begins_with(now.batches, was.batches)
  })

  is_kept = tx.keeps_rule("nobody rewrites a past batch", holds)
  proved require is_kept
}

fn only_a_keeper_marks(before: State, after: State, edit tx: saved_state.Tx) {
  holds = roles.is_keeper(tx.role) or after.marks == before.marks
  is_kept = tx.keeps_rule("only a keeper marks a batch, or undoes that", holds)
  proved require is_kept
}

// Batches are only added, so a marked one never comes back into use.
fn only_replaced_batches_are_marked(before: State, after: State, edit tx: saved_state.Tx) {
  holds = after.marks == before.marks or after.marks.all(key => {
    before.marks.has(key)
      or (after.materials.get(key.material_id()) is some(stocked)
        and 1 <= key.number() < stocked.batches.size)
  })

  is_kept = tx.keeps_rule("only a batch that has been replaced is marked", holds)
  proved require is_kept
}
