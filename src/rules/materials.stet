// The rules for the materials, their batches and marks, and the tolerance.
part of state

fn keep_material_rules(before: State, after: State, edit tx: saved_state.Tx) {
  is_keeper = roles.is_keeper(tx.role)

  only_a_keeper_changes_materials = tx.keeps_rule(
    "only a keeper can change the materials",
    is_keeper or after.materials.all_changes(before.materials, (_, _, _) => false),
  )
  proved require only_a_keeper_changes_materials

  only_a_keeper_changes_tolerance = tx.keeps_rule(
    "only a keeper can change the tolerance",
    is_keeper or after.tolerance == before.tolerance,
  )
  proved require only_a_keeper_changes_tolerance

  batches_stay = tx.keeps_rule(
    "nobody rewrites a past batch",
    after.materials.all_changes(before.materials, (_, old_row, new_row) => {
      was = old_row else return true
      new_row is some(now) and begins_with(now.batches, was.batches)
    }),
  )
  proved require batches_stay

  only_a_keeper_marks = tx.keeps_rule(
    "only a keeper marks a batch, or undoes that",
    is_keeper or after.marks == before.marks,
  )
  proved require only_a_keeper_marks

  // Batches are only added, so a marked one never comes back into use.
  only_replaced_batches_are_marked = tx.keeps_rule(
    "only a batch that has been replaced is marked",
    after.marks == before.marks or after.marks.all(key => {
      before.marks.has(key)
        or (after.materials.get(key.material_id()) is some(stocked)
          and 1 <= key.number() < stocked.batches.size)
    }),
  )
  proved require only_replaced_batches_are_marked
}
