// The rules for changing and deleting a glaze and its recipe.
part of state

fn keep_glaze_rules(before: State, after: State, edit tx: saved_state.Tx) {
  only_its_potter_changes_a_glaze(before, after, edit tx)
  deleted_glazes_leave_nothing(before, after, edit tx)
}

fn only_its_potter_changes_a_glaze(before: State, after: State, edit tx: saved_state.Tx) {
  holds = after.glazes.all_changes(
    before.glazes,
    (id, _, row) => before.may_write(tx.user_id, id, row?.potter_id),
  )
    and after.recipes.all_changes(
      before.recipes,
      (id, _, row) => before.may_write(tx.user_id, id, row?.owner),
    )

  is_kept = tx.keeps_rule("only its potter can change a glaze", holds)
  proved require is_kept
}

fn deleted_glazes_leave_nothing(before: State, after: State, edit tx: saved_state.Tx) {
  holds = after.glazes.all_changes(before.glazes, (id, _, row) => {
    has_rows = after.recipes.has(id) or after.tiles.has(id) or after.verdicts.has(id)
    row is not none or (not has_rows and after.buckets_of(id).is_empty())
  })

  is_kept = tx.keeps_rule("a deleted glaze leaves nothing in the book", holds)
  proved require is_kept
}

// Whether the glaze is new or the user's, and the row that they leave for it, if any, is theirs.
fn State.may_write(self, user_id: Str, glaze_id: Str, row_owner: Str?) -> Bool {
  if @glazes.get(glaze_id) is some(glaze) and glaze.potter_id != user_id { return false }
  row_owner is none or row_owner == user_id
}
