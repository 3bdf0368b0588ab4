// The rules for changing and deleting a glaze and its recipe.
part of state

fn keep_glaze_rules(before: State, after: State, edit tx: saved_state.Tx) {
  only_its_potter_changes_a_glaze = tx.keeps_rule(
    "only its potter can change a glaze",
    after.glazes.all_changes(
      before.glazes,
      (id, _, row) => before.may_write(tx.user_id, id, row?.potter_id),
    )
      and after.recipes.all_changes(
        before.recipes,
        (id, _, row) => before.may_write(tx.user_id, id, row?.owner),
      ),
  )
  proved require only_its_potter_changes_a_glaze

  deleted_glazes_leave_nothing = tx.keeps_rule(
    "a deleted glaze leaves nothing in the book",
    after.glazes.all_changes(before.glazes, (id, _, row) => {
      has_rows = after.recipes.has(id) or after.tiles.has(id) or after.verdicts.has(id)
      row is not none or (not has_rows and after.buckets_of(id).is_empty())
    }),
  )
  proved require deleted_glazes_leave_nothing
}

// Whether the glaze is new or the user's, and the row that they leave for it, if any, is theirs.
fn State.may_write(self, user_id: Str, glaze_id: Str, row_owner: Str?) -> Bool {
  if @glazes.get(glaze_id) is some(glaze) and glaze.potter_id != user_id { return false }
  row_owner is none or row_owner == user_id
}
