// The rules for the names of glazes and materials.
part of state

fn keep_name_rules(before: State, after: State, edit tx: saved_state.Tx) {
  glazes_differ = after.glazes.all_new_values(
    before.glazes,
    glaze => name_key(glaze.name),
    key => after.glazes.count_by(it => it.name, key) == 1,
  )

  materials_differ = after.materials.all_new_values(
    before.materials,
    material => name_key(material.name),
    key => after.materials.count_by(it => it.name, key) == 1,
  )

  tx.guard_rule(
    "a glaze or a material isn't given another's name",
    glazes_differ and materials_differ,
  )

  none_freed = after.past_names.all_changes(before.past_names, (_, _, row) => row is not none)
  are_saved = after.glazes.all_changes(before.glazes, (id, old_row, new_row) => {
    was = old_row else return true
    is_judged = not (open_unchecked(before.verdicts.get(id)) else []).is_empty()
    not is_judged or keeps_name(old_row, new_row) or after.past_names.has((id, was.name))
  })

  // One of two glazes that an earlier release let share a name may keep it when the other has gone.
  none_taken = after.glazes.all_changes(before.glazes, (id, old_row, new_row) => {
    now = new_row else return true
    keeps_name(old_row, new_row) or not after.is_anothers_past_name(now.name, id)
  })

  past_names_stay_taken = tx.keeps_rule(
    "a judged glaze's past names are its own for good",
    none_freed and are_saved and none_taken,
  )
  proved require past_names_stay_taken
}

fn keeps_name(old_row: Glaze?, new_row: Glaze?) -> Bool {
  old_row is some(was) and new_row is some(now) and name_key(was.name) == name_key(now.name)
}
