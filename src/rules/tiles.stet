// The rules for a tile that's waiting, and for its number.
part of state

fn keep_tile_rules(before: State, after: State, edit tx: saved_state.Tx) {
  tiles_record_their_recipes(before, after, edit tx)
  tile_numbers_are_not_reused(before, after, edit tx)
  tiles_wait_for_a_verdict(before, after, edit tx)
}

fn tiles_record_their_recipes(before: State, after: State, edit tx: saved_state.Tx) {
  holds = after.tiles.all_changes(before.tiles, (id, old_row, new_row) => {
    tile = open_unchecked(new_row) else return true
    recipe = open_unchecked(before.recipes.get(id)) else return false
    old_row is none
      and before.may_write(tx.user_id, id, new_row?.owner)
      and tile.mix == before.mix_of(recipe)
  })

  is_kept = tx.keeps_rule("a tile records its potter's recipe as it was mixed", holds)
  proved require is_kept
}

fn tile_numbers_are_not_reused(before: State, after: State, edit tx: saved_state.Tx) {
  only_rise = after.tile_numbers.all_changes(before.tile_numbers, (id, old_row, new_row) => {
    (id == tx.user_id or roles.is_keeper(tx.role))
      and new_row?.owner == id
      and (open_unchecked(new_row) else 0) > (open_unchecked(old_row) else 0)
  })

  are_new = after.tiles.all_changes(before.tiles, (_, _, row) => {
    (potter_id, tile) = (row?.owner else return true, open_unchecked(row) else return true)
    before.last_tile_number(potter_id) < tile.number <= after.last_tile_number(potter_id)
  })

  holds = only_rise and are_new
  is_kept = tx.keeps_rule("a potter's tile never gets a number that they've used", holds)
  proved require is_kept
}

fn tiles_wait_for_a_verdict(before: State, after: State, edit tx: saved_state.Tx) {
  holds = after.tiles.all_changes(before.tiles, (id, _, row) => {
    row is not none
      or before.glazes.get(id)?.potter_id == tx.user_id
      or not added_verdicts(before, after, id).is_empty()
  })

  is_kept =
    tx.keeps_rule("a tile waits until there's a verdict, or its potter takes it back", holds)
  proved require is_kept
}

fn State.last_tile_number(self, potter_id: Str) -> Int {
  open_unchecked(@tile_numbers.get(potter_id)) else 0
}
