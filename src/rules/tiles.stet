// The rules for a tile that's waiting, and for its number.
part of state

fn keep_tile_rules(before: State, after: State, edit tx: saved_state.Tx) {
  is_keeper = roles.is_keeper(tx.role)

  tiles_record_their_recipes = tx.keeps_rule(
    "a tile records its potter's recipe as it was mixed",
    after.tiles.all_changes(before.tiles, (id, old_row, new_row) => {
      tile = open_unchecked(new_row) else return true
      recipe = open_unchecked(before.recipes.get(id)) else return false
      old_row is none
        and before.may_write(tx.user_id, id, new_row?.owner)
        and tile.mix == before.mix_of(recipe)
    }),
  )
  proved require tiles_record_their_recipes

  only_rise = after.tile_numbers.all_changes(before.tile_numbers, (id, old_row, new_row) => {
    (id == tx.user_id or is_keeper)
      and new_row?.owner == id
      and (open_unchecked(new_row) else 0) > (open_unchecked(old_row) else 0)
  })

  are_new = after.tiles.all_changes(before.tiles, (_, _, row) => {
    (potter_id, tile) = (row?.owner else return true, open_unchecked(row) else return true)
    before.last_tile_number(potter_id) < tile.number <= after.last_tile_number(potter_id)
  })

  tile_numbers_are_not_reused =
    tx.keeps_rule("a potter's tile never gets a number that they've used", only_rise and are_new)
  proved require tile_numbers_are_not_reused

  tiles_wait_for_a_verdict = tx.keeps_rule(
    "a tile waits until there's a verdict, or its potter takes it back",
    after.tiles.all_changes(before.tiles, (id, _, row) => {
      row is not none
        or before.glazes.get(id)?.potter_id == tx.user_id
        or not added_verdicts(before, after, id).is_empty()
    }),
  )
  proved require tiles_wait_for_a_verdict
}

fn State.last_tile_number(self, potter_id: Str) -> Int {
  open_unchecked(@tile_numbers.get(potter_id)) else 0
}
