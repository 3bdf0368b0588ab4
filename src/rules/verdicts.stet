// The rules for passes, failures and withdrawals.
part of state

fn keep_verdict_rules(before: State, after: State, edit tx: saved_state.Tx) {
  is_keeper = roles.is_keeper(tx.role)

  only_a_keeper_gives_verdicts = tx.keeps_rule(
    "only a keeper can give a verdict",
    is_keeper or after.verdicts.all_changes(before.verdicts, (_, _, row) => row is none),
  )
  proved require only_a_keeper_gives_verdicts

  judgments_are_of_waiting_tiles = tx.keeps_rule(
    "a pass or a failure is for the tile that was handed in",
    after.verdicts.all_changes(before.verdicts, (id, _, _) => {
      added_verdicts(before, after, id).all(
        verdict => verdict.outcome is :withdrawn
          or open_unchecked(before.tiles.get(id)) == verdict.tile
      )
    }),
  )
  proved require judgments_are_of_waiting_tiles

  // A tile that was left waiting could be passed after it had failed, or after a withdrawal.
  tiles_are_judged_once = tx.keeps_rule(
    "a tile is judged only once",
    after.verdicts.all_changes(before.verdicts, (id, _, _) => {
      judgments = added_verdicts(before, after, id).count(it => it.outcome is not :withdrawn)
      judgments == 0 or (judgments == 1 and not after.tiles.has(id))
    }),
  )
  proved require tiles_are_judged_once

  // The next rule makes a withdrawal the only verdict of its change.
  withdrawals_follow_passes = tx.keeps_rule(
    "a withdrawal is of the latest pass",
    after.verdicts.all_changes(before.verdicts, (id, old_row, _) => {
      was = open_unchecked(old_row) else []
      added_verdicts(before, after, id).all(
        verdict => verdict.outcome is not :withdrawn or pass_to_withdraw(was)?.tile == verdict.tile
      )
    }),
  )
  proved require withdrawals_follow_passes

  // The ended tile may be in the kiln, so its number has to stay used.
  withdrawals_end_tiles = tx.keeps_rule(
    "no tile from before a withdrawal is judged after it",
    after.verdicts.all_changes(before.verdicts, (id, _, _) => {
      added = added_verdicts(before, after, id)
      if added.all(verdict => verdict.outcome is not :withdrawn) { return true }
      if added.size > 1 or after.tiles.has(id) { return false }
      ended = open_unchecked(before.tiles.get(id)) else return true
      before.glazes.get(id) is some(glaze)
        and ended.number <= after.last_tile_number(glaze.potter_id)
    }),
  )
  proved require withdrawals_end_tiles

  // Verdicts go only when their glaze is deleted.
  verdicts_stay = tx.keeps_rule(
    "nobody rewrites a past verdict",
    after.verdicts.all_changes(before.verdicts, (id, old_row, new_row) => {
      not after.glazes.has(id)
        or begins_with(open_unchecked(new_row) else [], open_unchecked(old_row) else [])
    }),
  )
  proved require verdicts_stay
}

fn added_verdicts(before: State, after: State, glaze_id: Str) -> List<Verdict> {
  was = open_unchecked(before.verdicts.get(glaze_id)) else []
  now = open_unchecked(after.verdicts.get(glaze_id)) else []
  now[min(was.size, now.size)..]
}
