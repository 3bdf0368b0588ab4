// The rules for passes, failures and withdrawals.
part of state

fn keep_verdict_rules(before: State, after: State, edit tx: saved_state.Tx) {
  only_a_keeper_gives_verdicts(before, after, edit tx)
  judgments_are_of_waiting_tiles(before, after, edit tx)
  tiles_are_judged_once(before, after, edit tx)
  withdrawals_follow_passes(before, after, edit tx)
  withdrawals_end_tiles(before, after, edit tx)
  verdicts_stay(before, after, edit tx)
}

fn only_a_keeper_gives_verdicts(before: State, after: State, edit tx: saved_state.Tx) {
  holds = roles.is_keeper(tx.role)
    or after.verdicts.all_changes(before.verdicts, (_, _, row) => row is none)

  is_kept = tx.keeps_rule("only a keeper can give a verdict", holds)
  proved require is_kept
}

fn judgments_are_of_waiting_tiles(before: State, after: State, edit tx: saved_state.Tx) {
  holds = after.verdicts.all_changes(before.verdicts, (id, _, _) => {
    added_verdicts(before, after, id).all(
      verdict => verdict.outcome is :withdrawn
        or open_unchecked(before.tiles.get(id)) == verdict.tile
    )
  })

  is_kept = tx.keeps_rule("a pass or a failure is for the tile that was handed in", holds)
  proved require is_kept
}

// A tile that was left waiting could be passed after it had failed, or after a withdrawal.
fn tiles_are_judged_once(before: State, after: State, edit tx: saved_state.Tx) {
  holds = after.verdicts.all_changes(before.verdicts, (id, _, _) => {
    judgments = added_verdicts(before, after, id).count(it => it.outcome is not :withdrawn)
    judgments == 0 or (judgments == 1 and not after.tiles.has(id))
  })

  is_kept = tx.keeps_rule("a tile is judged only once", holds)
  proved require is_kept
}

// The next rule makes a withdrawal the only verdict of its change.
fn withdrawals_follow_passes(before: State, after: State, edit tx: saved_state.Tx) {
  holds = after.verdicts.all_changes(before.verdicts, (id, old_row, _) => {
    was = open_unchecked(old_row) else []
    added_verdicts(before, after, id).all(
      verdict => verdict.outcome is not :withdrawn or pass_to_withdraw(was)?.tile == verdict.tile
    )
  })

  is_kept = tx.keeps_rule("a withdrawal is of the latest pass", holds)
  proved require is_kept
}

// The ended tile may be in the kiln, so its number has to stay used.
fn withdrawals_end_tiles(before: State, after: State, edit tx: saved_state.Tx) {
  holds = after.verdicts.all_changes(before.verdicts, (id, _, _) => {
    added = added_verdicts(before, after, id)
    if added.all(verdict => verdict.outcome is not :withdrawn) { return true }
    if added.size > 1 or after.tiles.has(id) { return false }
    ended = open_unchecked(before.tiles.get(id)) else return true
    before.glazes.get(id) is some(glaze) and ended.number <= after.last_tile_number(glaze.potter_id)
  })

  is_kept = tx.keeps_rule("no tile from before a withdrawal is judged after it", holds)
  proved require is_kept
}

// Verdicts go only when their glaze is deleted.
fn verdicts_stay(before: State, after: State, edit tx: saved_state.Tx) {
  holds = after.verdicts.all_changes(before.verdicts, (id, old_row, new_row) => {
    not after.glazes.has(id)
      or begins_with(open_unchecked(new_row) else [], open_unchecked(old_row) else [])
  })

  is_kept = tx.keeps_rule("nobody rewrites a past verdict", holds)
  proved require is_kept
}

fn added_verdicts(before: State, after: State, glaze_id: Str) -> List<Verdict> {
  was = open_unchecked(before.verdicts.get(glaze_id)) else []
  now = open_unchecked(after.verdicts.get(glaze_id)) else []
  now[min(was.size, now.size)..]
}
