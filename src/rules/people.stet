// The rules for people's names and invitations.
part of state

fn keep_people_rules(before: State, after: State, edit tx: saved_state.Tx) {
  only_a_keeper_names_others(before, after, edit tx)
  invitations_name_their_senders(before, after, edit tx)
}

fn only_a_keeper_names_others(before: State, after: State, edit tx: saved_state.Tx) {
  holds = roles.is_keeper(tx.role)
    or after.names.all_changes(before.names, (id, _, _) => id == tx.user_id)

  tx.guard_rule("only a keeper can set someone else's name", holds)
}

fn invitations_name_their_senders(before: State, after: State, edit tx: saved_state.Tx) {
  holds = after.inviters.all_changes(before.inviters, (_, _, sender_id) => {
    roles.is_keeper(tx.role) and (sender_id is none or sender_id == tx.user_id)
  })

  is_kept = tx.keeps_rule("an invitation is put down to the keeper who sends it", holds)
  proved require is_kept
}
