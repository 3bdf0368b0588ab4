// The rules for people's names and invitations.
part of state

fn keep_people_rules(before: State, after: State, edit tx: saved_state.Tx) {
  is_keeper = roles.is_keeper(tx.role)

  tx.guard_rule(
    "only a keeper can set someone else's name",
    is_keeper or after.names.all_changes(before.names, (id, _, _) => id == tx.user_id),
  )

  invitations_name_their_senders = tx.keeps_rule(
    "an invitation is put down to the keeper who sends it",
    after.inviters.all_changes(before.inviters, (_, _, sender_id) => {
      is_keeper and (sender_id is none or sender_id == tx.user_id)
    }),
  )
  proved require invitations_name_their_senders
}
