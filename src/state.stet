// What the server saves, and the rules that every change has to follow. Rows are held in memory,
// and each change is synced to a log on disk before the reply is sent.
import unicode
import server/members
import server/saved_state
import server/store
import ../share/material { Material }
import ../share/words { Name }
import ./roles
import ./roles { Role }

pub data MaterialIndexes { name: store.Index<Text> }

pub MaterialIndexes is store.Indexes<Text, Material> {
  fn add_keys(edit self, _id: Text, row: Material) { @name.add_unique(unicode.name_key(row.name)) }
}

pub type State {
  pub names: store.Table<Text, Name> = store.Table(),  // by user id
  pub materials: store.Table<Text, Material, store.InMemory, MaterialIndexes> = store.Table(),
}

pub State is store.Tables

pub const database = saved_state.Database<State>.new()

// Users sign in with an email address that they've shown is theirs. Their session is in a cookie.
pub const store_options: saved_state.Options = saved_state.Options {
  members: members.Options {
    token_transport: :cookie,
    names: :confirmed_emails,
    top_role: Role.keeper.rank(),  // This lets a new keeper demote the one who has handed over.
  },
}

pub State is saved_state.Stored {
  keeps_members = true
  keeps_jobs = true
  staff_role = Role.keeper.rank()

  // This runs after every change, and nothing is saved if a rule is broken. Each `proved require`
  // also has `stet prove` show that no mutation can break its rule.
  fn rules(before: State, after: State, edit tx: saved_state.Tx) {
    State { names, materials } = after
    is_keeper = roles.is_keeper(tx.role)

    only_own_name = names.all_changes(before.names, (id, _, _) => id == tx.user_id)
    tx.guard_rule("only a keeper can set someone else's name", only_own_name or is_keeper)

    same_materials = materials.all_changes(before.materials, (_, _, _) => false)
    kept_materials =
      tx.keeps_rule("only a keeper can change the materials", is_keeper or same_materials)
    proved require kept_materials

    batches_stay = materials.all_changes(before.materials, (_, old_row, new_row) => {
      was = old_row else return true
      new_row is some(now) and begins_with(now.batches, was.batches)
    })

    kept_batches = tx.keeps_rule("nobody rewrites a past batch", batches_stay)
    proved require kept_batches
  }
}

fn begins_with<T: Equal>(whole: [T], start: [T]) -> Bool {
  start.size <= whole.size and whole[..start.size] == start
}
