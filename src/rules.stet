// The rules that every change has to follow. Each subject has a file in rules/. Where a
// `proved require` follows a rule, `stet prove` also shows that no mutation can break it.
// consistency.stet has how the tables agree, such as that every glaze has a recipe.
part of state

pub State is saved_state.Stored {
  keeps_members = true
  keeps_jobs = true
  staff_role = Role.keeper.rank()

  // This runs after every change, and nothing is saved if a rule is broken.
  fn rules(before: State, after: State, edit tx: saved_state.Tx) {
    // A new table won't compile until it's listed here, so that its rules aren't forgotten.
    State {
      names: _,
      inviters: _,
      materials: _,
      tolerance: _,
      marks: _,
      glazes: _,
      recipes: _,
      past_names: _,
      tiles: _,
      tile_numbers: _,
      verdicts: _,
      buckets: _,
      last_bucket_number: _,
      loads: _,
    } = after

    keep_people_rules(before, after, edit tx)
    keep_material_rules(before, after, edit tx)
    keep_glaze_rules(before, after, edit tx)
    keep_name_rules(before, after, edit tx)
    keep_tile_rules(before, after, edit tx)
    keep_verdict_rules(before, after, edit tx)
    keep_bucket_rules(before, after, edit tx)
    keep_load_rules(before, after, edit tx)

    // No mutation has to be stopped by the invariants below.
    if not tx.skips_proof {
      proved require if before.is_valid() { after.is_valid() }
    }
  }

  // These run after every change too, and a new release tests them on the rows that it starts with.
  fn invariants(before: State, after: State, edit checks: saved_state.Checks) {
    all_hold = check_tables_agree(before, after, edit checks)
    proved require if before.is_valid() and checks.have_passed() and all_hold { after.is_valid() }
  }
}

fn begins_with<T: Equal>(whole: [T], start: [T]) -> Bool {
  start.size <= whole.size and whole[..start.size] == start
}
