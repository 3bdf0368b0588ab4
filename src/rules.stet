// The rules that every change has to follow.
part of state

pub State is saved_state.Stored {
  keeps_members = true
  keeps_jobs = true
  staff_role = Role.keeper.rank()

  // This runs after every change, and nothing is saved if a rule is broken. Each `proved require`
  // also has `stet prove` show that no mutation can break its rule.
  fn rules(before: State, after: State, edit tx: saved_state.Tx) {
    // A new table won't compile until it's listed here.
    State {
      names,
      materials,
      tolerance,
      marks,
      inviters,
      tile_numbers,
      past_names,
      buckets,
      last_bucket_number,
      loads,
      glazes,
      recipes,
      tiles,
      verdicts,
    } = after

    is_keeper = roles.is_keeper(tx.role)

    only_own_name = names.all_changes(before.names, (id, _, _) => id == tx.user_id)
    tx.guard_rule("only a keeper can set someone else's name", is_keeper or only_own_name)

    own_invitations = inviters.all_changes(before.inviters, (_, _, sender_id) => {
      is_keeper and (sender_id is none or sender_id == tx.user_id)
    })

    kept_inviters =
      tx.keeps_rule("an invitation is put down to the keeper who sends it", own_invitations)
    proved require kept_inviters

    names_are_free = glazes.all_new_values(
      before.glazes,
      glaze => name_key(glaze.name),
      key => glazes.count_by(it => it.name, key) == 1,
    )
      and materials.all_new_values(
        before.materials,
        material => name_key(material.name),
        key => materials.count_by(it => it.name, key) == 1,
      )

    tx.guard_rule("a glaze or a material isn't given another's name", names_are_free)

    same_materials = materials.all_changes(before.materials, (_, _, _) => false)
    kept_materials =
      tx.keeps_rule("only a keeper can change the materials", is_keeper or same_materials)
    proved require kept_materials

    same_tolerance = tolerance == before.tolerance
    kept_tolerance =
      tx.keeps_rule("only a keeper can change the tolerance", is_keeper or same_tolerance)
    proved require kept_tolerance

    kept_batches = tx.keeps_rule("nobody rewrites a past batch", batches_stay(before, after))
    proved require kept_batches

    same_marks = marks == before.marks
    kept_marks =
      tx.keeps_rule("only a keeper marks a batch, or undoes that", is_keeper or same_marks)
    proved require kept_marks

    // Batches are only added, so a marked one never comes back into use.
    are_past = same_marks or marks.all(key => {
      before.marks.has(key)
        or (materials.get(key.material_id()) is some(stocked)
          and 1 <= key.number() < stocked.batches.size)
    })

    kept_in_use = tx.keeps_rule("only a batch that has been replaced is marked", are_past)
    proved require kept_in_use

    kept_glazes = tx.keeps_rule(
      "only its potter can change a glaze",
      changes_own_glazes(before, after, tx.user_id),
    )
    proved require kept_glazes

    none_freed = past_names.all_changes(before.past_names, (_, _, row) => row is not none)
    kept_names = tx.keeps_rule(
      "a judged glaze's past names are its own for good",
      none_freed and past_names_are_saved(before, after) and no_past_name_is_taken(before, after),
    )
    proved require kept_names

    leaves_nothing = glazes.all_changes(before.glazes, (id, _, row) => {
      has_buckets = not after.buckets_of(id).is_empty()
      row is not none or not (recipes.has(id) or tiles.has(id) or verdicts.has(id) or has_buckets)
    })

    kept_deletion = tx.keeps_rule("a deleted glaze leaves nothing in the book", leaves_nothing)
    proved require kept_deletion

    kept_tiles = tx.keeps_rule(
      "a tile records its potter's recipe as it was mixed",
      tiles_are_true(before, after, tx.user_id),
    )
    proved require kept_tiles

    only_rise = tile_numbers.all_changes(before.tile_numbers, (id, old_row, new_row) => {
      (id == tx.user_id or is_keeper)
        and new_row?.owner == id
        and (inside(new_row) else 0) > (inside(old_row) else 0)
    })

    kept_numbers = tx.keeps_rule(
      "a potter's tile never gets a number that they've used",
      only_rise and tile_numbers_are_new(before, after),
    )
    proved require kept_numbers

    kept_waiting = tx.keeps_rule(
      "a tile waits until there's a verdict, or its potter takes it back",
      tiles_are_accounted_for(before, after, tx.user_id),
    )
    proved require kept_waiting

    none_given = verdicts.all_changes(before.verdicts, (_, _, row) => row is none)
    kept_judge = tx.keeps_rule("only a keeper can give a verdict", is_keeper or none_given)
    proved require kept_judge

    kept_judgments = tx.keeps_rule(
      "a pass or a failure is for the tile that was handed in",
      judgments_have_tiles(before, after),
    )
    proved require kept_judgments

    kept_once = tx.keeps_rule("a tile is judged only once", judgments_use_up_tiles(before, after))
    proved require kept_once

    kept_withdrawals =
      tx.keeps_rule("a withdrawal is of the latest pass", withdrawals_follow_passes(before, after))
    proved require kept_withdrawals

    kept_ending = tx.keeps_rule(
      "no tile from before a withdrawal is judged after it",
      withdrawals_end_tiles(before, after),
    )
    proved require kept_ending

    kept_verdicts = tx.keeps_rule("nobody rewrites a past verdict", verdicts_stay(before, after))
    proved require kept_verdicts

    are_numbered = last_bucket_number >= before.last_bucket_number
      and buckets.all_changes(before.buckets, (number, old_row, _) => {
        old_row is not none or before.last_bucket_number < number <= last_bucket_number
      })

    kept_bucket_numbers = tx.keeps_rule("no bucket's number is reused", are_numbered)
    proved require kept_bucket_numbers

    kept_own_buckets = tx.keeps_rule(
      "only its potter can record a bucket or mark it empty",
      changes_own_buckets(before, after, tx.user_id),
    )
    proved require kept_own_buckets

    kept_mixes = tx.keeps_rule(
      "a bucket records its recipe's weights, from batches in the book",
      new_buckets_are_true(before, after),
    )
    proved require kept_mixes

    kept_contents = tx.keeps_rule("what's in a bucket never changes", buckets_stay(before, after))
    proved require kept_contents

    only_added = loads.all_changes(before.loads, (_, old_row, _) => old_row is none and is_keeper)
    kept_loads = tx.keeps_rule("only a keeper records a load, and nobody rewrites it", only_added)
    proved require kept_loads

    kept_kiln =
      tx.keeps_rule("a load holds only approved buckets", loads_are_approved(before, after))
    proved require kept_kiln

    // No mutation has to be stopped by the invariants below.
    if not tx.skips_proof {
      proved require if before.is_valid() { after.is_valid() }
    }
  }

  // These run after every change too, and a new release tests them on the rows that it starts with.
  fn invariants(before: State, after: State, edit checks: saved_state.Checks) {
    have_recipes =
      all_changed_glazes(before, after, id => after.recipes.has(id) or not after.glazes.has(id))
    checks.guard_rule("every glaze has a recipe", have_recipes)

    owners_match = all_changed_glazes(before, after, id => after.potter_owns_rows(id))
    checks.guard_rule("a recipe, a tile or a verdict belongs to its glaze's potter", owners_match)

    buckets_match = after.buckets.all_changes(
      before.buckets,
      (number, _, _) => after.potter_owns_bucket(number),
    )
      and after.glazes.all_changes(before.glazes, (id, _, _) => {
        after.buckets_of(id).all(number => after.potter_owns_bucket(number))
      })

    checks.guard_rule("a bucket belongs to its glaze's potter", buckets_match)

    ids_match = after.materials.all_changes(before.materials, (id, _, row) => row?.id == id)
    checks.guard_rule("a material stays in the book, under its own id", ids_match)

    // At a start these two agree, but the prover can only follow the walk.
    are_stocked = if before.recipes.size() == 0 {
      after.stocks_every_recipe()
    } else {
      after.recipes.all_changes(before.recipes, (id, _, _) => after.stocks_recipe(id))
    }

    checks.guard_rule("a recipe's materials are in the book", are_stocked)

    // The prover doesn't get these from `have_passed`. List only what's guarded above.
    all_hold = have_recipes and owners_match and buckets_match and ids_match and are_stocked
    proved require if before.is_valid() and checks.have_passed() and all_hold { after.is_valid() }
  }
}

fn batches_stay(before: State, after: State) -> Bool {
  after.materials.all_changes(before.materials, (_, old_row, new_row) => {
    was = old_row else return true
    new_row is some(now) and begins_with(now.batches, was.batches)
  })
}

fn changes_own_glazes(before: State, after: State, user_id: Str) -> Bool {
  after.glazes.all_changes(
    before.glazes,
    (id, _, row) => before.may_write(user_id, id, row?.potter_id),
  )
    and after.recipes.all_changes(
      before.recipes,
      (id, _, row) => before.may_write(user_id, id, row?.owner),
    )
}

// Whether the glaze is new or the user's, and the row that they leave for it, if any, is theirs.
fn State.may_write(self, user_id: Str, glaze_id: Str, row_owner: Str?) -> Bool {
  if @glazes.get(glaze_id) is some(glaze) and glaze.potter_id != user_id { return false }
  row_owner is none or row_owner == user_id
}

fn past_names_are_saved(before: State, after: State) -> Bool {
  after.glazes.all_changes(before.glazes, (id, old_row, new_row) => {
    was = old_row else return true
    is_judged = not (inside(before.verdicts.get(id)) else []).is_empty()
    not is_judged or keeps_name(old_row, new_row) or after.past_names.has((id, was.name))
  })
}

// One of two glazes that an earlier release let share a name may keep it when the other has gone.
fn no_past_name_is_taken(before: State, after: State) -> Bool {
  after.glazes.all_changes(before.glazes, (id, old_row, new_row) => {
    now = new_row else return true
    keeps_name(old_row, new_row) or not after.is_anothers_past_name(now.name, id)
  })
}

fn keeps_name(old_row: Glaze?, new_row: Glaze?) -> Bool {
  old_row is some(was) and new_row is some(now) and name_key(was.name) == name_key(now.name)
}

fn tiles_are_true(before: State, after: State, user_id: Str) -> Bool {
  after.tiles.all_changes(before.tiles, (id, old_row, new_row) => {
    tile = inside(new_row) else return true
    recipe = inside(before.recipes.get(id)) else return false
    old_row is none
      and before.may_write(user_id, id, new_row?.owner)
      and tile.mix == before.mix_of(recipe)
  })
}

fn tile_numbers_are_new(before: State, after: State) -> Bool {
  after.tiles.all_changes(before.tiles, (_, _, row) => {
    (potter_id, tile) = (row?.owner else return true, inside(row) else return true)
    before.last_tile_number(potter_id) < tile.number <= after.last_tile_number(potter_id)
  })
}

fn State.last_tile_number(self, potter_id: Str) -> Int {
  inside(@tile_numbers.get(potter_id)) else 0
}

fn tiles_are_accounted_for(before: State, after: State, user_id: Str) -> Bool {
  after.tiles.all_changes(before.tiles, (id, _, row) => {
    row is not none
      or before.glazes.get(id)?.potter_id == user_id
      or not added_verdicts(before, after, id).is_empty()
  })
}

fn judgments_have_tiles(before: State, after: State) -> Bool {
  after.verdicts.all_changes(before.verdicts, (id, _, _) => {
    added_verdicts(before, after, id)
      .all(verdict => verdict.outcome is :withdrawn or inside(before.tiles.get(id)) == verdict.tile)
  })
}

// A tile that was left waiting could be passed after it had failed, or after a withdrawal.
fn judgments_use_up_tiles(before: State, after: State) -> Bool {
  after.verdicts.all_changes(before.verdicts, (id, _, _) => {
    judgments = added_verdicts(before, after, id).count(it => it.outcome is not :withdrawn)
    judgments == 0 or (judgments == 1 and not after.tiles.has(id))
  })
}

// The next rule makes a withdrawal the only verdict of its change.
fn withdrawals_follow_passes(before: State, after: State) -> Bool {
  after.verdicts.all_changes(before.verdicts, (id, old_row, _) => {
    was = inside(old_row) else []
    added_verdicts(before, after, id).all(
      verdict => verdict.outcome is not :withdrawn or pass_to_withdraw(was)?.tile == verdict.tile
    )
  })
}

// The ended tile may be in the kiln, so its number has to stay used.
fn withdrawals_end_tiles(before: State, after: State) -> Bool {
  after.verdicts.all_changes(before.verdicts, (id, _, _) => {
    added = added_verdicts(before, after, id)
    if added.all(verdict => verdict.outcome is not :withdrawn) { return true }
    if added.size > 1 or after.tiles.has(id) { return false }
    ended = inside(before.tiles.get(id)) else return true
    before.glazes.get(id) is some(glaze) and ended.number <= after.last_tile_number(glaze.potter_id)
  })
}

fn added_verdicts(before: State, after: State, glaze_id: Str) -> List<Verdict> {
  was = inside(before.verdicts.get(glaze_id)) else []
  now = inside(after.verdicts.get(glaze_id)) else []
  now[min(was.size, now.size)..]
}

// Verdicts go only when their glaze is deleted.
fn verdicts_stay(before: State, after: State) -> Bool {
  after.verdicts.all_changes(before.verdicts, (id, old_row, new_row) => {
    not after.glazes.has(id) or begins_with(inside(new_row) else [], inside(old_row) else [])
  })
}

fn changes_own_buckets(before: State, after: State, user_id: Str) -> Bool {
  after.buckets.all_changes(before.buckets, (_, old_row, new_row) => {
    bucket = old_row else (new_row else return true)
    before.glazes.get(bucket.glaze_id)?.potter_id == user_id
  })
}

fn new_buckets_are_true(before: State, after: State) -> Bool {
  after.buckets.all_changes(before.buckets, (_, old_row, new_row) => {
    if old_row is not none { return true }
    bucket = new_row else return true
    contents = inside(some(bucket.contents)) else return false
    recipe = inside(before.recipes.get(bucket.glaze_id)) else return false
    before.is_mixed_from(contents.mix, recipe)
  })
}

fn State.is_mixed_from(self, mix: Mix, recipe: Recipe) -> Bool {
  if mix.size != recipe.ingredients.size { return false }
  for i, portion in mix {
    line = recipe.ingredients[i]
    stocked = @materials.get(line.material_id) else return false
    if stocked.weigh_out_batch(portion.batch_number, line.grams) != portion { return false }
  }

  true
}

// A bucket goes only when its glaze is deleted.
fn buckets_stay(before: State, after: State) -> Bool {
  after.buckets.all_changes(before.buckets, (_, old_row, new_row) => {
    was = old_row else return true
    now = new_row else return not after.glazes.has(was.glaze_id)
    now.glaze_id == was.glaze_id and now.contents == was.contents
  })
}

fn loads_are_approved(before: State, after: State) -> Bool {
  after.loads.all_changes(before.loads, (_, _, row) => {
    load = row else return true
    not load.lines.is_empty() and load.lines.all(line => before.may_load(line))
  })
}

// The line's bucket is approved, and is of the glaze that it names.
fn State.may_load(self, line: LoadLine) -> Bool {
  claim result
    == (@buckets.row(line.bucket) is some(row)
      and @glazes.row(row.glaze_id)?.name == line.glaze_name
      and truth.bucket_standing_today(self, line.bucket) is some(:approved))

  bucket = @buckets.get(line.bucket) else return false
  contents = inside(some(bucket.contents)) else return false
  verdicts = inside(@verdicts.get(bucket.glaze_id)) else []
  @glazes.get(bucket.glaze_id)?.name == line.glaze_name
    and bucket_standing(contents.mix, @grounds(verdicts)) is :approved
}

// This reads anybody's row, so a claim in main.stet limits what may call it.
pub fn inside<T: Copy + Owned>(row: Private<T>?) -> T? {
  stored = try row
  copy try stored.read(private_rows.read_as(stored.owner))
}

fn begins_with<T: Equal>(whole: [T], start: [T]) -> Bool {
  start.size <= whole.size and whole[..start.size] == start
}
