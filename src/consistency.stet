// How the tables have to agree with one another, and the invariants that keep them so.
part of state

pub spec fn State.is_valid(self) -> Bool {
  @rows_are_their_potters()
    and @buckets_are_their_potters()
    and @materials_have_own_ids()
    and @recipes_can_be_mixed()
}

// A glaze has a recipe, and its private rows are its potter's. No private row is without a glaze.
spec fn State.rows_are_their_potters(self) -> Bool {
  every id: Text {
    potter_id = @glazes.row(id)?.potter_id
    @recipes.row(id)?.owner == potter_id
      and (if @tiles.row(id) is some(row) { row.owner == potter_id })
      and (if @verdicts.row(id) is some(row) { row.owner == potter_id })
  }
}

pub spec fn State.buckets_are_their_potters(self) -> Bool {
  every number: Int {
    if @buckets.row(number) is some(row) {
      @glazes.row(row.glaze_id)?.potter_id == row.contents.owner
    }
  }
}

spec fn State.materials_have_own_ids(self) -> Bool {
  every id: Text {
    if @materials.row(id) is some(row) { row.id == id }
  }
}

spec fn State.recipes_can_be_mixed(self) -> Bool {
  every id: Text { @can_mix(id) }
}

spec fn State.can_mix(self, glaze_id: Str) -> Bool {
  recipe = open_unchecked(@recipes.row(glaze_id)) else return true
  every line in recipe.ingredients { @materials.row(line.material_id) is not none }
}

pub proof fn new_state_is_valid() { claim State {}.is_valid() }

// Returns whether they all hold, which the prover doesn't get from `checks.have_passed`.
fn check_tables_agree(before: State, after: State, edit checks: saved_state.Checks) -> Bool {
  have_recipes =
    all_changed_glazes(before, after, id => after.recipes.has(id) or not after.glazes.has(id))
  checks.guard_rule("every glaze has a recipe", have_recipes)

  owners_match = all_changed_glazes(before, after, id => after.potter_owns_rows(id))
  checks.guard_rule("a recipe, a tile or a verdict belongs to its glaze's potter", owners_match)

  buckets_match = after.buckets.all_changes(
    before.buckets,
    (number, _, _) => after.potter_owns_bucket(number),
  )
    and after.glazes.all_changes(before.glazes, (id, _, _) => {
      after.buckets_of(id).all(number => after.potter_owns_bucket(number))
    })

  checks.guard_rule("a bucket belongs to its glaze's potter", buckets_match)

  ids_match = after.materials.all_changes(before.materials, (id, _, row) => row?.id == id)
  checks.guard_rule("a material stays in the book, under its own id", ids_match)

  // At a start these two agree, but the prover can only follow the walk.
  are_stocked = if before.recipes.size() == 0 {
    after.stocks_every_recipe()
  } else {
    after.recipes.all_changes(before.recipes, (id, _, _) => after.stocks_recipe(id))
  }

  checks.guard_rule("a recipe's materials are in the book", are_stocked)

  // List only what's guarded above.
  have_recipes and owners_match and buckets_match and ids_match and are_stocked
}

// Whether `holds` is true of each glaze that has had a row added, edited or removed in any table.
fn all_changed_glazes(before: State, after: State, holds: fn(Str) -> Bool) -> Bool {
  after.glazes.all_changes(before.glazes, (id, _, _) => holds(id))
    and after.recipes.all_changes(before.recipes, (id, _, _) => holds(id))
    and after.tiles.all_changes(before.tiles, (id, _, _) => holds(id))
    and after.verdicts.all_changes(before.verdicts, (id, _, _) => holds(id))
}

// A row that has no glaze has no potter either, so this is false of it.
fn State.potter_owns_rows(self, glaze_id: Str) -> Bool {
  potter_id = @glazes.get(glaze_id)?.potter_id
  is_absent_or(@recipes.get(glaze_id)?.owner, potter_id)
    and is_absent_or(@tiles.get(glaze_id)?.owner, potter_id)
    and is_absent_or(@verdicts.get(glaze_id)?.owner, potter_id)
}

fn State.potter_owns_bucket(self, number: Int) -> Bool {
  bucket = @buckets.get(number) else return true
  @glazes.get(bucket.glaze_id)?.potter_id == bucket.contents.owner
}

fn is_absent_or(owner: Str?, expected: Str?) -> Bool { owner is none or owner == expected }

fn State.stocks_recipe(self, glaze_id: Str) -> Bool {
  claim result == @can_mix(glaze_id)

  recipe = open_unchecked(@recipes.get(glaze_id)) else return true
  recipe.ingredients.all(line => @materials.has(line.material_id))
}

fn State.stocks_every_recipe(self) -> Bool {
  claim if result { @recipes_can_be_mixed() }

  @recipes.all().keys().all(id => @stocks_recipe(id))
}
