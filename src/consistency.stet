// How the tables have to agree with one another. `State.invariants`, in rules.stet, keeps them so.
part of state

pub spec fn State.is_valid(self) -> Bool {
  @rows_are_their_potters()
    and @buckets_are_their_potters()
    and @materials_have_own_ids()
    and @recipes_can_be_mixed()
}

// A glaze has a recipe, and its private rows are its potter's. No private row is without a glaze.
spec fn State.rows_are_their_potters(self) -> Bool {
  every id: Text {
    potter_id = @glazes.row(id)?.potter_id
    @recipes.row(id)?.owner == potter_id
      and (if @tiles.row(id) is some(row) { row.owner == potter_id })
      and (if @verdicts.row(id) is some(row) { row.owner == potter_id })
  }
}

pub spec fn State.buckets_are_their_potters(self) -> Bool {
  every number: Int {
    if @buckets.row(number) is some(row) {
      @glazes.row(row.glaze_id)?.potter_id == row.contents.owner
    }
  }
}

spec fn State.materials_have_own_ids(self) -> Bool {
  every id: Text {
    if @materials.row(id) is some(row) { row.id == id }
  }
}

spec fn State.recipes_can_be_mixed(self) -> Bool {
  every id: Text { @can_mix(id) }
}

spec fn State.can_mix(self, glaze_id: Str) -> Bool {
  recipe = inside(@recipes.row(glaze_id)) else return true
  every line in recipe.ingredients { @materials.row(line.material_id) is not none }
}

pub proof fn new_state_is_valid() { claim State {}.is_valid() }

// Whether `holds` is true of each glaze that has had a row added, edited or removed in any table.
fn all_changed_glazes(before: State, after: State, holds: fn(Str) -> Bool) -> Bool {
  after.glazes.all_changes(before.glazes, (id, _, _) => holds(id))
    and after.recipes.all_changes(before.recipes, (id, _, _) => holds(id))
    and after.tiles.all_changes(before.tiles, (id, _, _) => holds(id))
    and after.verdicts.all_changes(before.verdicts, (id, _, _) => holds(id))
}

// A row that has no glaze has no potter either, so this is false of it.
fn State.potter_owns_rows(self, glaze_id: Str) -> Bool {
  potter_id = @glazes.get(glaze_id)?.potter_id
  is_absent_or(@recipes.get(glaze_id)?.owner, potter_id)
    and is_absent_or(@tiles.get(glaze_id)?.owner, potter_id)
    and is_absent_or(@verdicts.get(glaze_id)?.owner, potter_id)
}

fn State.potter_owns_bucket(self, number: Int) -> Bool {
  bucket = @buckets.get(number) else return true
  @glazes.get(bucket.glaze_id)?.potter_id == bucket.contents.owner
}

fn is_absent_or(owner: Str?, expected: Str?) -> Bool { owner is none or owner == expected }

fn State.stocks_recipe(self, glaze_id: Str) -> Bool {
  claim result == @can_mix(glaze_id)

  recipe = inside(@recipes.get(glaze_id)) else return true
  recipe.ingredients.all(line => @materials.has(line.material_id))
}

fn State.stocks_every_recipe(self) -> Bool {
  claim if result { @recipes_can_be_mixed() }

  @recipes.all().keys().all(id => @stocks_recipe(id))
}
