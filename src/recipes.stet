// How a potter writes, changes and deletes their glazes.
import calls { Edit, Seen }
import server/backend { Tx, User }
import server/private_rows { Private }
import ../share/recipe { Ingredient, Ingredients, Recipe }
import ../share/words { Name, Note, name_key }
import ./access { Entry }
import ./names
import ./state { Glaze, State }

// The part of a glaze that its potter writes.
pub data Written { name: Name, ingredients: Ingredients, notes: Note = "" }

pub fn Written.new(entry: Entry) -> Written {
  Written { name: entry.name, ingredients: entry.recipe.ingredients, notes: entry.recipe.notes }
}

export query to_edit(user: User, db: State, id: Text) -> Written {
  Written(access.entry_to_change(db, user, id))
}

export mutation add(user: User, edit db: State, edit tx: Tx, written: Written) -> Text {
  id = tx.new_id()
  if db.glazes.has(id) { panic("a new id is never in use") }
  check_ingredients(db, written.ingredients, [])
  save(edit db, user, id, written)
  id
}

export mutation update(user: User, edit db: State, id: Text, change: Edit<Written>) -> Written {
  entry = access.entry_to_change(db, user, id)
  written = change.over(Written(entry))
  check_ingredients(db, written.ingredients, entry.recipe.ingredients)
  save(edit db, user, id, written)
  if name_key(written.name) != name_key(entry.name) { give_up_name(edit db, entry) }
  written
}

export mutation delete(user: User, edit db: State, id: Text, seen: Seen<Written>) {
  entry = access.entry_to_change(db, user, id)
  seen.check_unchanged(Written(entry))
  give_up_name(edit db, entry)
  db.glazes.remove(id)
  db.recipes.remove(id)
  db.tiles.remove(id)
  db.verdicts.remove(id)
  db.remove_buckets_of(id)
}

fn save(edit db: State, user: User, id: Str, written: Written) {
  Written { name, ingredients, notes } = written
  names.check_for_glaze(db, name, id)
  db.glazes.put(id, Glaze { name, potter_id: user.id })
  db.recipes.put(id, Private(user.id, Recipe { ingredients, notes }))
}

// Neighbors go by the name on the bucket, so one that has had a standing is never freed.
fn give_up_name(edit db: State, entry: Entry) {
  if not entry.verdicts.is_empty() { db.past_names.put((entry.id, entry.name), ()) }
}

// `earlier` is what the recipe had before, which may stay even if it has since been retired.
fn check_ingredients(db: State, ingredients: [Ingredient], earlier: [Ingredient]) {
  claim if succeeds {
    every ingredient in ingredients { db.materials.row(ingredient.material_id) is not none }
  }

  for ingredient in ingredients {
    id = ingredient.material_id
    material = db.materials.get(id) else fail calls.invalid("There's no such material.")
    if ingredients.count(it => it.material_id == id) > 1 {
      fail calls.invalid(`{name} is in the recipe twice.`).with_value("name", material.name)
    }

    if material.is_retired and not earlier.any(it => it.material_id == id) {
      fail calls.invalid(`{name} has been retired.`).with_value("name", material.name)
    }
  }
}
