// How a potter writes, changes and deletes their glazes.
import calls { Edit, Seen }
import server/backend { Tx, User }
import server/private_rows { Private }
import ../share/recipe { Ingredient, Ingredients, Recipe }
import ../share/words { Name, Note, name_key }
import ./access { Entry }
import ./state { Glaze, State }

// The part of a glaze that its potter writes.
pub data Written { name: Name, ingredients: Ingredients, notes: Note = "" }

pub fn Written.new(entry: Entry) -> Written {
  Written { name: entry.name, ingredients: entry.recipe.ingredients, notes: entry.recipe.notes }
}

export query to_edit(user: User, db: State, id: Text) -> Written {
  Written(access.entry_to_change(db, user, id))
}

export mutation add(user: User, edit db: State, edit tx: Tx, written: Written) -> Text {
  id = tx.new_id()
  if db.glazes.has(id) { panic("a new id is never in use") }
  check_ingredients(db, written.ingredients, [])
  save(edit db, user, id, written)
  id
}

export mutation update(user: User, edit db: State, id: Text, change: Edit<Written>) -> Written {
  saved = Written(access.entry_to_change(db, user, id))
  written = change.over(saved)
  check_ingredients(db, written.ingredients, saved.ingredients)
  save(edit db, user, id, written)
  written
}

export mutation delete(user: User, edit db: State, id: Text, seen: Seen<Written>) {
  seen.check_unchanged(Written(access.entry_to_change(db, user, id)))
  db.glazes.remove(id)
  db.recipes.remove(id)
  db.tiles.remove(id)
  db.verdicts.remove(id)
}

fn save(edit db: State, user: User, id: Str, written: Written) {
  Written { name, ingredients, notes } = written
  check_name_is_free(db, name, id)
  db.glazes.put(id, Glaze { name, potter_id: user.id })
  db.recipes.put(id, Private(user.id, Recipe { ingredients, notes }))
}

fn check_name_is_free(db: State, name: Str, own_id: Str) {
  key = name_key(name)
  if key.is_empty() {
    fail calls.invalid("Enter a name of up to 60 characters.", field: "name")
  }

  holders = db.glazes.all_with_key(it => it.name, key).keys()
  if not holders.is_empty() and not holders.has(own_id) {
    fail calls.invalid("The register already has a glaze with that name.", field: "name")
  }
}

// `earlier` is what the recipe had before, which may stay even if it has since been retired.
fn check_ingredients(db: State, ingredients: [Ingredient], earlier: [Ingredient]) {
  claim if succeeds {
    every ingredient in ingredients { db.materials.row(ingredient.material_id) is not none }
  }

  for ingredient in ingredients {
    id = ingredient.material_id
    material = db.materials.get(id) else fail calls.invalid("There's no such material.")
    if ingredients.count(it => it.material_id == id) > 1 {
      fail calls.invalid(`{name} is in the recipe twice.`).with_value("name", material.name)
    }

    if material.is_retired and not earlier.any(it => it.material_id == id) {
      fail calls.invalid(`{name} has been retired.`).with_value("name", material.name)
    }
  }
}
