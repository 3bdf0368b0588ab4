// Whether a glaze or a material may have a name. `name_key` says which names are the same.
import calls
import ../share/words { blank_name_message, name_key }
import ./state { State }

pub fn check_for_glaze(db: State, name: Str, glaze_id: Str) {
  key = name_key(name)
  match holder_of(key, db.glazes.all_with_key(it => it.name, key).keys(), glaze_id) {
    :another =>
      fail calls.invalid("The register already has a glaze with that name.", field: "name")
    :nobody if db.is_anothers_past_name(name, glaze_id) =>
      fail calls.invalid("That name has been used before. Choose another.", field: "name")
    :nobody | :itself => {}
  }
}

pub fn check_for_material(db: State, name: Str, material_id: Str) {
  key = name_key(name)
  holder = holder_of(key, db.materials.all_with_key(it => it.name, key).keys(), material_id)
  if holder is :another {
    fail calls.invalid("There's already a material with that name.", field: "name")
  }
}

type Holder = itself | another | nobody

// `holder_ids` are of the rows whose names have this key. A new name that shows nothing is refused.
fn holder_of(key: Str, holder_ids: [Text], own_id: Str) -> Holder {
  // A name that's already in the book stays, even one that would be refused today.
  if holder_ids.has(own_id) { return :itself }
  if key.is_empty() { fail calls.invalid(blank_name_message, field: "name") }
  if holder_ids.is_empty() { :nobody } else { :another }
}
