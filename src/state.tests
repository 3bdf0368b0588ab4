// These tests break each rule in `State.rules` on purpose. The mutations never do, so nothing else
// would notice if a rule were weakened or removed.
import ../share/components { Percentages }
import ../share/material { Batch }
import ../share/recipe { Ingredient }

const first_batch = Batch {
  analysis: Percentages { lime: 40 },
  source: "",
  recorded_at: Moment.epoch(),
}

const ash = Material { id: "ash", name: "Ash", batches: [first_batch] }
const all_ash = Recipe { ingredients: [Ingredient { material_id: "ash", grams: 100 }], notes: "" }

// Lan has one glaze, whose id is "jade".
fn sample_state() -> State {
  var sample = State {}
  sample.materials.insert("ash", ash)
  sample.glazes.insert("jade", Glaze { name: "Jade", potter_id: "lan" })
  sample.recipes.insert("jade", Private("lan", all_ash))
  sample
}

// Returns whether the rules let `user_id` make this edit to the sample.
fn is_allowed(user_id: Str, make_edit: fn(edit State)) -> Bool {
  role: Role = if user_id == "keeper" { :keeper } else { :potter }
  before = sample_state()
  var after = copy before, tx = saved_state.fake_tx(user_id, Moment.epoch(), role.rank())
  make_edit(edit after)
  saved_state.run_rules(before, after, edit tx)
  tx.broken_rule is none
}

test "only a keeper can set someone else's name" {
  expect is_allowed(each("lan", "keeper"), db => db.names.put("lan", "Lan"))
  expect not is_allowed("minh", db => db.names.put("lan", "Lan"))
}

test "only a keeper can change the materials" {
  changed = each(Material { ..ash, name: "Wood ash" }, Material { ..ash, id: "clay", name: "Clay" })
  expect is_allowed("keeper", db => db.materials.put(changed.id, changed))
  expect not is_allowed("lan", db => db.materials.put(changed.id, changed))
}

test "only a keeper can change the tolerance" {
  expect is_allowed("keeper", db => { db.tolerance.lime = 9 })
  expect not is_allowed("lan", db => { db.tolerance.lime = 9 })
}

test "nobody rewrites a past batch" {
  other = Batch { ..first_batch, analysis: Percentages { lime: 30 } }
  expect is_allowed("keeper", db => db.materials.put("ash", Material {
    ..ash,
    batches: [first_batch, other],
  }))

  expect not is_allowed("keeper", db => db.materials.put("ash", Material {
    ..ash,
    batches: [other],
  }))

  expect not is_allowed("keeper", db => db.materials.remove("ash"))
}

test "only its potter can change a glaze" {
  (other, edited) = (each("minh", "keeper"), Recipe { ..all_ash, notes: "Sieve twice." })
  expect is_allowed("lan", db => db.recipes.put("jade", Private("lan", edited)))
  expect not is_allowed(other, db => db.recipes.put("jade", Private("lan", edited)))
  expect not is_allowed(other, db => db.recipes.put("jade", Private(other, edited)))
  expect not is_allowed(other, db => db.recipes.remove("jade"))
  expect not is_allowed(other, db => db.glazes.remove("jade"))
}

test "a glaze never becomes someone else's" {
  user_id = each("lan", "minh", "keeper")
  expect not is_allowed(user_id, db => db.glazes.put("jade", Glaze {
    name: "Jade",
    potter_id: "minh",
  }))

  expect not is_allowed(user_id, db => db.recipes.put("jade", Private("minh", all_ash)))
}
