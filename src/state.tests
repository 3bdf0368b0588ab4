// These tests break each rule in `State.rules` on purpose. The mutations never do, so nothing else
// would notice if a rule were weakened or removed.
import ../share/components { Percentages }
import ../share/material { Batch }

const first_batch = Batch {
  analysis: Percentages { lime: 40 },
  source: "",
  recorded_at: Moment.epoch(),
}

const ash = Material { id: "ash", name: "Ash", batches: [first_batch] }

fn sample_state() -> State {
  var sample = State {}
  sample.materials.insert("ash", ash)
  sample
}

// Returns whether the rules let `user_id` make this edit to the sample.
fn is_allowed(user_id: Str, make_edit: fn(edit State)) -> Bool {
  role: Role = if user_id == "keeper" { :keeper } else { :potter }
  before = sample_state()
  var after = copy before, tx = saved_state.fake_tx(user_id, Moment.epoch(), role.rank())
  make_edit(edit after)
  saved_state.run_rules(before, after, edit tx)
  tx.broken_rule is none
}

test "only a keeper can set someone else's name" {
  expect is_allowed(each("lan", "keeper"), db => db.names.put("lan", "Lan"))
  expect not is_allowed("minh", db => db.names.put("lan", "Lan"))
}

test "only a keeper can change the materials" {
  changed = each(Material { ..ash, name: "Wood ash" }, Material { ..ash, id: "clay", name: "Clay" })
  expect is_allowed("keeper", db => db.materials.put(changed.id, changed))
  expect not is_allowed("lan", db => db.materials.put(changed.id, changed))
}

test "nobody rewrites a past batch" {
  other = Batch { ..first_batch, analysis: Percentages { lime: 30 } }
  expect is_allowed("keeper", db => db.materials.put("ash", Material {
    ..ash,
    batches: [first_batch, other],
  }))

  expect not is_allowed("keeper", db => db.materials.put("ash", Material {
    ..ash,
    batches: [other],
  }))

  expect not is_allowed("keeper", db => db.materials.remove("ash"))
}
