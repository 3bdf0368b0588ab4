import ../../share/components { Percentages }
import ../../share/material { Batch }

test "only a keeper can change the materials" {
  changed = each(Material { ..ash, name: "Wood ash" }, Material { ..ash, id: "clay", name: "Clay" })
  expect is_allowed("keeper", db => db.materials.put(changed.id, changed))
  expect not is_allowed("lan", db => db.materials.put(changed.id, changed))
}

test "only a keeper can change the tolerance" {
  expect is_allowed("keeper", db => { db.tolerance.lime = 9 })
  expect not is_allowed("lan", db => { db.tolerance.lime = 9 })
}

test "nobody rewrites a past batch" {
  rule = "nobody rewrites a past batch"
  other = Batch { ..first_batch, analysis: Percentages { lime: 30 } }
  restocked = Material { ..ash, batches: [first_batch, other] }
  expect is_allowed("keeper", db => db.materials.put("ash", restocked))

  rewritten = Material { ..ash, batches: [other] }
  expect broken_rule("keeper", db => db.materials.put("ash", rewritten)) == rule
  expect broken_rule("keeper", db => db.materials.remove("ash")) == rule
}

const first_ash = BatchKey(("ash", 1))

// Changes the marks from `was` to `now`, in a sample whose ash has a second batch.
fn broken_by_marks(user_id: Str, was: [BatchKey], now: [BatchKey]) -> Text? {
  var before = sample_state()
  before.materials.put("ash", Material { ..ash, batches: [first_batch, first_batch] })
  before.marks = was
  broken_rule(user_id, db => { db.marks = now }, before)
}

test "only a keeper marks a batch, or undoes that" {
  (was, now) = each<(List<BatchKey>, List<BatchKey>)>(([], [first_ash]), ([first_ash], []))
  expect broken_by_marks("keeper", was, now) is none
  expect broken_by_marks("lan", was, now) == "only a keeper marks a batch, or undoes that"
}

test "only a batch that has been replaced is marked" {
  key = BatchKey(each<(Text, Int)>(("ash", 0), ("ash", 2), ("ash", 3), ("clay", 1)))
  expect broken_by_marks("keeper", [], [key]) == "only a batch that has been replaced is marked"
}
