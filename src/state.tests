// A sample book and helpers for the tests in rules/ and consistency.tests, which break each rule
// and invariant on purpose. The mutations never do, so nothing else would notice if one were
// weakened or removed.
import time
import ../share/components { Percentages }
import ../share/material { Batch }
import ../share/mix { Portion }
import ../share/recipe { Ingredient }

const first_batch = Batch {
  analysis: Percentages { lime: 40 },
  source: "",
  recorded_at: Moment.epoch(),
}

const ash = Material { id: "ash", name: "Ash", batches: [first_batch] }
const all_ash = Recipe { ingredients: [Ingredient { material_id: "ash", grams: 100 }], notes: "" }
const first_tile = Tile { number: 1, mix: [ash.weigh_out(100)], handed_in_at: Moment.epoch() }
const second_tile = Tile { ..first_tile, number: 2 }
const third_tile = Tile { ..first_tile, number: 3 }

const first_pass = Verdict {
  tile: first_tile,
  outcome: :passed,
  date: time.date(Moment.epoch()),
  note: "",
  keeper: "Tâm",
}

const second_pass = Verdict { ..first_pass, tile: second_tile }
const second_failure = Verdict { ..second_pass, outcome: :failed }
const withdrawal = Verdict { ..first_pass, outcome: :withdrawn }

fn bucket_of(glaze_id: Str, portion: Portion = ash.weigh_out(100), owner: Str = "lan") -> Bucket {
  Bucket {
    glaze_id,
    contents: Private(owner, Contents { recorded_on: first_pass.date, mix: [portion] }),
  }
}

// Lan has two glazes. Jade, which was once called Moss, has passed once and has a second tile
// waiting. Honey has no tiles. Bucket 1 is of Jade, bucket 2 has gone, and bucket 3 is of Honey.
fn sample_state() -> State {
  var sample = State {}
  sample.materials.insert("ash", ash)
  for id in ["jade", "honey"] {
    sample.glazes.insert(id, Glaze { name: id, potter_id: "lan" })
    sample.recipes.insert(id, Private("lan", all_ash))
  }

  sample.past_names.insert(("jade", "moss"), ())
  hand_in(edit sample, "jade", second_tile)
  set_verdicts(edit sample, "jade", [first_pass])
  add_bucket(edit sample, 1, bucket_of("jade"))
  add_bucket(edit sample, 3, bucket_of("honey"))
  add_load(edit sample, 1, [jade_line])
  sample
}

const jade_line = LoadLine { bucket: 1, glaze_name: "jade" }

fn add_load(edit db: State, number: Int, lines: List<LoadLine>) {
  db.loads.put(number, Load { number, date: first_pass.date, keeper: "Tâm", lines })
}

fn add_bucket(edit db: State, number: Int, bucket: Bucket) {
  db.buckets.put(number, bucket)
  db.last_bucket_number = max(db.last_bucket_number, number)
}

fn hand_in(edit db: State, id: Str, tile: Tile) {
  db.tiles.put(id, Private("lan", tile))
  db.tile_numbers.put("lan", Private("lan", tile.number))
}

fn set_verdicts(edit db: State, id: Str, verdicts: List<Verdict>) {
  db.verdicts.put(id, Private("lan", verdicts))
}

// Takes away Jade's waiting tile, and adds these verdicts.
fn judge_jade(edit db: State, added: List<Verdict>) {
  db.tiles.remove("jade")
  set_verdicts(edit db, "jade", [first_pass] + added)
}

type GlazeRow = recipe | tile | verdicts | bucket

fn delete_jade(edit db: State, leaving: GlazeRow? = none) {
  db.glazes.remove("jade")
  db.past_names.put(("jade", "jade"), ())
  if leaving is not some(:recipe) { db.recipes.remove("jade") }
  if leaving is not some(:tile) { db.tiles.remove("jade") }
  if leaving is not some(:verdicts) { db.verdicts.remove("jade") }
  if leaving is not some(:bucket) { db.buckets.remove(1) }
}

fn is_allowed(user_id: Str, make_edit: fn(edit State), before: State = sample_state()) -> Bool {
  broken_rule(user_id, make_edit, before) is none
}

// Returns the name of the first rule that stops `user_id` from making this edit. Rules overlap, so
// a test that only asked for a refusal could pass without its own.
fn broken_rule(user_id: Str, make_edit: fn(edit State), before: State = sample_state()) -> Text? {
  role: Role = if user_id == "keeper" { :keeper } else { :potter }
  var after = copy before, tx = saved_state.fake_tx(user_id, Moment.epoch(), role.rank())
  make_edit(edit after)
  saved_state.run_rules(before, after, edit tx)
  tx.broken_rule.map(rule => "{rule.text()}")
}
