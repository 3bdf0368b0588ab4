// These tests break each rule and invariant in rules.stet on purpose. The mutations never do, so
// nothing else would notice if one were weakened or removed.
import time
import ../share/components { Percentages }
import ../share/material { Batch }
import ../share/mix { Portion }
import ../share/recipe { Ingredient }

const first_batch = Batch {
  analysis: Percentages { lime: 40 },
  source: "",
  recorded_at: Moment.epoch(),
}

const ash = Material { id: "ash", name: "Ash", batches: [first_batch] }
const all_ash = Recipe { ingredients: [Ingredient { material_id: "ash", grams: 100 }], notes: "" }
const first_tile = Tile { number: 1, mix: [ash.weigh_out(100)], handed_in_at: Moment.epoch() }
const second_tile = Tile { ..first_tile, number: 2 }
const third_tile = Tile { ..first_tile, number: 3 }

const first_pass = Verdict {
  tile: first_tile,
  outcome: :passed,
  date: time.date(Moment.epoch()),
  note: "",
  keeper: "Tâm",
}

const second_pass = Verdict { ..first_pass, tile: second_tile }
const second_failure = Verdict { ..second_pass, outcome: :failed }
const withdrawal = Verdict { ..first_pass, outcome: :withdrawn }

fn bucket_of(glaze_id: Str, portion: Portion = ash.weigh_out(100), owner: Str = "lan") -> Bucket {
  Bucket {
    glaze_id,
    contents: Private(owner, Contents { recorded_on: first_pass.date, mix: [portion] }),
  }
}

// Lan has two glazes. Jade, which was once called Moss, has passed once and has a second tile
// waiting. Honey has no tiles. Bucket 1 is of Jade, bucket 2 has gone, and bucket 3 is of Honey.
fn sample_state() -> State {
  var sample = State {}
  sample.materials.insert("ash", ash)
  for id in ["jade", "honey"] {
    sample.glazes.insert(id, Glaze { name: id, potter_id: "lan" })
    sample.recipes.insert(id, Private("lan", all_ash))
  }

  sample.past_names.insert(("jade", "moss"), ())
  hand_in(edit sample, "jade", second_tile)
  set_verdicts(edit sample, "jade", [first_pass])
  add_bucket(edit sample, 1, bucket_of("jade"))
  add_bucket(edit sample, 3, bucket_of("honey"))
  add_load(edit sample, 1, [jade_line])
  sample
}

const jade_line = LoadLine { bucket: 1, glaze_name: "jade" }

fn add_load(edit db: State, number: Int, lines: List<LoadLine>) {
  db.loads.put(number, Load { number, date: first_pass.date, keeper: "Tâm", lines })
}

fn add_bucket(edit db: State, number: Int, bucket: Bucket) {
  db.buckets.put(number, bucket)
  db.last_bucket_number = max(db.last_bucket_number, number)
}

fn hand_in(edit db: State, id: Str, tile: Tile) {
  db.tiles.put(id, Private("lan", tile))
  db.tile_numbers.put("lan", Private("lan", tile.number))
}

fn set_verdicts(edit db: State, id: Str, verdicts: List<Verdict>) {
  db.verdicts.put(id, Private("lan", verdicts))
}

fn is_allowed(user_id: Str, make_edit: fn(edit State), before: State = sample_state()) -> Bool {
  broken_rule(user_id, make_edit, before) is none
}

// Returns the name of the first rule that stops `user_id` from making this edit. Rules overlap, so
// a test that only asked for a refusal could pass without its own.
fn broken_rule(user_id: Str, make_edit: fn(edit State), before: State = sample_state()) -> Text? {
  role: Role = if user_id == "keeper" { :keeper } else { :potter }
  var after = copy before, tx = saved_state.fake_tx(user_id, Moment.epoch(), role.rank())
  make_edit(edit after)
  saved_state.run_rules(before, after, edit tx)
  tx.broken_rule.map(rule => "{rule.text()}")
}

test "only a keeper can set someone else's name" {
  expect is_allowed(each("lan", "keeper"), db => db.names.put("lan", "Lan"))
  expect not is_allowed("minh", db => db.names.put("lan", "Lan"))
}

test "an invitation is put down to the keeper who sends it" {
  rule = "an invitation is put down to the keeper who sends it"
  expect is_allowed("keeper", db => db.inviters.put("minh", "keeper"))
  expect broken_rule(each("keeper", "lan"), db => db.inviters.put("minh", "lan")) == rule
}

test "a glaze or a material isn't given another's name" {
  rule = "a glaze or a material isn't given another's name"
  twin = Glaze { name: "JADE", potter_id: "lan" }
  expect is_allowed("lan", db => db.glazes.put("jade", twin))
  expect broken_rule("lan", db => db.glazes.put(each("honey", "slip"), twin)) == rule
  expect broken_rule("keeper", db => db.materials.put("clay", Material { ..ash, id: "clay" }))
    == rule
}

test "two glazes that an earlier release let share a name can still be edited" {
  var before = sample_state()
  before.glazes.put("honey", Glaze { name: "jade\u{200b}", potter_id: "lan" })
  before.past_names.put(("jade", "JADE"), ())
  expect is_allowed("lan", db => rename(edit db, "honey", each("Jade", "Honey")), before)
}

test "a judged glaze's past names are its own for good" {
  rule = "a judged glaze's past names are its own for good"
  expect is_allowed("lan", db => rename(edit db, "honey", "Slip"))
  expect is_allowed("lan", db => rename(edit db, "jade", "Moss", saving: "jade"))
  expect broken_rule("lan", db => rename(edit db, "jade", "Slip")) == rule
  expect broken_rule("lan", db => {
    delete_jade(edit db)
    db.past_names.remove(("jade", "jade"))
  }) == rule

  expect broken_rule("lan", db => rename(edit db, each("honey", "slip"), "MOSS")) == rule
  expect broken_rule(each("lan", "keeper"), db => db.past_names.remove(("jade", "moss"))) == rule
}

fn rename(edit db: State, id: Str, name: Name, saving: Str? = none) {
  db.glazes.put(id, Glaze { name, potter_id: "lan" })
  if saving is some(past) { db.past_names.put((id, past), ()) }
}

test "only a keeper can change the materials" {
  changed = each(Material { ..ash, name: "Wood ash" }, Material { ..ash, id: "clay", name: "Clay" })
  expect is_allowed("keeper", db => db.materials.put(changed.id, changed))
  expect not is_allowed("lan", db => db.materials.put(changed.id, changed))
}

test "only a keeper can change the tolerance" {
  expect is_allowed("keeper", db => { db.tolerance.lime = 9 })
  expect not is_allowed("lan", db => { db.tolerance.lime = 9 })
}

test "nobody rewrites a past batch" {
  rule = "nobody rewrites a past batch"
  other = Batch { ..first_batch, analysis: Percentages { lime: 30 } }
  restocked = Material { ..ash, batches: [first_batch, other] }
  expect is_allowed("keeper", db => db.materials.put("ash", restocked))

  rewritten = Material { ..ash, batches: [other] }
  expect broken_rule("keeper", db => db.materials.put("ash", rewritten)) == rule
  expect broken_rule("keeper", db => db.materials.remove("ash")) == rule
}

const first_ash = BatchKey(("ash", 1))

// Changes the marks from `was` to `now`, in a sample whose ash has a second batch.
fn broken_by_marks(user_id: Str, was: [BatchKey], now: [BatchKey]) -> Text? {
  var before = sample_state()
  before.materials.put("ash", Material { ..ash, batches: [first_batch, first_batch] })
  before.marks = was
  broken_rule(user_id, db => { db.marks = now }, before)
}

test "only a keeper marks a batch, or undoes that" {
  (was, now) = each<(List<BatchKey>, List<BatchKey>)>(([], [first_ash]), ([first_ash], []))
  expect broken_by_marks("keeper", was, now) is none
  expect broken_by_marks("lan", was, now) == "only a keeper marks a batch, or undoes that"
}

test "only a batch that has been replaced is marked" {
  key = BatchKey(each<(Text, Int)>(("ash", 0), ("ash", 2), ("ash", 3), ("clay", 1)))
  expect broken_by_marks("keeper", [], [key]) == "only a batch that has been replaced is marked"
}

test "only its potter can change a glaze" {
  rule = "only its potter can change a glaze"
  (other, edited) = (each("minh", "keeper"), Recipe { ..all_ash, notes: "Sieve twice." })
  expect is_allowed("lan", db => db.recipes.put("jade", Private("lan", edited)))
  expect broken_rule(other, db => db.recipes.put("jade", Private("lan", edited))) == rule
  expect broken_rule(other, db => db.recipes.put("jade", Private(other, edited))) == rule
  expect broken_rule(other, db => db.recipes.remove("jade")) == rule
  expect broken_rule(other, db => db.glazes.remove("jade")) == rule
}

test "a glaze never becomes someone else's" {
  (rule, user_id) = ("only its potter can change a glaze", each("lan", "minh", "keeper"))
  given_away = Glaze { name: "Jade", potter_id: "minh" }
  expect broken_rule(user_id, db => db.glazes.put("jade", given_away)) == rule
  expect broken_rule(user_id, db => db.recipes.put("jade", Private("minh", all_ash))) == rule
}

test "a tile records its potter's recipe as it was mixed" {
  rule = "a tile records its potter's recipe as it was mixed"
  expect is_allowed("lan", db => hand_in(edit db, "honey", third_tile))
  expect broken_rule(each("minh", "keeper"), db => hand_in(edit db, "honey", third_tile)) == rule
  expect broken_rule("lan", db => hand_in(edit db, "jade", third_tile)) == rule

  heavier = Tile { ..third_tile, mix: [ash.weigh_out(101)] }
  expect broken_rule("lan", db => hand_in(edit db, "honey", heavier)) == rule
}

test "a potter's tile never gets a number that they've used" {
  rule = "a potter's tile never gets a number that they've used"
  for used in [first_tile, second_tile] {
    expect broken_rule("lan", db => hand_in(edit db, "honey", used)) == rule
  }

  // Each of these would let the next tile repeat a number.
  expect broken_rule("lan", db => db.tiles.put("honey", Private("lan", third_tile))) == rule
  expect broken_rule("lan", db => db.tile_numbers.put("lan", Private("lan", 1))) == rule
  expect broken_rule("lan", db => db.tile_numbers.remove("lan")) == rule

  // Nor is the count a neighbor's to keep.
  expect broken_rule("minh", db => db.tile_numbers.put("lan", Private("lan", 3))) == rule
  expect broken_rule("lan", db => db.tile_numbers.put("lan", Private("minh", 3))) == rule
}

test "a tile waits until there's a verdict, or its potter takes it back" {
  rule = "a tile waits until there's a verdict, or its potter takes it back"
  expect is_allowed("lan", db => db.tiles.remove("jade"))
  expect broken_rule(each("minh", "keeper"), db => db.tiles.remove("jade")) == rule
  expect broken_rule("keeper", db => judge_jade(edit db, [])) == rule
}

// Takes away Jade's waiting tile, and adds these verdicts.
fn judge_jade(edit db: State, added: List<Verdict>) {
  db.tiles.remove("jade")
  set_verdicts(edit db, "jade", [first_pass] + added)
}

test "only a keeper can give a verdict" {
  (rule, verdict) = ("only a keeper can give a verdict", each(second_pass, second_failure))
  expect is_allowed("keeper", db => judge_jade(edit db, [verdict]))
  expect broken_rule(each("lan", "minh"), db => judge_jade(edit db, [verdict])) == rule
  expect broken_rule("lan", db => set_verdicts(edit db, "jade", [first_pass, withdrawal])) == rule
}

test "a pass or a failure is for the tile that was handed in" {
  rule = "a pass or a failure is for the tile that was handed in"
  verdict = Verdict { ..first_pass, outcome: each(:passed, :failed) }
  expect broken_rule("keeper", db => judge_jade(edit db, [verdict])) == rule
  expect broken_rule("keeper", db => set_verdicts(edit db, "honey", [verdict])) == rule

  remixed = Verdict { ..verdict, tile: Tile { ..second_tile, mix: [ash.weigh_out(101)] } }
  expect broken_rule("keeper", db => judge_jade(edit db, [remixed])) == rule
}

test "a tile is judged only once" {
  (rule, verdict) = ("a tile is judged only once", each(second_pass, second_failure))
  expect broken_rule("keeper", db => set_verdicts(edit db, "jade", [first_pass, verdict])) == rule
  expect broken_rule("keeper", db => judge_jade(edit db, [verdict, second_pass])) == rule
}

test "a withdrawal is of the latest pass" {
  rule = "a withdrawal is of the latest pass"
  expect is_allowed("keeper", db => judge_jade(edit db, [withdrawal]))
  expect broken_rule("keeper", db => set_verdicts(edit db, "honey", [withdrawal])) == rule

  of_second = Verdict { ..withdrawal, tile: second_tile }
  expect broken_rule("keeper", db => set_verdicts(edit db, "jade", [first_pass, of_second])) == rule
  expect broken_rule("keeper", db => judge_jade(edit db, [second_failure, of_second])) == rule
}

test "a pass can be withdrawn after a failure, but not after a later pass or a withdrawal" {
  rule = "a withdrawal is of the latest pass"
  (since, broken) = each<(List<Verdict>, Text?)>(
    ([second_failure, second_failure], none),
    ([second_pass, second_failure], some(rule)),
    ([withdrawal, second_failure], some(rule)),
  )

  var before = sample_state()
  judge_jade(edit before, since)
  expect broken_rule("keeper", db => judge_jade(edit db, since + [withdrawal]), before) == broken
}

test "no tile from before a withdrawal is judged after it" {
  rule = "no tile from before a withdrawal is judged after it"
  expect broken_rule("keeper", db => set_verdicts(edit db, "jade", [first_pass, withdrawal]))
    == rule
  expect broken_rule("keeper", db => judge_jade(edit db, [withdrawal, second_pass])) == rule
}

test "a withdrawal uses up the number of a tile that an earlier release didn't count" {
  var before = sample_state()
  before.tile_numbers.remove("lan")
  expect not is_allowed("keeper", db => judge_jade(edit db, [withdrawal]), before)
  expect is_allowed("keeper", before: before, make_edit: db => {
    judge_jade(edit db, [withdrawal])
    db.tile_numbers.put("lan", Private("lan", second_tile.number))
  })
}

test "nobody rewrites a past verdict" {
  (rule, rewritten) = ("nobody rewrites a past verdict", Verdict { ..first_pass, outcome: :failed })
  expect broken_rule("keeper", db => set_verdicts(edit db, "jade", [rewritten])) == rule
  expect broken_rule(each("lan", "keeper"), db => db.verdicts.remove("jade")) == rule
}

test "a deleted glaze leaves nothing in the book" {
  expect is_allowed("lan", db => delete_jade(edit db))
  expect broken_rule(each("minh", "keeper"), db => delete_jade(edit db))
    == "only its potter can change a glaze"
  for left in Row.all {
    expect broken_rule("lan", db => delete_jade(edit db, leaving: left))
      == "a deleted glaze leaves nothing in the book"
  }
}

type Row = recipe | tile | verdicts | bucket

fn delete_jade(edit db: State, leaving: Row? = none) {
  db.glazes.remove("jade")
  db.past_names.put(("jade", "jade"), ())
  if leaving is not some(:recipe) { db.recipes.remove("jade") }
  if leaving is not some(:tile) { db.tiles.remove("jade") }
  if leaving is not some(:verdicts) { db.verdicts.remove("jade") }
  if leaving is not some(:bucket) { db.buckets.remove(1) }
}

test "no bucket's number is reused" {
  rule = "no bucket's number is reused"
  expect is_allowed("lan", db => add_bucket(edit db, 4, bucket_of("jade")))
  expect broken_rule("lan", db => add_bucket(edit db, 2, bucket_of("jade"))) == rule

  // Each of these would let the next bucket repeat a number.
  expect broken_rule("lan", db => db.buckets.put(4, bucket_of("jade"))) == rule
  expect broken_rule("lan", db => { db.last_bucket_number = 2 }) == rule
}

test "only its potter can record a bucket or mark it empty" {
  (rule, other) = ("only its potter can record a bucket or mark it empty", each("minh", "keeper"))
  emptied = Bucket { ..bucket_of("jade"), is_empty: true }
  expect is_allowed("lan", db => db.buckets.put(1, emptied))
  expect broken_rule(other, db => db.buckets.put(1, emptied)) == rule
  expect broken_rule(other, db => add_bucket(edit db, 4, bucket_of("jade"))) == rule
}

test "a bucket records its recipe's weights, from batches in the book" {
  portion = each(
    ash.weigh_out(101),
    Portion { ..ash.weigh_out(100), material_id: "clay" },
    Portion { ..ash.weigh_out(100), batch_number: 2 },
    Portion { ..ash.weigh_out(100), analysis: Percentages { lime: 30 } },
  )

  expect broken_rule("lan", db => add_bucket(edit db, 4, bucket_of("jade", portion)))
    == "a bucket records its recipe's weights, from batches in the book"
}

test "what's in a bucket never changes" {
  rule = "what's in a bucket never changes"
  changed = each(bucket_of("honey"), bucket_of("jade", ash.weigh_out(101)))
  expect broken_rule("lan", db => db.buckets.put(1, changed)) == rule
  expect broken_rule("lan", db => db.buckets.remove(1)) == rule
}

test "a bucket belongs to its glaze's potter" {
  expect broken_rule("lan", db => add_bucket(edit db, 4, bucket_of("jade", owner: "minh")))
    == "a bucket belongs to its glaze's potter"
}

test "only a keeper records a load, and nobody rewrites it" {
  rule = "only a keeper records a load, and nobody rewrites it"
  expect is_allowed("keeper", db => add_load(edit db, 2, [jade_line]))
  expect broken_rule("lan", db => add_load(edit db, 2, [jade_line])) == rule
  expect broken_rule("keeper", db => add_load(edit db, 1, [jade_line, jade_line])) == rule
  expect broken_rule(each("lan", "keeper"), db => db.loads.remove(1)) == rule
}

test "a load holds only approved buckets" {
  rule = "a load holds only approved buckets"
  expect broken_rule("keeper", db => add_load(edit db, 2, [])) == rule
  for (bucket, glaze_name) in [(1, "honey"), (2, "jade"), (3, "honey")] {
    lines: List<LoadLine> = [jade_line, LoadLine { bucket, glaze_name }]
    expect broken_rule("keeper", db => add_load(edit db, 2, lines)) == rule
  }
}

test "every glaze has a recipe" {
  rule = "every glaze has a recipe"
  expect broken_rule("lan", db => db.recipes.remove("honey")) == rule
  slip = Glaze { name: "Slip", potter_id: "lan" }
  expect broken_rule("lan", db => db.glazes.put("slip", slip)) == rule
}

test "a recipe, a tile or a verdict belongs to its glaze's potter" {
  rule = "a recipe, a tile or a verdict belongs to its glaze's potter"
  misfiled = Private<List<Verdict>>(each("minh", "keeper"), [first_pass])
  expect broken_rule("keeper", db => db.verdicts.put("jade", misfiled)) == rule

  // Slip isn't in the book, so it has no potter.
  expect broken_rule("lan", db => db.recipes.put("slip", Private("lan", all_ash))) == rule
  expect broken_rule("keeper", db => set_verdicts(edit db, "slip", [])) == rule
}

test "a material stays in the book, under its own id" {
  expect broken_rule("keeper", db => db.materials.put("clay", Material { ..ash, name: "Clay" }))
    == "a material stays in the book, under its own id"
}

test "a recipe's materials are in the book" {
  gold = Ingredient { material_id: "gold", grams: 1 }
  gilded = Recipe { ..all_ash, ingredients: [all_ash.ingredients[0], gold] }
  expect broken_rule("lan", db => db.recipes.put("honey", Private("lan", gilded)))
    == "a recipe's materials are in the book"
}
