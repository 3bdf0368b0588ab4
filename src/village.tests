// The village that most scenes start in. Its figures are round, so that a test's answers can be
// worked out by hand.
import calls { Edit, Seen }
import time
import server/scenarios { TestClient }
import ../share/components { Analysis, Percent, Percentages, Tolerance }
import ../share/mix { Grams }
import ../share/recipe { Ingredient }
import ../share/standing { Standing, Tile }
import ./account { joined, signed_in }
import ./buckets { BucketSheet, Line }
import ./firings { Judgment }
import ./glazes { Sheet }
import ./loads
import ./materials { Details, NewBatch }
import ./recipes { Written }
import ./register
import ./tolerance

pub const ash_analysis = Percentages {
  silica: 20,
  alumina: 5,
  lime: 40,
  magnesia: 4,
  alkalis: 10,
  iron: 1,
}

pub const clay_analysis = Percentages { silica: 60, alumina: 25, alkalis: 2, iron: 3 }

pub const widest_tolerance: Tolerance = Percentages {
  silica: 100,
  alumina: 100,
  lime: 100,
  magnesia: 100,
  alkalis: 100,
  iron: 100,
}

// The helpers act for `potter`, who is Lan in a new village. `ash` and `clay` are materials' ids.
// A glaze has `ash_grams` and `clay_grams` of them, unless its test gives other weights.
pub data Village {
  keeper: TestClient,
  potter: TestClient,
  ash: Text,
  clay: Text,
  ash_grams: Grams,
  clay_grams: Grams,
}

// A glaze of 400 g of this ash and 600 g of this clay has 44% silica, 17 alumina, 16 lime, 1.6
// magnesia, 5.2 alkalis and 2.2 iron. Its lime moves by 0.4 for each point that the ash's does.
pub fn Village.six_components() -> Village {
  Village.stocked(ash_analysis, clay_analysis, ash_grams: 400, clay_grams: 600)
}

// A glaze of 500 g each has 35% silica, 15 alumina, 20 lime and nothing else. Its lime moves by 0.5
// for each point that the ash's does.
pub fn Village.three_components() -> Village {
  Village.stocked(
    Percentages { silica: 20, alumina: 5, lime: 40 },
    Percentages { silica: 50, alumina: 25 },
    ash_grams: 500,
    clay_grams: 500,
  )
}

fn Village.stocked(
  of_ash: Analysis,
  of_clay: Analysis,
  ash_grams: Grams,
  clay_grams: Grams,
) -> Village {
  keeper = signed_in("keeper")
  ash = add_material(keeper, "Ash", of_ash)
  clay = add_material(keeper, "Clay", of_clay)
  Village { keeper, potter: joined("lan"), ash, clay, ash_grams, clay_grams }
}

// The same village, for another potter who joins it now.
pub fn Village.neighbor(self, name: Str) -> Village { @with_potter(joined(name)) }

pub fn Village.with_potter(self, potter: TestClient) -> Village { Village { ..self, potter } }

pub fn add_material(keeper: TestClient, name: Str, analysis: Analysis) -> Text {
  keeper.send(Server.materials.add(name, NewBatch { analysis }))
}

pub fn Village.add_borax(self) -> Text {
  add_material(@keeper, "Borax", Percentages { alkalis: 16 })
}

// Records a batch of ash that differs from the first only in its lime.
pub fn Village.deliver_ash(self, lime: Percent) {
  batches = @keeper.send(Server.materials.one(@ash)).batches
  seen: Int = batches.size
  batch = NewBatch { analysis: Percentages { ..batches[0].analysis, lime } }
  @keeper.send(Server.materials.add_batch(@ash, Seen.of(seen), batch))
}

pub fn Village.mark_ash(self, batch_number: Int, is_marked: Bool = true) {
  @keeper.send(Server.materials.set_mistyped(@ash, batch_number, is_marked))
}

pub fn Village.tolerate_lime(self, lime: Percent) {
  saved = @keeper.send(Server.tolerance.current())
  _ = @keeper.send(Server.tolerance.update(Edit.of(saved, Percentages { ..saved, lime })))
}

pub fn Village.retire_ash(self) {
  saved = Details { name: "Ash", is_retired: false }
  _ = @keeper.send(Server.materials.update(@ash, Edit.of(saved, Details {
    ..saved,
    is_retired: true,
  })))
}

pub fn Village.recipe(self, name: Str, ash: Grams? = none, clay: Grams? = none) -> Written {
  Written {
    name,
    ingredients: [
      Ingredient { material_id: @ash, grams: ash else @ash_grams },
      Ingredient { material_id: @clay, grams: clay else @clay_grams },
    ],
  }
}

// Adds a glaze of the potter's, and returns its id.
pub fn Village.add_glaze(self, name: Str, ash: Grams? = none, clay: Grams? = none) -> Text {
  @potter.send(Server.recipes.add(@recipe(name, ash, clay)))
}

pub fn Village.reweigh(self, id: Str, ash: Grams, clay: Grams) {
  @remix(id, [(@ash, ash), (@clay, clay)])
}

pub fn Village.rename(self, id: Str, name: Str) {
  saved = @potter.send(Server.recipes.to_edit(id))
  _ = @potter.send(Server.recipes.update(id, Edit.of(saved, Written { ..saved, name })))
}

pub fn Village.delete(self, id: Str) {
  @potter.send(Server.recipes.delete(id, Seen.of(@sheet(id).written)))
}

// Each line is a material's id and its weight.
pub fn Village.remix(self, id: Str, lines: [(Text, Grams)]) {
  saved = @potter.send(Server.recipes.to_edit(id))
  ingredients = lines.map(((material_id, grams)) => Ingredient { material_id, grams })
  _ = @potter.send(Server.recipes.update(id, Edit.of(saved, Written { ..saved, ingredients })))
}

pub fn Village.sheet(self, id: Str) -> Sheet { @keeper.send(Server.glazes.one(id)) }

// A scene starts on March 1.
pub fn march(day: Int) -> time.Date { time.Date.of(2027, 3, day) else panic("not in March") }

pub const pass = Judgment { has_passed: true, fired_on: march(1), note: "" }

pub fn Village.hand_in(self, id: Str) -> Tile {
  @potter.send(Server.firings.hand_in(id, Seen.of(@sheet(id).mix)))
  @sheet(id).tile else panic("it was just handed in")
}

pub fn Village.approved_glaze(self, name: Str, ash: Grams? = none, clay: Grams? = none) -> Text {
  id = @add_glaze(name, ash, clay)
  @fire(id)
  id
}

// Hands in a tile, and has it judged.
pub fn Village.fire(self, id: Str, has_passed: Bool = true) {
  @keeper.send(Server.firings.judge(id, Seen.of(@hand_in(id)), Judgment { ..pass, has_passed }))
}

pub fn Village.withdraw(self, id: Str) {
  latest = @sheet(id).verdicts.last_where(it => it.outcome is :passed) else panic("it never passed")
  @keeper.send(Server.firings.withdraw(id, Seen.of(latest), "It ran."))
}

// What a bucket's form shows when it's opened.
pub fn Village.bucket_form(self, id: Str) -> List<Line> {
  @sheet(id).mix
    .map(it => Line { material_id: it.material_id, grams: it.grams, batch_number: it.batch_number })
}

// Returns the bucket's number. `first_batch` picks a batch of the recipe's first material.
pub fn Village.record_bucket(self, id: Str, first_batch: Int? = none) -> Int {
  var lines = @bucket_form(id)
  if first_batch is some(picked) { lines[0].batch_number = picked }
  @potter.send(Server.buckets.record(id, lines))
}

// Newest first.
pub fn Village.buckets(self, id: Str) -> List<BucketSheet> {
  @keeper.send(Server.buckets.of_glaze(id))
}

// The buckets are lowest first.
pub data Standings { glaze: Standing, buckets: List<Standing> }

// Every list has to agree with the glazes' own pages, so this is for a village with no neighbor's
// glaze and no empty bucket.
pub fn Village.standings(self, id: Str) -> Standings {
  register = @potter.send(Server.register.list())
  ids = register.map(it => it.id else panic("the glaze is the potter's"))
  on_pages = ids.map(it => (it, @sheet(it).standing))
  expect ids.count(it => it == id) == 1
  expect register.map(it => it.standing) == on_pages.map(it => it.1)
  expect @potter.send(Server.glazes.mine()).map(it => (it.id, it.standing)) == on_pages
  expect @keeper.send(Server.glazes.summaries(none)).map(it => (it.id, it.standing)) == on_pages

  of_buckets = @buckets(id).reversed().map(it => it.standing)
  expect register.first_where(it => it.id == id)?.buckets.map(it => it.standing) == of_buckets
  Standings { glaze: @sheet(id).standing, buckets: of_buckets }
}

// Returns the load's number.
pub fn Village.load(self, buckets: List<Int>) -> Int { @keeper.send(Server.loads.record(buckets)) }

// Slip and Celadon passed, Runny failed and Honey is untested. Ash of 35% lime ends the approval of
// Celadon alone.
pub fn village_of_four_glazes() -> Village {
  here = Village.six_components()
  _ = here.approved_glaze("Slip", ash: 100, clay: 900)
  _ = here.approved_glaze("Celadon")
  _ = here.add_glaze("Honey")
  here.fire(here.add_glaze("Runny"), has_passed: false)
  here
}

// Returns the village and the id of Lan's Jade, whose tile 1 passed with 20% lime. Buckets 1 and 3
// have that too. Bucket 2 is from the ash that's now in use, and has 23%.
pub fn shed() -> (Village, Text) {
  here = Village.three_components()
  jade = here.approved_glaze("Jade")
  _ = here.record_bucket(jade)
  here.deliver_ash(46)
  _ = here.record_bucket(jade)
  _ = here.record_bucket(jade, first_batch: 1)
  (here, jade)
}
