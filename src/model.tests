// Plays generated steps on the server and on a plain model of NOTES.md, which shares none of its
// code. The proofs say what may be saved. This checks that what's asked for is saved.
import calls { Seen }
import server/scenarios { kill, start }
import ../share/components { Hundredths }
import ../share/mix { Tenths }
import ../share/standing { Standing, Tile, Verdict }
import ./account { joined }
import ./firings { Judgment }
import ./main { play }
import ./village { Village, add_material, clay_analysis, march, pass }
import ./recipes
import ./register
import ./glazes
import ./batches { MixedBucket, Trail }
import ./buckets
import ./loads

type Pot = celadon | slip

// Grams of ash in a kilogram of glaze. The rest is clay.
table Weighing | ash: Int {
  usual        | 400
  nudged       | 425
  heavy        | 600
}

// The ash's lime, in hundredths of a percent. The names are for the usual weights and tolerance.
table Delivery | lime: Int {
  usual        | 4000
  at_limit     | 4250
  past_limit   | 3749
}

// The tolerance for lime, in hundredths of a point.
table Limit | lime: Int {
  zero      | 0
  usual     | 100
  wide      | 1000
}

// `swap_clay` swaps the clay for another material of the same makeup, or swaps it back.
type Deed =
  | reweigh(Weighing)
  | swap_clay
  | replace
  | hand_in
  | take_back
  | judge(has_passed: Bool)
  | withdraw

// The first six buckets are there from the start, so this may be a new one's or nobody's.
type BucketNumber = Int where 1 <= it <= 8

// The ash has three batches from the start.
type BatchNumber = Int where 1 <= it <= 4

type Step =
  | on(Pot, Deed)
  | deliver(Delivery)
  | mark(BatchNumber, is_marked: Bool)
  | tolerate(Limit)
  | mix_bucket(Pot, has_first_ash: Bool)
  | set_empty(BucketNumber, is_empty: Bool)
  | load(BucketNumber, BucketNumber)
  | crash

type Steps = List<Step> where 8 <= it.size <= 20

// In hundred-thousandths of a percent, which is exact for a kilogram.
type Makeup = List<Int>

data ModelTile { makeup: Makeup, has_kaolin: Bool, ash_batch: Int }
data ModelBucket { number: Int, mix: ModelTile, is_empty: Bool = false }

// `passed` is the tile of the last verdict, if that was a pass. `to_withdraw` is the latest pass,
// until it's withdrawn. `verdicts` has the tile of every verdict, and whether that was a pass.
// `judged` has just those since the latest withdrawal.
data ModelGlaze {
  ash: Int = 400,
  has_kaolin: Bool = false,
  waiting: ModelTile? = none,
  passed: ModelTile? = none,
  to_withdraw: ModelTile? = none,
  verdicts: List<(ModelTile, Bool)> = [],
  judged: List<(ModelTile, Bool)> = [],
  buckets: List<ModelBucket> = [],
}

// Each load is its buckets' numbers.
data Model {
  glazes: List<ModelGlaze>,
  ash_lime: Int = 4000,
  ash_batches: Int = 3,
  marked: Set<Int> = Set(),
  lime_limit: Int = 100,
  buckets_mixed: Int = 0,
  loads: List<List<Int>> = [],
}

fn makeup(ash: Int, ash_lime: Int) -> Makeup {
  (of_ash, of_clay) = ([2000, 500, ash_lime, 400, 1000, 100], [6000, 2500, 0, 0, 200, 300])
  List.filled_by(6, i => ash * of_ash[i] + (1000 - ash) * of_clay[i])
}

// This makeup has failed or been withdrawn, and no pass has cleared it since.
fn Model.has_run(self, glaze: ModelGlaze, wanted: Makeup) -> Bool {
  var ran = List<Makeup>()
  for (tile, has_passed) in glaze.verdicts {
    if not has_passed {
      ran.push(tile.makeup)
    } else if not @marked.has(tile.ash_batch) {
      ran.retain(it => it != tile.makeup)
    }
  }

  ran.has(wanted)
}

fn Model.standing(self, glaze: ModelGlaze) -> Standing {
  if glaze.verdicts.is_empty() { return :untested }
  tested = glaze.passed else return :refused
  if @marked.has(tested.ash_batch) { return :needs_retest }
  if glaze.has_kaolin != tested.has_kaolin { return :needs_retest }
  (now, limits) = (makeup(glaze.ash, @ash_lime), [200, 100, @lime_limit, 50, 50, 50])
  if @has_run(glaze, now) { return :needs_retest }
  for i, limit in limits {
    if (now[i] - tested.makeup[i]).abs() > 1000 * limit { return :needs_retest }
  }

  :approved
}

fn Model.bucket_standing(self, glaze: ModelGlaze, mix: ModelTile) -> Standing {
  limits = [200, 100, @lime_limit, 50, 50, 50]
  var standing = if @standing(glaze) is :approved {
    Standing.needs_retest
  } else {
    @standing(glaze)
  }

  for (tile, has_passed) in glaze.judged {
    if has_passed and @marked.has(tile.ash_batch) { continue }
    gaps = List.filled_by(6, i => (mix.makeup[i] - tile.makeup[i]).abs() - 1000 * limits[i])
    if tile.has_kaolin == mix.has_kaolin and gaps.all(gap => gap <= 0) {
      standing = if has_passed { :approved } else { :refused }
    }
  }

  is_doubtful = @has_run(glaze, mix.makeup) or @marked.has(mix.ash_batch)
  if standing is :approved and is_doubtful { :needs_retest } else { standing }
}

// The number and standing of each that isn't empty.
fn Model.in_use(self, glaze: ModelGlaze) -> List<(Int, Standing)> {
  glaze.buckets
    .filter(it => not it.is_empty)
    .map(it => (it.number, @bucket_standing(glaze, it.mix)))
}

// What a material's page has for a batch. `glazes` has each one's id and name.
fn Model.trail(
  self,
  glazes: [(Text, Text)],
  batch_number: Int,
  has_it: fn(ModelBucket) -> Bool,
) -> Trail {
  var trail = Trail { batch_number, buckets: [], not_empty: 0, loads: [] }
  for number in 1..=@buckets_mixed {
    for pot, glaze in @glazes {
      bucket = glaze.buckets.first_where(it => it.number == number and has_it(it)) else continue
      if not bucket.is_empty { trail.not_empty += 1 }
      trail.buckets.push(MixedBucket {
        number,
        glaze_id: glazes[pot].0,
        glaze_name: glazes[pot].1,
        standing: @bucket_standing(glaze, bucket.mix),
        is_empty: bucket.is_empty,
        loads: [],
      })
    }
  }

  for i, load in @loads {
    if trail.buckets.any(it => load.has(it.number)) { trail.loads.push(i + 1) }
    for edit bucket in trail.buckets {
      if load.has(bucket.number) { bucket.loads.push(i + 1) }
    }
  }

  trail
}

// Returns the bucket's number.
fn Model.mix_bucket(edit self, pot: Pot, has_first_ash: Bool) -> Int {
  @buckets_mixed += 1
  edit glaze = @glazes[Int(pot)]
  ash_lime = if has_first_ash { 4000 } else { @ash_lime }
  ash_batch = if has_first_ash { 1 } else { @ash_batches }
  mix = ModelTile { makeup: makeup(glaze.ash, ash_lime), has_kaolin: glaze.has_kaolin, ash_batch }
  glaze.buckets.push(ModelBucket { number: @buckets_mixed, mix })
  @buckets_mixed
}

// This and the next three return false if the book should refuse the step.
fn Model.mark(edit self, number: Int, is_marked: Bool) -> Bool {
  if number > @ash_batches or (is_marked and number == @ash_batches) { return false }
  if is_marked { _ = @marked.add(number) } else { _ = @marked.swap_remove(number) }
  true
}

fn Model.set_empty(edit self, number: Int, is_empty: Bool) -> Bool {
  for edit glaze in @glazes {
    at = glaze.buckets.find_where(it => it.number == number) else continue
    glaze.buckets[at].is_empty = is_empty
    return true
  }

  false
}

fn Model.load(edit self, a: Int, b: Int) -> Bool {
  approved = @glazes.flat_map(glaze => {
    glaze.buckets.filter(it => @bucket_standing(glaze, it.mix) is :approved).map(it => it.number)
  })

  if not (approved.has(a) and approved.has(b)) { return false }
  @loads.push(if a == b { [a] } else { [min(a, b), max(a, b)] })
  true
}

fn ModelGlaze.apply(edit self, deed: Deed, ash_lime: Int, ash_batch: Int) -> Bool {
  match deed {
    :reweigh(weighing) => @ash = weighing.ash
    :swap_clay => @has_kaolin = not @has_kaolin
    :replace => self = ModelGlaze {}
    :hand_in if @waiting is none => @waiting = ModelTile {
      makeup: makeup(@ash, ash_lime),
      has_kaolin: @has_kaolin,
      ash_batch,
    }
    :take_back if @waiting is not none => @waiting = none
    :judge(has_passed) if @waiting is some(tile) => {
      @verdicts.push((tile, has_passed))
      @passed = if has_passed { @waiting } else { none }
      @judged.push((tile, has_passed))
      if has_passed { @to_withdraw = @waiting }
      @waiting = none
    }
    :withdraw if @to_withdraw is some(tile) => {
      @verdicts.push((tile, false))
      @passed = none
      @to_withdraw = none
      @judged.clear()
      @waiting = none
    }
    else => return false
  }

  true
}

// Returns false if the server refuses it. A tile or a verdict that isn't there is made up.
fn send(here: Village, kaolin: Text, edit id: Text, deed: Deed) -> Bool {
  sheet = here.sheet(id)
  (ash, clay) = (sheet.mix[0], sheet.mix[1])
  tile = sheet.tile else Tile { number: 1, mix: sheet.mix, handed_in_at: Moment.epoch() }
  verdict = sheet.verdicts.last_where(it => it.outcome is :passed)
    else Verdict { tile, outcome: :passed, date: march(1), note: "", keeper: "" }
  {
    match deed {
      :reweigh(to) => {
        grams = Tenths.units(10 * to.ash)
        here.remix(id, [(here.ash, grams), (clay.material_id, 1000 - grams)])
      }
      :swap_clay => {
        other = if clay.material_id == kaolin { here.clay } else { kaolin }
        here.remix(id, [(here.ash, ash.grams), (other, clay.grams)])
      }
      :replace => {
        here.potter.send(Server.recipes.delete(id, Seen.of(sheet.written)))

        // A judged glaze's name can't be used again.
        suffix = if sheet.verdicts.is_empty() { "" } else { "+" }
        id = here.add_glaze(sheet.written.name + suffix)
      }
      :hand_in => { _ = here.hand_in(id) }
      :take_back => here.potter.send(Server.firings.take_back(id, Seen.of(tile)))
      :judge(has_passed) => {
        judgment = Judgment { ..pass, has_passed }
        here.keeper.send(Server.firings.judge(id, Seen.of(tile), judgment))
      }
      :withdraw => here.keeper.send(Server.firings.withdraw(id, Seen.of(verdict), "It ran."))
    }
  } catch refusal {
    expect refusal.kind is :invalid
    return false
  }

  true
}

test "the book agrees with a plain model, whatever happens in whatever order" (steps: Steps)
    with scenarios {
  set_time_limit(5m)
  play(() => {
    // Both glazes begin approved by batch 2 of the ash, after failing with nudged weights of batch
    // 1. Slip has another tile waiting, of batch 3. The three batches have the same figures.
    (here, minh) = (Village.six_components(), joined("minh"))
    kaolin = add_material(here.keeper, "Kaolin", clay_analysis)
    var ids = Pot.all.map(pot => here.add_glaze(pot.name, ash: 425, clay: 575))
    for id in ids { here.fire(id, has_passed: false) }
    here.deliver_ash(40)
    for id in ids {
      here.reweigh(id, 400, 600)
      here.fire(id)
    }

    here.deliver_ash(40)
    _ = here.hand_in(ids[1])
    var labels = Set<(Pot, Int)>()
    for pot in Pot.all {
      sheet = here.sheet(ids[Int(pot)])
      for verdict in sheet.verdicts { expect labels.add((pot, verdict.tile.number)) }
      if sheet.tile is some(tile) { expect labels.add((pot, tile.number)) }
    }

    usual = ModelTile { makeup: makeup(400, 4000), has_kaolin: false, ash_batch: 2 }
    nudged = ModelTile { ..usual, makeup: makeup(425, 4000), ash_batch: 1 }
    judged: List<(ModelTile, Bool)> = [(nudged, false), (usual, true)]
    approved = ModelGlaze { passed: usual, to_withdraw: usual, verdicts: judged, judged }
    waiting = ModelTile { ..usual, ash_batch: 3 }
    var model = Model { glazes: [approved, ModelGlaze { ..approved, waiting }] }

    // Each has a bucket of every weighing, and ends with the usual one.
    for pot in Pot.all {
      for weighing in Weighing.all.reversed() {
        expect model.glazes[Int(pot)].apply(:reweigh(weighing), model.ash_lime, model.ash_batches)
        expect send(here, kaolin, edit ids[Int(pot)], :reweigh(weighing))
        expect here.record_bucket(ids[Int(pot)], first_batch: 1)
          == model.mix_bucket(pot, has_first_ash: true)
      }
    }

    for step in steps {
      match step {
        :on(pot, deed) => {
          is_allowed = model.glazes[Int(pot)].apply(deed, model.ash_lime, model.ash_batches)
          expect send(here, kaolin, edit ids[Int(pot)], deed) == is_allowed

          // The keeper tells which tile came out of the kiln by its glaze's name and its number.
          if is_allowed and deed is :hand_in {
            expect here.sheet(ids[Int(pot)]).tile is some(tile) and labels.add((pot, tile.number))
          }
        }
        :deliver(delivery) => {
          here.deliver_ash(Hundredths.units(delivery.lime))
          model.ash_lime = delivery.lime
          model.ash_batches += 1
        }
        :mark(number, is_marked) => {
          if model.mark(number, is_marked) {
            here.mark_ash(number, is_marked)
          } else {
            expect here.mark_ash(number, is_marked) fails refusal and refusal.kind is :invalid
          }
        }
        :tolerate(limit) => {
          here.tolerate_lime(Hundredths.units(limit.lime))
          model.lime_limit = limit.lime
        }
        :mix_bucket(pot, has_first_ash) => {
          number = here.record_bucket(ids[Int(pot)], if has_first_ash { 1 } else { none })
          expect number == model.mix_bucket(pot, has_first_ash)
        }
        :set_empty(number, is_empty) => {
          reply = here.potter.post_call(Server.buckets.set_empty(number, is_empty))
          expect reply.status() == if model.set_empty(number, is_empty) { 200 } else { 404 }
        }
        :load(a, b) => {
          if model.load(a, b) {
            expect here.load([a, b]) == model.loads.size
          } else {
            expect here.load([a, b]) fails refusal and refusal.kind is :invalid
          }
        }
        :crash => {
          kill()
          start([])
        }
      }

      listings = minh.send(Server.register.list()).sorted_by(it => it.name[..])
      expect listings.map(it => it.name.replace("+", "")) == ["celadon", "slip"]
      expect listings.map(it => it.standing) == model.glazes.map(it => model.standing(it))
      expect listings.map(it => it.buckets.map(bucket => (bucket.number, bucket.standing)))
        == model.glazes.map(it => model.in_use(it))
      expect minh.send(Server.loads.list()).map(it => it.lines.map(line => line.bucket))
        == model.loads.reversed()

      sheets = here.potter.send(Server.glazes.mine()).sorted_by(it => it.written.name[..])
      expect sheets.map(it => (it.tile is none, Int(it.verdicts.size)))
        == model.glazes.map(it => (it.waiting is none, Int(it.verdicts.size)))

      named = sheets.map(it => (it.id, Text(it.written.name)))
      expect here.keeper.send(Server.batches.trails(here.ash)) == List.filled_by(
        model.ash_batches,
        i => model.trail(named, i + 1, it => it.mix.ash_batch == i + 1),
      )
      expect here.potter.send(Server.batches.trails(kaolin))
        == [model.trail(named, 1, it => it.mix.has_kaolin)]
      expect minh.send(Server.batches.trails(here.clay)) == [model.trail(named, 1, _ => false)]
    }
  })
}
