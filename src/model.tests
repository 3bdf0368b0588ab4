// Plays generated steps on the server and on a plain model of NOTES.md, which shares none of its
// code. The proofs say what may be saved. This checks that what's asked for is saved.
import calls { Edit, Seen }
import server/scenarios { kill, start }
import ../share/components { Hundredths, Percentages }
import ../share/mix { Tenths }
import ../share/standing { Standing, Tile, Verdict }
import ./account { joined }
import ./firings { Judgment }
import ./main { play }
import ./village { Village, add_material, clay_analysis, march, pass }
import ./recipes
import ./tolerance
import ./register
import ./glazes

type Pot = celadon | slip

// Grams of ash in a kilogram of glaze. The rest is clay.
table Weighing | ash: Int {
  usual        | 400
  nudged       | 425
  heavy        | 600
}

// The ash's lime, in hundredths of a percent. The names are for the usual weights and tolerance.
table Delivery | lime: Int {
  usual        | 4000
  at_limit     | 4250
  past_limit   | 3749
}

// The tolerance for lime, in hundredths of a point.
table Limit | lime: Int {
  zero      | 0
  usual     | 100
  wide      | 1000
}

// `swap_clay` swaps the clay for another material of the same makeup, or swaps it back.
type Deed =
  | reweigh(Weighing)
  | swap_clay
  | replace
  | hand_in
  | take_back
  | judge(has_passed: Bool)
  | withdraw

type Step = on(Pot, Deed) | deliver(Delivery) | tolerate(Limit) | crash
type Steps = List<Step> where 8 <= it.size <= 20

// In hundred-thousandths of a percent, which is exact for a kilogram.
type Makeup = List<Int>

data ModelTile { makeup: Makeup, has_kaolin: Bool }

// `passed` is the tile of the last verdict, if that was a pass. `to_withdraw` is the latest pass,
// until it's withdrawn. `ran` has the makeups that have failed or been withdrawn, and haven't
// passed since.
data ModelGlaze {
  ash: Int = 400,
  has_kaolin: Bool = false,
  waiting: ModelTile? = none,
  passed: ModelTile? = none,
  to_withdraw: ModelTile? = none,
  ran: List<Makeup> = [],
  verdicts: Int = 0,
}

data Model { glazes: List<ModelGlaze>, ash_lime: Int = 4000, lime_limit: Int = 100 }

fn makeup(ash: Int, ash_lime: Int) -> Makeup {
  (of_ash, of_clay) = ([2000, 500, ash_lime, 400, 1000, 100], [6000, 2500, 0, 0, 200, 300])
  List.filled_by(6, i => ash * of_ash[i] + (1000 - ash) * of_clay[i])
}

fn Model.standing(self, glaze: ModelGlaze) -> Standing {
  if glaze.verdicts == 0 { return :untested }
  tested = glaze.passed else return :refused
  if glaze.has_kaolin != tested.has_kaolin { return :needs_retest }
  (now, limits) = (makeup(glaze.ash, @ash_lime), [200, 100, @lime_limit, 50, 50, 50])
  if glaze.ran.has(now) { return :needs_retest }
  for i, limit in limits {
    if (now[i] - tested.makeup[i]).abs() > 1000 * limit { return :needs_retest }
  }

  :approved
}

// Returns false if the book should refuse it.
fn ModelGlaze.apply(edit self, deed: Deed, ash_lime: Int) -> Bool {
  match deed {
    :reweigh(weighing) => @ash = weighing.ash
    :swap_clay => @has_kaolin = not @has_kaolin
    :replace => self = ModelGlaze {}
    :hand_in if @waiting is none => @waiting = ModelTile {
      makeup: makeup(@ash, ash_lime),
      has_kaolin: @has_kaolin,
    }
    :take_back if @waiting is not none => @waiting = none
    :judge(has_passed) if @waiting is some(tile) => {
      if has_passed { @ran.retain(it => it != tile.makeup) } else { @ran.push(tile.makeup) }
      @passed = if has_passed { @waiting } else { none }
      if has_passed { @to_withdraw = @waiting }
      @waiting = none
      @verdicts += 1
    }
    :withdraw if @to_withdraw is some(tile) => {
      @ran.push(tile.makeup)
      @passed = none
      @to_withdraw = none
      @waiting = none
      @verdicts += 1
    }
    else => return false
  }

  true
}

// Returns false if the server refuses it. A tile or a verdict that isn't there is made up.
fn send(here: Village, kaolin: Text, edit id: Text, deed: Deed) -> Bool {
  sheet = here.sheet(id)
  (ash, clay) = (sheet.mix[0], sheet.mix[1])
  tile = sheet.tile else Tile { number: 1, mix: sheet.mix, handed_in_at: Moment.epoch() }
  verdict = sheet.verdicts.last_where(it => it.outcome is :passed)
    else Verdict { tile, outcome: :passed, date: march(1), note: "", keeper: "" }
  {
    match deed {
      :reweigh(to) => {
        grams = Tenths.units(10 * to.ash)
        here.remix(id, [(here.ash, grams), (clay.material_id, 1000 - grams)])
      }
      :swap_clay => {
        other = if clay.material_id == kaolin { here.clay } else { kaolin }
        here.remix(id, [(here.ash, ash.grams), (other, clay.grams)])
      }
      :replace => {
        here.lan.send(Server.recipes.delete(id, Seen.of(sheet.written)))

        // A judged glaze's name can't be used again.
        suffix = if sheet.verdicts.is_empty() { "" } else { "+" }
        id = here.add_glaze(sheet.written.name + suffix)
      }
      :hand_in => { _ = here.hand_in(id) }
      :take_back => here.lan.send(Server.firings.take_back(id, Seen.of(tile)))
      :judge(has_passed) => {
        judgment = Judgment { ..pass, has_passed }
        here.keeper.send(Server.firings.judge(id, Seen.of(tile), judgment))
      }
      :withdraw => here.keeper.send(Server.firings.withdraw(id, Seen.of(verdict), "It ran."))
    }
  } catch refusal {
    expect refusal.kind is :invalid
    return false
  }

  true
}

fn set_lime_tolerance(here: Village, limit: Limit) {
  saved = here.keeper.send(Server.tolerance.current())
  wanted = Percentages { ..saved, lime: Hundredths.units(limit.lime) }
  _ = here.keeper.send(Server.tolerance.update(Edit.of(saved, wanted)))
}

test "the book agrees with a plain model, whatever happens in whatever order" (steps: Steps)
    with scenarios {
  set_time_limit(5m)
  play(() => {
    // Both glazes begin approved, after failing with nudged weights. Slip has another tile waiting.
    (here, minh) = (Village(), joined("minh"))
    kaolin = add_material(here.keeper, "Kaolin", clay_analysis)
    var ids = Pot.all.map(pot => here.add_glaze(pot.name, ash: 425, clay: 575))
    for id in ids {
      here.fire(id, has_passed: false)
      here.reweigh(id, 400, 600)
      here.fire(id)
    }

    _ = here.hand_in(ids[1])
    var labels = Set<(Pot, Int)>()
    for pot in Pot.all {
      sheet = here.sheet(ids[Int(pot)])
      for verdict in sheet.verdicts { expect labels.add((pot, verdict.tile.number)) }
      if sheet.tile is some(tile) { expect labels.add((pot, tile.number)) }
    }

    usual = ModelTile { makeup: makeup(400, 4000), has_kaolin: false }
    approved = ModelGlaze {
      passed: usual,
      to_withdraw: usual,
      ran: [makeup(425, 4000)],
      verdicts: 2,
    }

    var model = Model { glazes: [approved, ModelGlaze { ..approved, waiting: usual }] }

    for step in steps {
      match step {
        :on(pot, deed) => {
          is_allowed = model.glazes[Int(pot)].apply(deed, model.ash_lime)
          expect send(here, kaolin, edit ids[Int(pot)], deed) == is_allowed

          // The keeper tells which tile came out of the kiln by its glaze's name and its number.
          if is_allowed and deed is :hand_in {
            expect here.sheet(ids[Int(pot)]).tile is some(tile) and labels.add((pot, tile.number))
          }
        }
        :deliver(delivery) => {
          here.deliver_ash(Hundredths.units(delivery.lime))
          model.ash_lime = delivery.lime
        }
        :tolerate(limit) => {
          set_lime_tolerance(here, limit)
          model.lime_limit = limit.lime
        }
        :crash => {
          kill()
          start([])
        }
      }

      listings = minh.send(Server.register.list()).sorted_by(it => it.name[..])
      expect listings.map(it => it.name.replace("+", "")) == ["celadon", "slip"]
      expect listings.map(it => it.standing) == model.glazes.map(it => model.standing(it))

      sheets = here.lan.send(Server.glazes.mine()).sorted_by(it => it.written.name[..])
      expect sheets.map(it => (it.tile is none, Int(it.verdicts.size)))
        == model.glazes.map(it => (it.waiting is none, it.verdicts))
    }
  })
}
