// Looks for weights that bring a glaze back within tolerance of its tested tile, as after a new
// batch. A rough search proposes them, and the exact comparison decides.
import ./components { Component, Percentages, Tolerance }
import ./mix { Grams, Mix, Portion, Tenths, makeup_of }
import ./standing { Grounds, last_verdict_if_passed, standing_of, tile_that_ran }

// Each move is half a percent of the total weight.
const steps_in_total = 200
const max_moves = 60

// The search stops here. No component then uses more than half of its tolerance, which leaves some
// room for the next batch.
const comfortable_strain = 0.5 * 0.5 * 0.5 * 0.5

// None doesn't show that there are no such weights, since the search may miss them.
pub fn rebalance(today: Mix, grounds: Grounds) -> Mix? {
  claim if result is some(suggested) { is_reweighing(suggested, today) }
  claim if result is some(suggested) { standing_of(suggested, grounds) is :approved }

  pass = try last_verdict_if_passed(grounds.verdicts)
  proposed = search(today, makeup_of(pass.tile.mix), grounds)
  if standing_of(proposed, grounds) is :approved { proposed } else { none }
}

// The page copies just the grams, by position, so each line has to keep its material and batch. The
// total stays, no weight moves by more than half, and one that's under 5% of the total doesn't
// move.
spec fn is_reweighing(suggested: [Portion], today: [Portion]) -> Bool {
  total = today.sum(it => it.grams.units)
  suggested.size == today.size
    and suggested.sum(it => it.grams.units) == total
    and every i, was in today {
      change = (suggested[i].grams.units - was.grams.units).abs()
      suggested[i] == Portion { ..was, grams: suggested[i].grams }
        and 2 * change <= was.grams.units
        and (change == 0 or 100 * was.grams.units >= 5 * total)
    }
}

// Keeps making whichever move helps most, and doesn't settle for a makeup that has run.
fn search(start: Mix, target: Percentages, grounds: Grounds) -> Mix {
  tolerance = grounds.tolerance
  var best: Mix = start
  for _ in 0..max_moves {
    invariant is_reweighing(best, start)

    current = strain(best, target, tolerance)
    if current <= comfortable_strain and tile_that_ran(best, grounds) is none { break }
    next = moves_from(best, start).min_by(moved => strain(moved, target, tolerance)) else break
    if strain(next, target, tolerance) >= current { break }
    best = next
  }

  best
}

// Each way to move one step of weight from one ingredient to another, which keeps the total.
fn moves_from(current: Mix, start: Mix) -> List<Mix> {
  proved require is_reweighing(current, start)
  claim every moved in result { is_reweighing(moved, start) }

  total = start.sum(portion => portion.grams.units)
  step = max(total / steps_in_total, 1)
  var moves = List<Mix>()
  for giver in 0..current.size {
    less = allowed_weight(current[giver].grams.units - step, start[giver].grams.units, total)
      else continue
    for taker in 0..current.size {
      if taker == giver { continue }
      more = allowed_weight(current[taker].grams.units + step, start[taker].grams.units, total)
        else continue
      var moved = current
      moved[giver].grams = less
      moved[taker].grams = more
      moves.push(moved)
    }
  }

  moves
}

// It should still be the potter's glaze. So no weight moves by more than half, and one that's under
// 5% of the total stays, since that's probably there for its color. These are in tenths of a gram.
fn allowed_weight(wanted: Int, original: Int, total: Int) -> Grams? {
  if original * 20 < total or (wanted - original).abs() * 2 > original { return none }
  Grams.of(Tenths.units(wanted))
}

// The fourth power makes the component that's furthest out count for most.
fn strain(mix: Mix, target: Percentages, tolerance: Tolerance) -> F64 {
  makeup = makeup_of(mix)
  Component.all.sum(component => {
    shift = makeup.get(component).units - target.get(component).units
    used = F64(shift) / F64(max(tolerance.get(component).units, 1))
    used * used * used * used
  })
}
