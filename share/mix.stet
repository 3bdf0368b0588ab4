// A glaze's chemistry: what a mix of materials is made of, and whether two mixes are close enough.
// The sums are exact, and only the figures that people read are rounded.
import ./components { Analysis, Component, Hundredths, Percent, Percentages, Tolerance }

pub const max_ingredients = 20

pub type Tenths = Decimal(1)
pub type Grams = Tenths where 0 < it <= 100_000, "Enter a weight from 0.1 to 100,000 grams."

// Names one batch. Those that a keeper has marked as mistyped are passed around as `marks`.
// A record would be saved differently, and an earlier release could no longer open the book.
pub type BatchKey = distinct (Text, Int)

pub fn BatchKey.material_id(self) -> Str { @value.0 }
pub fn BatchKey.number(self) -> Int { @value.1 }

// So many grams of one batch of a material.
pub data Portion { material_id: Text, batch_number: Int, analysis: Analysis, grams: Grams }

pub type Mix = List<Portion> where 1 <= it.size <= max_ingredients

// In tenths of a gram.
fn weight(mix: Mix) -> Int {
  claim 0 < result <= max_ingredients * 1_000_000

  mix.sum(portion => portion.grams.units)
}

// Divided by the mix's weight, this is the component's share in hundredths of a percent.
fn content(mix: Mix, component: Component) -> Int {
  mix.sum(portion => portion.grams.units * portion.analysis.get(component).units)
}

pub fn share_of(mix: Mix, component: Component) -> Percent {
  // The figure is within half a hundredth of the average by weight.
  claim 2 * (result.units * weight(mix) - content(mix, component)).abs() <= weight(mix)

  Hundredths.units(rounded(content(mix, component), weight(mix)))
}

// Divides, and rounds a half up.
fn rounded(amount: Int, divisor: Int) -> Int {
  require divisor > 0

  (2 * amount + divisor).floor_div(2 * divisor)
}

pub fn makeup_of(mix: Mix) -> Percentages {
  claim every component: Component { result.get(component) == share_of(mix, component) }

  Percentages {
    silica: share_of(mix, :silica),
    alumina: share_of(mix, :alumina),
    lime: share_of(mix, :lime),
    magnesia: share_of(mix, :magnesia),
    alkalis: share_of(mix, :alkalis),
    iron: share_of(mix, :iron),
  }
}

// The two shares are fractions, so this multiplies everything by both weights to compare them.
pub fn is_within(now: Mix, tested: Mix, tolerance: Tolerance, component: Component) -> Bool {
  // Nobody who subtracts the rounded figures on the screen finds that too much was let through.
  claim if result {
    (share_of(now, component).units - share_of(tested, component).units).abs()
      <= tolerance.get(component).units
  }

  spec (a, b) = (content(now, component), content(tested, component))
  proof rounding_keeps_gap(a, weight(now), b, weight(tested), tolerance.get(component).units)
  proof rounding_keeps_gap(b, weight(tested), a, weight(now), tolerance.get(component).units)

  now_share = i128(content(now, component)) * weight(tested)
  tested_share = i128(content(tested, component)) * weight(now)
  allowed = i128(tolerance.get(component).units) * weight(now) * weight(tested)
  tested_share - allowed <= now_share <= tested_share + allowed
}

// If a/x is at most `gap` above b/y, that's still so once both are rounded.
proof fn rounding_keeps_gap(a: Int, x: Int, b: Int, y: Int, gap: Int) {
  require x > 0 and y > 0
  claim if a * y <= b * x + gap * x * y { rounded(a, x) <= rounded(b, y) + gap }

  prove 2 * x * rounded(a, x) * y <= (2 * a + x) * y
  prove (2 * b + y) * x < 2 * y * (rounded(b, y) + 1) * x
}

pub fn matches(now: Mix, tested: Mix, tolerance: Tolerance) -> Bool {
  claim result == every component: Component { not has_strayed(now, tested, tolerance, component) }

  Component.all.all(component => is_within(now, tested, tolerance, component))
}

// The brief's rule, written without the code's helpers: the averages by weight differ by more than
// the tolerance.
pub spec fn has_strayed(
  now: [Portion],
  tested: [Portion],
  tolerance: Tolerance,
  component: Component,
) -> Bool {
  (now_grams, tested_grams) = (now.sum(it => it.grams.units), tested.sum(it => it.grams.units))
  now_total = now.sum(it => it.grams.units * it.analysis.get(component).units)
  tested_total = tested.sum(it => it.grams.units * it.analysis.get(component).units)
  (now_total * tested_grams - tested_total * now_grams).abs()
    > tolerance.get(component).units * now_grams * tested_grams
}

pub fn matches_exactly(now: Mix, tested: Mix) -> Bool {
  claim result == has_same_makeup(now, tested)

  matches(now, tested, Percentages {})
}

// The averages by weight are exactly equal.
pub spec fn has_same_makeup(now: [Portion], tested: [Portion]) -> Bool {
  every component: Component { not has_strayed(now, tested, Percentages {}, component) }
}

pub fn has_same_materials(now: Mix, tested: Mix) -> Bool {
  claim result == not has_other_materials(now, tested)

  now.all(portion => tested.any(it => it.material_id == portion.material_id))
    and tested.all(portion => now.any(it => it.material_id == portion.material_id))
}

// Some material is in one of the mixes and not in the other.
pub spec fn has_other_materials(now: [Portion], tested: [Portion]) -> Bool {
  is_added = any new in now {
    every was in tested { new.material_id != was.material_id }
  }

  is_removed = any was in tested {
    every new in now { new.material_id != was.material_id }
  }

  is_added or is_removed
}

pub fn Portion.is_marked(self, marks: [BatchKey]) -> Bool {
  marks.any(key => key.number() == @batch_number and key.material_id() == @material_id)
}

pub fn has_mark(mix: Mix, marks: [BatchKey]) -> Bool {
  claim result == has_marked_batch(mix, marks)

  mix.any(portion => portion.is_marked(marks))
}

pub spec fn has_marked_batch(mix: [Portion], marks: [BatchKey]) -> Bool {
  any it in mix { marks.has(BatchKey((it.material_id, it.batch_number))) }
}
