// A bucket goes by what was mixed in it, whatever has become of the recipe and the batches since.
import json { Json }
import time
import ./components { Component, Tolerance }
import ./mix {
  BatchKey, Mix, Portion, has_marked_batch, has_mark, has_other_materials, has_same_materials,
  has_strayed, matches,
}
import ./standing { Grounds, Standing, Verdict, has_run, last_verdict_if_passed, tile_that_ran }

// The part of a bucket that only its potter and the keeper see.
pub data Contents { recorded_on: time.Date, mix: Mix }

pub Contents is Json

// Why a bucket stands where it does. The first three have a tile's number. `marked_bucket` is for
// one that would be approved, but for a marked batch of its own.
pub type Basis = passed(Int) | failed(Int) | has_run(Int) | marked_bucket | no_tile

pub Basis is Json { marked_bucket as "mistyped" }  // Open pages know it by this name.

pub fn bucket_standing(mix: Mix, grounds: Grounds) -> Standing {
  spec verdicts = grounds.verdicts
  spec tolerance = grounds.tolerance
  spec marks = grounds.marks
  claim result == standing_by_the_rules(mix, verdicts, tolerance, marks)

  // Nothing goes in the kiln unless a tile like it has passed, with no withdrawal since. Nor does a
  // makeup that the keeper has last seen run.
  claim if result is :approved {
    not has_run(mix, verdicts, marks) and any i, verdict in verdicts {
      verdict.outcome is :passed and counts_for(mix, verdicts, tolerance, marks, i)
    }
  }

  // A withdrawal stops every bucket.
  claim if verdicts.last()?.outcome is some(:withdrawn) { result is :refused }

  match basis_of(mix, grounds) {
    :passed(_) => :approved
    :failed(_) => :refused
    :has_run(_) | :marked_bucket => :needs_retest
    :no_tile if grounds.verdicts.is_empty() => :untested
    :no_tile => if last_verdict_if_passed(grounds.verdicts) is none {
      :refused
    } else {
      :needs_retest
    }
  }
}

pub fn basis_of(mix: Mix, grounds: Grounds) -> Basis {
  Grounds { verdicts, tolerance, marks } = grounds
  latest = verdicts.last_where(verdict => {
    verdict.outcome is :withdrawn
      or (has_same_materials(mix, verdict.tile.mix)
        and matches(mix, verdict.tile.mix, tolerance)
        and not verdict.is_void(marks))
  }) else return :no_tile

  match latest.outcome {
    :withdrawn => :no_tile
    :failed => :failed(latest.tile.number)
    :passed if tile_that_ran(mix, grounds) is some(number) => :has_run(number)
    :passed if has_mark(mix, marks) => :marked_bucket
    :passed => :passed(latest.tile.number)
  }
}

// Rules 2 and 3 of NOTES.md, written without the code's helpers.
pub spec fn standing_by_the_rules(
  mix: [Portion],
  verdicts: [Verdict],
  tolerance: Tolerance,
  marks: [BatchKey],
) -> Standing {
  opaque  // The proofs about lists only need this to be the same for the same bucket.

  is_passed = any i, verdict in verdicts {
    verdict.outcome is :passed
      and counts_for(mix, verdicts, tolerance, marks, i)
      and every j in i + 1..verdicts.size { not counts_for(mix, verdicts, tolerance, marks, j) }
  }

  if is_passed {
    is_doubtful = has_run(mix, verdicts, marks) or has_marked_batch(mix, marks)
    return if is_doubtful { :needs_retest } else { :approved }
  }

  if any i in 0..verdicts.size { counts_for(mix, verdicts, tolerance, marks, i) } {
    return :refused
  }

  last = verdicts.last() else return :untested
  if last.outcome is :passed { :needs_retest } else { :refused }
}

// This verdict is from after the latest withdrawal, on a tile that has just the bucket's materials
// and is within the tolerance of it. If it's a pass, the tile has no marked batch.
spec fn counts_for(
  mix: [Portion],
  verdicts: [Verdict],
  tolerance: Tolerance,
  marks: [BatchKey],
  at: Int,
) -> Bool {
  tested = verdicts.get(at)?.tile.mix else return false
  is_current = every j in at..verdicts.size { verdicts[j].outcome is not :withdrawn }
  is_near = every component: Component { not has_strayed(mix, tested, tolerance, component) }
  is_trusted = verdicts[at].outcome is not :passed or not has_marked_batch(tested, marks)
  is_current and is_near and is_trusted and not has_other_materials(mix, tested)
}

// A mark only takes passes away, so it can't uncover an approval.
pub proof fn more_marks_approve_no_more(
  mix: Mix,
  verdicts: [Verdict],
  tolerance: Tolerance,
  fewer: [BatchKey],
  more: [BatchKey],
) {
  require every key in fewer { more.has(key) }
  claim if standing_by_the_rules(mix, verdicts, tolerance, more) is :approved {
    standing_by_the_rules(mix, verdicts, tolerance, fewer) is :approved
  }

  prove if has_run(mix, verdicts, fewer) { has_run(mix, verdicts, more) }
  prove if bucket_standing(mix, Grounds { verdicts, tolerance, marks: more }) is :approved {
    bucket_standing(mix, Grounds { verdicts, tolerance, marks: fewer }) is :approved
  }
}
