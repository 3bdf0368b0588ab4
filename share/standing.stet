// Test tiles, the keeper's verdicts on them, and where those leave a glaze.
import json { Json }
import time
import ./components { Component, Tolerance }
import ./mix {
  BatchKey, Mix, Portion, has_marked_batch, has_mark, has_other_materials, has_same_makeup,
  has_same_materials, has_strayed, matches, matches_exactly,
}
import ./words { Note }

// A firing takes days, and new ash may come meanwhile. So a tile keeps what was mixed for it.
pub data Tile { number: Int, mix: Mix, handed_in_at: Moment }

// A keeper withdraws an approval if the glaze misbehaves after its tile has passed.
pub type Outcome = passed | failed | withdrawn

// `date` is the day of the firing, or of the withdrawal. `keeper` is a name.
pub data Verdict { tile: Tile, outcome: Outcome, date: time.Date, note: Note, keeper: Text }

// Whoever may see a tile or a verdict may see all of it.
pub Tile is Json
pub Verdict is Json

// Nobody knows what was in a tile of a marked batch, so its pass vouches for no makeup.
pub fn Verdict.is_void(self, marks: [BatchKey]) -> Bool {
  @outcome is :passed and has_mark(@tile.mix, marks)
}

// All that a glaze's mixes are judged by: its own verdicts, oldest first, and the kiln's tolerance
// and marks.
pub data Grounds { verdicts: [Verdict], tolerance: Tolerance, marks: [BatchKey] }

// These are in the order that the register lists them.
pub type Standing = needs_retest | refused | approved | untested

// A standing is never saved, so it can't fall behind a batch, a mark, a recipe or the tolerance.
pub fn standing_of(today: Mix, grounds: Grounds) -> Standing {
  spec verdicts = grounds.verdicts
  spec tolerance = grounds.tolerance
  spec marks = grounds.marks

  // Among other things, nothing goes in the kiln with other materials than were tested, or at a
  // makeup that the keeper has last seen run.
  claim (result is :approved)
    == (verdicts.last() is some(last)
      and last.outcome is :passed
      and not has_marked_batch(last.tile.mix, marks)
      and not has_other_materials(today, last.tile.mix)
      and not has_run(today, verdicts, marks)
      and every component: Component {
        not has_strayed(today, last.tile.mix, tolerance, component)
      })

  claim (result is :untested) == verdicts.is_empty()

  // No batch, recipe or tolerance can clear a glaze that the keeper has last seen run.
  claim (result is :refused) == (verdicts.last()?.outcome is some(:failed | :withdrawn))

  if grounds.verdicts.is_empty() { return :untested }
  if last_verdict_if_passed(grounds.verdicts) is none { return :refused }
  if lapse_of(today, grounds) is none { :approved } else { :needs_retest }
}

pub type Lapse = marked_tile | other_materials | strayed | has_run(tile_number: Int)

// The first reason why a glaze needs a retest, or none if it has any other standing.
pub fn lapse_of(today: Mix, grounds: Grounds) -> Lapse? {
  pass = try last_verdict_if_passed(grounds.verdicts)
  if pass.is_void(grounds.marks) { return :marked_tile }
  if not has_same_materials(today, pass.tile.mix) { return :other_materials }
  if not matches(today, pass.tile.mix, grounds.tolerance) { return :strayed }
  :has_run(try tile_that_ran(today, grounds))
}

// The number of the latest tile of just this makeup that counts, if it failed or was withdrawn.
pub fn tile_that_ran(mix: Mix, grounds: Grounds) -> Int? {
  claim (result is not none) == has_run(mix, grounds.verdicts, grounds.marks)

  latest = try grounds.verdicts.last_where(verdict => {
    matches_exactly(mix, verdict.tile.mix) and not verdict.is_void(grounds.marks)
  })

  if latest.outcome is :passed { none } else { latest.tile.number }
}

// The verdict that a glaze's approval rests on, whether or not that still holds. A failure or a
// withdrawal leaves none.
pub fn last_verdict_if_passed(verdicts: [Verdict]) -> read Verdict? {
  latest = try verdicts.last()
  if latest.outcome is :passed { latest } else { none }
}

// What NOTES.md calls the latest pass. It's there even if a tile has failed since, but not once a
// withdrawal has followed it.
pub fn pass_to_withdraw(verdicts: [Verdict]) -> read Verdict? {
  claim (result is not none) == any i in 0..verdicts.size { is_open_pass(verdicts, i) }
  claim every i, verdict in verdicts {
    if is_open_pass(verdicts, i) { result == verdict }
  }

  latest = try verdicts.last_where(verdict => verdict.outcome is not :failed)
  if latest.outcome is :passed { latest } else { none }
}

// This verdict is a pass, and only failures have followed it.
spec fn is_open_pass(verdicts: [Verdict], at: Int) -> Bool {
  verdicts.get(at)?.outcome is some(:passed)
    and every j in at + 1..verdicts.size { verdicts[j].outcome is :failed }
}

// A tile of just this makeup failed or was withdrawn, and none without a marked batch has passed
// since.
pub spec fn has_run(mix: [Portion], verdicts: [Verdict], marks: [BatchKey]) -> Bool {
  any i, verdict in verdicts {
    verdict.outcome is not :passed
      and has_same_makeup(mix, verdict.tile.mix)
      and every j in i + 1..verdicts.size {
        not (verdicts[j].outcome is :passed
          and has_same_makeup(mix, verdicts[j].tile.mix)
          and not has_marked_batch(verdicts[j].tile.mix, marks))
      }
  }
}
