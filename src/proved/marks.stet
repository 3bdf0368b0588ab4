// Proofs that nothing is approved by a batch that's marked as mistyped. They're about the standings
// in truth.stet, which every list, forecast and load is proved to go by.
import server/backend { Staff }
import ../../share/bucket { more_marks_approve_no_more }
import ../../share/components { Component, Tolerance }
import ../../share/mix { BatchKey, Portion, has_other_materials, has_strayed }
import ../materials
import ../state { State }
import ../truth

// This shares no helper with the rules.
spec fn is_unmarked(db: State, mix: [Portion]) -> Bool {
  every it in mix {
    not db.marks.has(BatchKey((it.material_id, it.batch_number)))
  }
}

// This holds whatever the mix and the tolerance, and so of a forecast too.
pub proof fn no_glaze_rests_on_a_mark(
  db: State,
  id: Str,
  tolerance: Tolerance,
  imagined: fn(Portion) -> Portion,
) {
  spec is_sound = truth.verdicts_on(db, id).last() is some(last) and is_unmarked(db, last.tile.mix)
  claim if truth.standing_today(db, id) is some(:approved) { is_sound }
  claim if truth.standing_if(db, id, tolerance, imagined) is some(:approved) { is_sound }
}

// An approved bucket has no marked batch, and is like a tile that passed and has none either.
pub proof fn no_bucket_rests_on_a_mark(db: State, number: Int, tolerance: Tolerance) {
  claim if truth.bucket_standing_if(db, number, tolerance) is some(:approved) {
    db.buckets.row(number) is some(bucket)
      and state.open_unchecked(some(bucket.contents)) is some(contents)
      and is_unmarked(db, contents.mix)
      and any verdict in truth.verdicts_on(db, bucket.glaze_id) {
        verdict.outcome is :passed
          and is_unmarked(db, verdict.tile.mix)
          and not has_other_materials(contents.mix, verdict.tile.mix)
          and every component: Component {
            not has_strayed(contents.mix, verdict.tile.mix, tolerance, component)
          }
      }
  }
}

// Marking a batch, or undoing that, changes that one mark and nothing else.
pub fn marking_rewrites_nothing(staff: Staff, edit db: State, key: BatchKey, is_marked: Bool) {
  claim identical(db, State { ..old db, marks: db.marks })
  claim every it: BatchKey {
    db.marks.has(it) == if succeeds and it == key { is_marked } else { (old db).marks.has(it) }
  }

  materials.set_mistyped(staff, edit db, key.material_id(), key.number(), is_marked)
}

pub fn marking_approves_nothing(staff: Staff, edit db: State, key: BatchKey) {
  claim every id: Text {
    if truth.standing_today(db, id) is some(:approved) {
      truth.standing_today(old db, id) is some(:approved)
    }
  }

  claim every number: Int {
    if truth.bucket_standing_today(db, number) is some(:approved) {
      truth.bucket_standing_today(old db, number) is some(:approved)
    }
  }

  spec was = db
  marking_rewrites_nothing(staff, edit db, key, true)
  prove every number: Int {
    if truth.bucket_standing_today(db, number) is some(:approved) {
      truth.bucket_standing_today(was, number) is some(:approved)
    }
  } by {
    if db.buckets.row(number) is some(bucket)
        and state.open_unchecked(some(bucket.contents)) is some(it) {
      verdicts = truth.verdicts_on(db, bucket.glaze_id)
      more_marks_approve_no_more(it.mix, verdicts, db.tolerance, was.marks, db.marks)
    }
  }
}
