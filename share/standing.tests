import ./components { Percent, Percentages, usual_tolerance }
import ./mix { Portion, makeup_of, portion, with_lime }

fn verdict(outcome: Outcome, lime: Percent) -> Verdict { verdict_on(with_lime(lime), outcome) }

pub fn verdict_on(mix: Mix, outcome: Outcome = :passed) -> Verdict {
  tile = Tile { number: 1, mix, handed_in_at: Moment.epoch() }
  Verdict { tile, outcome, date: time.date(Moment.epoch()), note: "", keeper: "Tâm" }
}

// With the usual tolerance, and no batch marked.
pub fn usual_grounds(verdicts: [Verdict]) -> Grounds {
  Grounds { verdicts, tolerance: usual_tolerance, marks: [] }
}

test "an approval holds up to the tolerance, and no further" {
  passed = [verdict(:passed, 20)]
  expect standing_of(with_lime(each(19, 21)), usual_grounds(passed)) is :approved
  expect standing_of(with_lime(each(18.99, 21.01)), usual_grounds(passed)) is :needs_retest
}

test "an approval rests on the latest verdict" {
  retested = [verdict(:passed, 20), verdict(:passed, 30)]
  expect standing_of(with_lime(20), usual_grounds(retested)) is :needs_retest
  overruled = [verdict(:passed, 20), verdict(each(:failed, :withdrawn), 20)]
  expect standing_of(with_lime(20), usual_grounds(overruled)) is :refused
  expect standing_of(with_lime(20), usual_grounds([])) is :untested
}

// These materials all have the same makeup.
fn made_of(ids: [Str]) -> Mix {
  ids.map(material_id => Portion { ..portion(100, Percentages { lime: 20 }), material_id })
}

test "an approval holds only with the tile's materials, in any order" {
  passed = [verdict_on(made_of(["ash", "clay"]))]
  expect standing_of(made_of(["clay", "ash"]), usual_grounds(passed)) is :approved
  for today in [made_of(["ash"]), made_of(["ash", "chalk"]), made_of(["ash", "clay", "chalk"])] {
    expect standing_of(today, usual_grounds(passed)) is :needs_retest
  }
}

test "a makeup that has run is told from one that only rounds to it" {
  verdicts = [verdict(:failed, 20), verdict(:passed, 20.5)]
  near: Mix = [portion(999, Percentages { lime: 20 }), portion(1, Percentages { lime: 21 })]
  expect makeup_of(near) == makeup_of(with_lime(20))
  expect standing_of(near, usual_grounds(verdicts)) is :approved
  expect standing_of(with_lime(20), usual_grounds(verdicts)) is :needs_retest
}

test "of the tiles with a makeup, the latest counts, and is the one that's named" {
  var verdicts = List.filled(3, verdict(:passed, 20)) + [verdict(:passed, 20.5)]
  for i in 0..verdicts.size { verdicts[i].tile.number = i + 1 }
  verdicts[0].outcome = :failed
  expect lapse_of(with_lime(20), usual_grounds(verdicts)) is none
  verdicts[2].outcome = :failed
  expect lapse_of(with_lime(20), usual_grounds(verdicts)) is some(:has_run(3))
}
