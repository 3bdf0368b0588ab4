import ./components { Percent, usual_tolerance }
import ./mix { BatchKey, matches, portion }
import ./standing { usual_grounds, verdict_on }

const clay = Percentages { silica: 50, alumina: 10 }

fn glaze(ash_lime: Percent, ash: Grams = 400, colorant: Grams = 20) -> Mix {
  [
    portion(ash, Percentages { silica: 30, alumina: 5, lime: ash_lime }),
    portion(580, clay),
    portion(colorant, Percentages {}),
  ]
}

test "stronger ash is made up for with less of it, and the colorant is left alone" {
  expect not matches(glaze(44), glaze(40), usual_tolerance)
  suggested =
    rebalance(glaze(44), usual_grounds([verdict_on(glaze(40))])) else panic("none was found")

  // In steps of 5 g, 370 g is the first to give under half the tolerance: 16.28% lime against 16%.
  expect suggested.map(it => it.grams.units) == [3700, 6100, 200]
}

test "nothing is suggested if no weights would do" {
  expect rebalance(glaze(5), usual_grounds([verdict_on(glaze(40))])) is none
  expect rebalance([portion(100, clay)], usual_grounds([verdict_on(glaze(40))])) is none
}

test "nothing is suggested for materials that the tile didn't have" {
  var swapped = glaze(44)
  swapped[2].material_id = "cobalt"
  expect rebalance(swapped, usual_grounds([verdict_on(glaze(40))])) is none
}

test "a makeup that has run isn't suggested, even if no other is left" {
  nearly_clay: Mix = [portion(100, Percentages { ..clay, silica: 51 })]
  verdicts = [verdict_on([portion(100, clay)], :failed), verdict_on(nearly_clay)]
  expect rebalance([portion(50, clay)], usual_grounds(verdicts)) is none
}

test "a suggestion keeps the total, and moves no weight by more than half" (
  ash: Grams,
  colorant: Grams,
) {
  today = glaze(each(36, 44), ash, colorant)
  suggested = search(today, makeup_of(glaze(40, ash, colorant)), usual_grounds([]))
  expect suggested.sum(it => it.grams) == today.sum(it => it.grams)
  for i, was in today {
    expect (suggested[i].grams - was.grams).abs() * 2 <= was.grams
  }
}

test "nothing is suggested from a tile that has a marked batch" {
  verdicts = [verdict_on(glaze(40))]
  tested = BatchKey(("", 1))
  others = [BatchKey(("", 2)), BatchKey(("chalk", 1))]
  expect rebalance(glaze(44), Grounds { ..usual_grounds(verdicts), marks: [tested] }) is none
  expect rebalance(glaze(44), Grounds { ..usual_grounds(verdicts), marks: others }) is not none
}
