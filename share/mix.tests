import ./components { usual_tolerance }

pub fn portion(grams: Grams, analysis: Analysis) -> Portion {
  Portion { material_id: "", batch_number: 1, analysis, grams }
}

pub fn with_lime(lime: Percent) -> Mix { [portion(100, Percentages { lime })] }

fn only(component: Component, amount: Percent) -> Percentages {
  match component {
    :silica => Percentages { silica: amount }
    :alumina => Percentages { alumina: amount }
    :lime => Percentages { lime: amount }
    :magnesia => Percentages { magnesia: amount }
    :alkalis => Percentages { alkalis: amount }
    :iron => Percentages { iron: amount }
  }
}

test "a makeup is the average by weight, to the nearest hundredth" {
  ash = Percentages { silica: 20, alumina: 5, lime: 40, magnesia: 4, alkalis: 10, iron: 1 }
  clay = Percentages { silica: 60, alumina: 25, alkalis: 2, iron: 3 }
  expect makeup_of([portion(100, ash), portion(200, clay)]) == Percentages {
    silica: 46.67,
    alumina: 18.33,
    lime: 13.33,
    magnesia: 1.33,
    alkalis: 4.67,
    iron: 2.33,
  }
}

test "each component may move by just its own tolerance, either way" (component: Component) {
  tolerance = Percentages { silica: 1, alumina: 2, lime: 3, magnesia: 4, alkalis: 5, iron: 6 }
  limit = (Int(component) + 1) * 100
  direction = each(1, -1)
  tested: Mix = [portion(50, only(component, 30))]
  at_limit = only(component, Hundredths.units(3000 + direction * limit))
  past_limit = only(component, Hundredths.units(3000 + direction * (limit + 1)))
  expect matches([portion(700, at_limit)], tested, tolerance)
  expect not matches([portion(700, past_limit)], tested, tolerance)
}

test "rounding doesn't hide a shift that's just over the tolerance" {
  tested: Mix = [portion(100, only(:lime, 20))]
  now: Mix = [portion(999, only(:lime, 21)), portion(1, only(:lime, 22))]
  expect makeup_of(now).lime == 21
  expect not matches(now, tested, usual_tolerance)
}

test "the heaviest recipe doesn't overflow" {
  heaviest: Mix = List.filled(max_ingredients, portion(100_000, only(:silica, 100)))
  expect makeup_of(heaviest).silica == 100
  expect matches(heaviest, heaviest, only(:silica, 100))
}

test "the exact comparison agrees with plain floating point" (
  first: (Grams, Percent),
  second: (Grams, Percent),
  third: (Grams, Percent),
  limit: Percent,
) {
  (now, tested) = ([first, second], [second, third])
  shift = (plain_average(now) - plain_average(tested)).abs()
  if (shift - F64(limit.units)).abs() < 0.000001 { return }  // Floats can't settle a tie.
  expect matches(lime_mix(now), lime_mix(tested), only(:lime, limit)) == (shift < F64(limit.units))
}

fn lime_mix(parts: [(Grams, Percent)]) -> Mix {
  parts.map(((grams, lime)) => portion(grams, only(:lime, lime)))
}

fn plain_average(parts: [(Grams, Percent)]) -> F64 {
  total = parts.sum(((grams, _)) => F64(grams.units))
  parts.sum(((grams, lime)) => F64(grams.units) / total * F64(lime.units))
}
