import ../share/recipe { Ingredient }

test "every glaze has a recipe" {
  rule = "every glaze has a recipe"
  expect broken_rule("lan", db => db.recipes.remove("honey")) == rule
  slip = Glaze { name: "Slip", potter_id: "lan" }
  expect broken_rule("lan", db => db.glazes.put("slip", slip)) == rule
}

test "a recipe, a tile or a verdict belongs to its glaze's potter" {
  rule = "a recipe, a tile or a verdict belongs to its glaze's potter"
  misfiled = Private<List<Verdict>>(each("minh", "keeper"), [first_pass])
  expect broken_rule("keeper", db => db.verdicts.put("jade", misfiled)) == rule

  // Slip isn't in the book, so it has no potter.
  expect broken_rule("lan", db => db.recipes.put("slip", Private("lan", all_ash))) == rule
  expect broken_rule("keeper", db => set_verdicts(edit db, "slip", [])) == rule
}

test "a bucket belongs to its glaze's potter" {
  expect broken_rule("lan", db => add_bucket(edit db, 4, bucket_of("jade", owner: "minh")))
    == "a bucket belongs to its glaze's potter"
}

test "a material stays in the book, under its own id" {
  expect broken_rule("keeper", db => db.materials.put("clay", Material { ..ash, name: "Clay" }))
    == "a material stays in the book, under its own id"
}

test "a recipe's materials are in the book" {
  gold = Ingredient { material_id: "gold", grams: 1 }
  gilded = Recipe { ..all_ash, ingredients: [all_ash.ingredients[0], gold] }
  expect broken_rule("lan", db => db.recipes.put("honey", Private("lan", gilded)))
    == "a recipe's materials are in the book"
}
