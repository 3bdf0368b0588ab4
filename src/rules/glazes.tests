test "only its potter can change a glaze" {
  rule = "only its potter can change a glaze"
  (other, edited) = (each("minh", "keeper"), Recipe { ..all_ash, notes: "Sieve twice." })
  expect is_allowed("lan", db => db.recipes.put("jade", Private("lan", edited)))
  expect broken_rule(other, db => db.recipes.put("jade", Private("lan", edited))) == rule
  expect broken_rule(other, db => db.recipes.put("jade", Private(other, edited))) == rule
  expect broken_rule(other, db => db.recipes.remove("jade")) == rule
  expect broken_rule(other, db => db.glazes.remove("jade")) == rule
}

test "a glaze never becomes someone else's" {
  (rule, user_id) = ("only its potter can change a glaze", each("lan", "minh", "keeper"))
  given_away = Glaze { name: "Jade", potter_id: "minh" }
  expect broken_rule(user_id, db => db.glazes.put("jade", given_away)) == rule
  expect broken_rule(user_id, db => db.recipes.put("jade", Private("minh", all_ash))) == rule
}

test "a deleted glaze leaves nothing in the book" {
  expect is_allowed("lan", db => delete_jade(edit db))
  expect broken_rule(each("minh", "keeper"), db => delete_jade(edit db))
    == "only its potter can change a glaze"
  for left in GlazeRow.all {
    expect broken_rule("lan", db => delete_jade(edit db, leaving: left))
      == "a deleted glaze leaves nothing in the book"
  }
}
