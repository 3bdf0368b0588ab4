test "a tile records its potter's recipe as it was mixed" {
  rule = "a tile records its potter's recipe as it was mixed"
  expect is_allowed("lan", db => hand_in(edit db, "honey", third_tile))
  expect broken_rule(each("minh", "keeper"), db => hand_in(edit db, "honey", third_tile)) == rule
  expect broken_rule("lan", db => hand_in(edit db, "jade", third_tile)) == rule

  heavier = Tile { ..third_tile, mix: [ash.weigh_out(101)] }
  expect broken_rule("lan", db => hand_in(edit db, "honey", heavier)) == rule
}

test "a potter's tile never gets a number that they've used" {
  rule = "a potter's tile never gets a number that they've used"
  for used in [first_tile, second_tile] {
    expect broken_rule("lan", db => hand_in(edit db, "honey", used)) == rule
  }

  // Each of these would let the next tile repeat a number.
  expect broken_rule("lan", db => db.tiles.put("honey", Private("lan", third_tile))) == rule
  expect broken_rule("lan", db => db.tile_numbers.put("lan", Private("lan", 1))) == rule
  expect broken_rule("lan", db => db.tile_numbers.remove("lan")) == rule

  // Nor is the count a neighbor's to keep.
  expect broken_rule("minh", db => db.tile_numbers.put("lan", Private("lan", 3))) == rule
  expect broken_rule("lan", db => db.tile_numbers.put("lan", Private("minh", 3))) == rule
}

test "a tile waits until there's a verdict, or its potter takes it back" {
  rule = "a tile waits until there's a verdict, or its potter takes it back"
  expect is_allowed("lan", db => db.tiles.remove("jade"))
  expect broken_rule(each("minh", "keeper"), db => db.tiles.remove("jade")) == rule
  expect broken_rule("keeper", db => judge_jade(edit db, [])) == rule
}
