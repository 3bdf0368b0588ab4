test "only a keeper records a load, and nobody rewrites it" {
  rule = "only a keeper records a load, and nobody rewrites it"
  expect is_allowed("keeper", db => add_load(edit db, 2, [jade_line]))
  expect broken_rule("lan", db => add_load(edit db, 2, [jade_line])) == rule
  expect broken_rule("keeper", db => add_load(edit db, 1, [jade_line, jade_line])) == rule
  expect broken_rule(each("lan", "keeper"), db => db.loads.remove(1)) == rule
}

test "a load holds only approved buckets" {
  rule = "a load holds only approved buckets"
  expect broken_rule("keeper", db => add_load(edit db, 2, [])) == rule
  for (bucket, glaze_name) in [(1, "honey"), (2, "jade"), (3, "honey")] {
    lines: List<LoadLine> = [jade_line, LoadLine { bucket, glaze_name }]
    expect broken_rule("keeper", db => add_load(edit db, 2, lines)) == rule
  }
}
