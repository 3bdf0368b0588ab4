test "only a keeper can set someone else's name" {
  expect is_allowed(each("lan", "keeper"), db => db.names.put("lan", "Lan"))
  expect not is_allowed("minh", db => db.names.put("lan", "Lan"))
}

test "an invitation is put down to the keeper who sends it" {
  rule = "an invitation is put down to the keeper who sends it"
  expect is_allowed("keeper", db => db.inviters.put("minh", "keeper"))
  expect broken_rule(each("keeper", "lan"), db => db.inviters.put("minh", "lan")) == rule
}
