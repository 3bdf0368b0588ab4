fn rename(edit db: State, id: Str, name: Name, saving: Str? = none) {
  db.glazes.put(id, Glaze { name, potter_id: "lan" })
  if saving is some(past) { db.past_names.put((id, past), ()) }
}

test "a glaze or a material isn't given another's name" {
  rule = "a glaze or a material isn't given another's name"
  twin = Glaze { name: "JADE", potter_id: "lan" }
  expect is_allowed("lan", db => db.glazes.put("jade", twin))
  expect broken_rule("lan", db => db.glazes.put(each("honey", "slip"), twin)) == rule
  expect broken_rule("keeper", db => db.materials.put("clay", Material { ..ash, id: "clay" }))
    == rule
}

test "two glazes that an earlier release let share a name can still be edited" {
  var before = sample_state()
  before.glazes.put("honey", Glaze { name: "jade\u{200b}", potter_id: "lan" })
  before.past_names.put(("jade", "JADE"), ())
  expect is_allowed("lan", db => rename(edit db, "honey", each("Jade", "Honey")), before)
}

test "a judged glaze's past names are its own for good" {
  rule = "a judged glaze's past names are its own for good"
  expect is_allowed("lan", db => rename(edit db, "honey", "Slip"))
  expect is_allowed("lan", db => rename(edit db, "jade", "Moss", saving: "jade"))
  expect broken_rule("lan", db => rename(edit db, "jade", "Slip")) == rule
  expect broken_rule("lan", db => {
    delete_jade(edit db)
    db.past_names.remove(("jade", "jade"))
  }) == rule

  expect broken_rule("lan", db => rename(edit db, each("honey", "slip"), "MOSS")) == rule
  expect broken_rule(each("lan", "keeper"), db => db.past_names.remove(("jade", "moss"))) == rule
}
