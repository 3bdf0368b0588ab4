test "only a keeper can give a verdict" {
  (rule, verdict) = ("only a keeper can give a verdict", each(second_pass, second_failure))
  expect is_allowed("keeper", db => judge_jade(edit db, [verdict]))
  expect broken_rule(each("lan", "minh"), db => judge_jade(edit db, [verdict])) == rule
  expect broken_rule("lan", db => set_verdicts(edit db, "jade", [first_pass, withdrawal])) == rule
}

test "a pass or a failure is for the tile that was handed in" {
  rule = "a pass or a failure is for the tile that was handed in"
  verdict = Verdict { ..first_pass, outcome: each(:passed, :failed) }
  expect broken_rule("keeper", db => judge_jade(edit db, [verdict])) == rule
  expect broken_rule("keeper", db => set_verdicts(edit db, "honey", [verdict])) == rule

  remixed = Verdict { ..verdict, tile: Tile { ..second_tile, mix: [ash.weigh_out(101)] } }
  expect broken_rule("keeper", db => judge_jade(edit db, [remixed])) == rule
}

test "a tile is judged only once" {
  (rule, verdict) = ("a tile is judged only once", each(second_pass, second_failure))
  expect broken_rule("keeper", db => set_verdicts(edit db, "jade", [first_pass, verdict])) == rule
  expect broken_rule("keeper", db => judge_jade(edit db, [verdict, second_pass])) == rule
}

test "a withdrawal is of the latest pass" {
  rule = "a withdrawal is of the latest pass"
  expect is_allowed("keeper", db => judge_jade(edit db, [withdrawal]))
  expect broken_rule("keeper", db => set_verdicts(edit db, "honey", [withdrawal])) == rule

  of_second = Verdict { ..withdrawal, tile: second_tile }
  expect broken_rule("keeper", db => set_verdicts(edit db, "jade", [first_pass, of_second])) == rule
  expect broken_rule("keeper", db => judge_jade(edit db, [second_failure, of_second])) == rule
}

test "a pass can be withdrawn after a failure, but not after a later pass or a withdrawal" {
  rule = "a withdrawal is of the latest pass"
  (since, broken) = each<(List<Verdict>, Text?)>(
    ([second_failure, second_failure], none),
    ([second_pass, second_failure], some(rule)),
    ([withdrawal, second_failure], some(rule)),
  )

  var before = sample_state()
  judge_jade(edit before, since)
  expect broken_rule("keeper", db => judge_jade(edit db, since + [withdrawal]), before) == broken
}

test "no tile from before a withdrawal is judged after it" {
  rule = "no tile from before a withdrawal is judged after it"
  expect broken_rule("keeper", db => set_verdicts(edit db, "jade", [first_pass, withdrawal]))
    == rule
  expect broken_rule("keeper", db => judge_jade(edit db, [withdrawal, second_pass])) == rule
}

test "a withdrawal uses up the number of a tile that an earlier release didn't count" {
  var before = sample_state()
  before.tile_numbers.remove("lan")
  expect not is_allowed("keeper", db => judge_jade(edit db, [withdrawal]), before)
  expect is_allowed("keeper", before: before, make_edit: db => {
    judge_jade(edit db, [withdrawal])
    db.tile_numbers.put("lan", Private("lan", second_tile.number))
  })
}

test "nobody rewrites a past verdict" {
  (rule, rewritten) = ("nobody rewrites a past verdict", Verdict { ..first_pass, outcome: :failed })
  expect broken_rule("keeper", db => set_verdicts(edit db, "jade", [rewritten])) == rule
  expect broken_rule(each("lan", "keeper"), db => db.verdicts.remove("jade")) == rule
}
