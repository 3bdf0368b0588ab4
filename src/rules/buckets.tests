import ../../share/components { Percentages }
import ../../share/mix { Portion }

test "no bucket's number is reused" {
  rule = "no bucket's number is reused"
  expect is_allowed("lan", db => add_bucket(edit db, 4, bucket_of("jade")))
  expect broken_rule("lan", db => add_bucket(edit db, 2, bucket_of("jade"))) == rule

  // Each of these would let the next bucket repeat a number.
  expect broken_rule("lan", db => db.buckets.put(4, bucket_of("jade"))) == rule
  expect broken_rule("lan", db => { db.last_bucket_number = 2 }) == rule
}

test "only its potter can record a bucket or mark it empty" {
  (rule, other) = ("only its potter can record a bucket or mark it empty", each("minh", "keeper"))
  emptied = Bucket { ..bucket_of("jade"), is_empty: true }
  expect is_allowed("lan", db => db.buckets.put(1, emptied))
  expect broken_rule(other, db => db.buckets.put(1, emptied)) == rule
  expect broken_rule(other, db => add_bucket(edit db, 4, bucket_of("jade"))) == rule
}

test "a bucket records its recipe's weights, from batches in the book" {
  portion = each(
    ash.weigh_out(101),
    Portion { ..ash.weigh_out(100), material_id: "clay" },
    Portion { ..ash.weigh_out(100), batch_number: 2 },
    Portion { ..ash.weigh_out(100), analysis: Percentages { lime: 30 } },
  )

  expect broken_rule("lan", db => add_bucket(edit db, 4, bucket_of("jade", portion)))
    == "a bucket records its recipe's weights, from batches in the book"
}

test "what's in a bucket never changes" {
  rule = "what's in a bucket never changes"
  changed = each(bucket_of("honey"), bucket_of("jade", ash.weigh_out(101)))
  expect broken_rule("lan", db => db.buckets.put(1, changed)) == rule
  expect broken_rule("lan", db => db.buckets.remove(1)) == rule
}
