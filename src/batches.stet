// Where each batch of a material went. A bucket under a batch gives away one of its ingredients, so
// the lists and their totals are made from just the buckets that the user may open.
import server/backend { User }
import ../share/standing { Standing }
import ./access
import ./buckets { label_of }
import ./materials
import ./ordering { lowest_first }
import ./state { State }
import ./truth

pub data MixedBucket {
  key number: Int,
  glaze_id: Text,
  glaze_name: Text,
  standing: Standing,
  is_empty: Bool,
  loads: List<Int>,
}

fn MixedBucket.new(db: State, number: Int) -> MixedBucket {
  claim result.number == number and result.is_true(db)

  label = label_of(db, number) else panic("the number is a saved bucket's")
  MixedBucket {
    number,
    glaze_id: db.buckets.get(number)?.glaze_id else panic("it has a label"),
    glaze_name: label.glaze_name,
    standing: label.standing,
    is_empty: label.is_empty,
    loads: db.loads_of(number),
  }
}

// BucketSheet.is_true says the same of the standing and the loads on a glaze's page.
pub spec fn MixedBucket.is_true(self, db: State) -> Bool {
  bucket = db.buckets.row(@number) else return false
  @glaze_id == bucket.glaze_id
    and db.glazes.row(bucket.glaze_id)?.name == @glaze_name
    and @is_empty == bucket.is_empty
    and truth.bucket_standing_today(db, @number) == @standing
    and truth.are_loads_of(@loads, db, @number)
}

// The buckets that were mixed from one batch, and the loads that they went into, lowest first.
pub data Trail {
  key batch_number: Int,
  buckets: List<MixedBucket>,
  not_empty: Int,
  loads: List<Int>,
}

fn Trail.new(db: State, batch_number: Int, numbers: [Int]) -> Trail {
  claim result.batch_number == batch_number and result.buckets.map(it => it.number) == numbers
  claim result.is_true(db)

  mixed = numbers.map(number => MixedBucket(db, number))
  Trail {
    batch_number,
    not_empty: mixed.count(it => not it.is_empty),
    loads: lowest_first(mixed.flat_map(it => it.loads)),
    buckets: mixed,
  }
}

// Each bucket is as the book has it, and the totals are of just these.
pub spec fn Trail.is_true(self, db: State) -> Bool {
  are_true = every it in @buckets { it.is_true(db) }
  has_their_loads = every load: Int {
    @loads.has(load) == any it in @buckets { it.loads.has(load) }
  }

  are_true
    and @not_empty == @buckets.count(it => not it.is_empty)
    and has_their_loads
    and @loads.strictly_sorted((a, b) => a < b)
}

// It has just the batch's buckets that the user may open, each once and lowest first.
pub spec fn Trail.is_complete(self, db: State, user: User, material_id: Str) -> Bool {
  has_just_those = every number: Int {
    is_due = truth.may_open_bucket(db, user, number)
      and truth.was_mixed_from(db, number, material_id, @batch_number)
    is_due == any it in @buckets { it.number == number }
  }

  has_just_those and @buckets.strictly_sorted((a, b) => a.number < b.number)
}

// One for each batch, oldest first.
export query trails(user: User, db: State, material_id: Text) -> List<Trail> {
  claim succeeds == (db.materials.row(material_id) is not none)
  claim if succeeds { db.materials.row(material_id)?.batches.size == result.size }
  claim if succeeds and db.buckets_are_their_potters() {
    every i, trail in result {
      trail.batch_number == i + 1 and trail.is_true(db) and trail.is_complete(db, user, material_id)
    }
  }

  batch_count = materials.find(db, material_id).batches.size
  recorded = access.readable_buckets(db, user)
    .map(number => (number, batches_in(db, user, number, material_id)))
  List.filled_by(batch_count, i => Trail(db, i + 1, mixed_from(recorded, i + 1)))
}

// `recorded` has each bucket's number, with the batches in it.
fn mixed_from(recorded: [(Int, List<Int>)], batch_number: Int) -> List<Int> {
  claim every number: Int {
    result.has(number) == any it in recorded { it.0 == number and it.1.has(batch_number) }
  }

  claim if recorded.strictly_sorted((a, b) => a.0 < b.0) { result.strictly_sorted((a, b) => a < b) }

  recorded.filter(it => it.1.has(batch_number)).map(it => it.0)
}

// The numbers of this material's batches that the bucket recorded.
fn batches_in(db: State, user: User, number: Int, material_id: Str) -> List<Int> {
  claim every batch_number: Int {
    result.has(batch_number) == truth.was_mixed_from(db, number, material_id, batch_number)
  }

  bucket = db.buckets.get(number) else panic("the number is a saved bucket's")
  access.contents_of(user, bucket).mix
    .filter(portion => portion.material_id == material_id)
    .map(portion => portion.batch_number)
}
