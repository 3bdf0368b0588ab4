// Where each batch of a material went. A bucket under a batch gives away one of its ingredients, so
// the lists and their totals are made from just the buckets that the user may open.
import server/backend { User }
import ../share/standing { Standing }
import ./access
import ./buckets { label_of }
import ./loads { lowest_first }
import ./materials
import ./state { State }

pub data MixedBucket {
  key number: Int,
  glaze_id: Text,
  glaze_name: Text,
  standing: Standing,
  is_empty: Bool,
  loads: List<Int>,
}

fn MixedBucket.new(db: State, number: Int) -> MixedBucket {
  label = label_of(db, number) else panic("the number is a saved bucket's")
  MixedBucket {
    number,
    glaze_id: db.buckets.get(number)?.glaze_id else panic("it has a label"),
    glaze_name: label.glaze_name,
    standing: label.standing,
    is_empty: label.is_empty,
    loads: db.loads_of(number),
  }
}

// The buckets that were mixed from one batch, and the loads that they went into, lowest first.
pub data Trail {
  key batch_number: Int,
  buckets: List<MixedBucket>,
  not_empty: Int,
  loads: List<Int>,
}

fn Trail.new(db: State, batch_number: Int, numbers: [Int]) -> Trail {
  mixed = numbers.map(number => MixedBucket(db, number))
  Trail {
    batch_number,
    not_empty: mixed.count(it => not it.is_empty),
    loads: lowest_first(mixed.flat_map(it => it.loads)),
    buckets: mixed,
  }
}

// One for each batch, oldest first.
export query trails(user: User, db: State, material_id: Text) -> List<Trail> {
  batch_count = materials.find(db, material_id).batches.size
  recorded = access.readable_buckets(db, user)
    .map(number => (number, batches_in(db, user, number, material_id)))
  List.filled_by(batch_count, i => {
    Trail(db, i + 1, recorded.filter(it => it.1.has(i + 1)).map(it => it.0))
  })
}

// The numbers of this material's batches that the bucket recorded.
fn batches_in(db: State, user: User, number: Int, material_id: Str) -> List<Int> {
  bucket = db.buckets.get(number) else panic("the number is a saved bucket's")
  access.contents_of(user, bucket).mix
    .filter(portion => portion.material_id == material_id)
    .map(portion => portion.batch_number)
}
