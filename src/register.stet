// The register, which is all that neighbors see of each other's glazes.
import server/backend { User }
import ../share/standing { Standing }
import ./access
import ./state { State }
import ./truth

pub data BucketListing { key number: Int, standing: Standing }

// `id` is none unless the user may open the glaze. `buckets` leaves out the empty ones.
pub data Listing {
  key name: Text,
  standing: Standing,
  is_mine: Bool,
  id: Text?,
  buckets: List<BucketListing> = [],
}

export query list(user: User, db: State) -> List<Listing> {
  // Each glaze is listed once, with its own name and its own standing.
  claim succeeds and result.size == db.glazes.entries().size
  claim if succeeds and db.is_valid() {
    every i, (id, glaze) in db.glazes.entries() {
      result[i].name == glaze.name and truth.standing_today(db, id) == result[i].standing
    }
  }

  claim if succeeds {
    every i, (id, _) in db.glazes.entries() { are_in_use(result[i].buckets, db, id) }
  }

  db.glazes.all().to_list().map(((id, glaze)) => Listing {
    name: glaze.name,
    standing: access.public_standing(db, id),
    is_mine: access.is_own(user, glaze.potter_id),
    id: if access.may_read(user, glaze.potter_id) { id } else { none },
    buckets: buckets_in_use(db, id),
  })
}

fn buckets_in_use(db: State, glaze_id: Str) -> List<BucketListing> {
  claim are_in_use(result, db, glaze_id)

  db.buckets
    .all_with_key(it => it.in_use, glaze_id)
    .keys()
    .map(number => BucketListing { number, standing: access.public_bucket_standing(db, number) })
}

// These are just the glaze's buckets that aren't empty, lowest first, each with its own standing.
pub spec fn are_in_use(listed: [BucketListing], db: State, glaze_id: Str) -> Bool {
  is_right = every it in listed { truth.bucket_standing_today(db, it.number) == it.standing }
  is_complete = every number: Int {
    is_due = db.buckets.row(number) is some(row) and row.glaze_id == glaze_id and not row.is_empty
    is_due == any it in listed { it.number == number }
  }

  is_right and is_complete and listed.strictly_sorted((a, b) => a.number < b.number)
}
