// Proofs that a neighbor is told nothing of a glaze's private rows but its standing and its
// buckets'. Each asks the server something, swaps those rows for any others, and asks again.
import calls { CallError, Edit, Seen }
import error
import server/backend { Tx, User }
import server/private_rows { Private }
import ../../share/bucket { Contents }
import ../../share/mix { Mix }
import ../../share/recipe { Recipe }
import ../../share/standing { Tile, Verdict }
import ../access
import ../batches { MixedBucket, Trail }
import ../buckets { Line }
import ../firings
import ../glazes
import ../loads
import ../recipes { Written }
import ../register { BucketListing, are_in_use }
import ../roles { Role }
import ../state { Bucket, State }
import ../truth

// Other private rows for a glaze. It may gain or lose a waiting tile, or its verdicts. If the
// bucket is one of its own, that gets other contents.
pub data Swap {
  glaze_id: Text,
  recipe: Recipe,
  tile: Tile?,
  verdicts: List<Verdict>?,
  bucket_number: Int,
  contents: Contents,
}

fn Swap.apply(self, edit db: State) {
  glaze = db.glazes.get(@glaze_id) else return
  db.recipes.put(@glaze_id, Private(glaze.potter_id, @recipe))
  if @tile is some(tile) {
    db.tiles.put(@glaze_id, Private(glaze.potter_id, tile))
  } else {
    db.tiles.remove(@glaze_id)
  }

  if @verdicts is some(verdicts) {
    db.verdicts.put(@glaze_id, Private(glaze.potter_id, verdicts))
  } else {
    db.verdicts.remove(@glaze_id)
  }

  if db.buckets.get(@bucket_number) is some(bucket) and bucket.glaze_id == @glaze_id {
    db.buckets.put(@bucket_number, Bucket {
      ..bucket,
      contents: Private(glaze.potter_id, @contents),
    })
  }
}

// This doesn't ask access.stet, or a slip there would change the rule along with the code.
fn Swap.is_hidden_from(self, user: User, db: State) -> Bool {
  db.glazes.get(@glaze_id)?.potter_id != user.id and user.role < Role.keeper.rank()
}

// A refusal could give a recipe away too.
type Answer<T> = replied(T) | refused(CallError) | failed(error.Error)

fn answer<T>(ask: fn() -> T fails CallError | error.Error) -> Answer<T> {
  reply = ask() catch failure {
    return match failure {
      CallError(refusal) => :refused(refusal)
      error.Error(fault) => :failed(fault)
    }
  }

  :replied(reply)
}

pub fn register_shows_only_standing(edit db: State, user: User, swap: Swap) -> Bool fails nothing {
  claim if truth.buckets_stand_alike(db, old db) { result }

  if not db.glazes.has(swap.glaze_id) { return true }
  standing = access.public_standing(db, swap.glaze_id)
  before = register.list(user, db) catch _ { return false }
  spec was = db
  swap.apply(edit db)
  after = register.list(user, db) catch _ { return false }
  prove every i, (id, _) in db.glazes.entries() {
    if truth.buckets_stand_alike(db, was) { after[i].buckets == before[i].buckets }
  } by {
    if truth.buckets_stand_alike(db, was) {
      listed_alike(after[i].buckets, before[i].buckets, db, was, id)
    }
  }

  access.public_standing(db, swap.glaze_id) != standing or after == before
}

// A glaze's list of buckets is fixed by their standings, their glazes and which of them are empty.
proof fn listed_alike(a: [BucketListing], b: [BucketListing], db: State, other: State, id: Str) {
  require are_in_use(a, db, id)
    and are_in_use(b, other, id)
    and truth.buckets_stand_alike(db, other)
  require every number: Int {
    (row, other_row) = (db.buckets.row(number), other.buckets.row(number))
    row?.glaze_id == other_row?.glaze_id and row?.is_empty == other_row?.is_empty
  }

  claim a == b

  prove every it in a { b.has(it) }
  prove every it in b { a.has(it) }

  same_members_sorted(a, b, (x, y) => x.number < y.number)
}

pub fn opening_a_glaze_tells_nothing(
  edit db: State,
  user: User,
  swap: Swap,
  id: Text,
) -> ProofOnly<Bool> fails nothing {
  proved require db.is_valid() and swap.is_hidden_from(user, db)
  claim result

  before = (answer(() => glazes.one(user, db, id)), answer(() => recipes.to_edit(user, db, id)))
  swap.apply(edit db)
  after = (answer(() => glazes.one(user, db, id)), answer(() => recipes.to_edit(user, db, id)))
  proof_only(identical(before, after))
}

pub fn buckets_and_loads_tell_nothing(edit db: State, user: User, swap: Swap) -> ProofOnly<Bool>
    fails nothing {
  proved require db.is_valid() and swap.is_hidden_from(user, db)
  claim result

  before =
    (answer(() => buckets.of_glaze(user, db, swap.glaze_id)), answer(() => loads.list(user, db)))
  swap.apply(edit db)
  after =
    (answer(() => buckets.of_glaze(user, db, swap.glaze_id)), answer(() => loads.list(user, db)))
  proof_only(identical(before, after))
}

pub fn own_glazes_tell_nothing(edit db: State, user: User, swap: Swap) -> ProofOnly<Bool>
    fails nothing {
  proved require db.is_valid() and swap.is_hidden_from(user, db)
  claim result

  before = answer(() => glazes.mine(user, db))
  swap.apply(edit db)
  after = answer(() => glazes.mine(user, db))
  proof_only(identical(before, after))
}

pub fn summaries_tell_nothing(
  edit db: State,
  user: User,
  swap: Swap,
  material_id: Text?,
) -> ProofOnly<Bool> fails nothing {
  proved require db.is_valid() and swap.is_hidden_from(user, db)
  claim result

  before = answer(() => glazes.summaries(user, db, material_id))
  swap.apply(edit db)
  after = answer(() => glazes.summaries(user, db, material_id))
  proof_only(identical(before, after))
}

pub fn batches_tell_nothing(
  edit db: State,
  user: User,
  swap: Swap,
  material_id: Text,
) -> ProofOnly<Bool> fails nothing {
  proved require db.is_valid() and swap.is_hidden_from(user, db)
  claim result

  before = answer(() => batches.trails(user, db, material_id))
  spec was = db
  swap.apply(edit db)
  prove own_buckets_alike(db, was, user)
  after = answer(() => batches.trails(user, db, material_id))
  if before is :replied(first) and after is :replied(second) {
    prove every i in 0..first.size { identical(second[i], first[i]) } by {
      trails_alike(second[i], first[i], db, was, user, material_id)
    }
  }

  proof_only(identical(before, after))
}

// The two books have the same loads, and agree on each bucket that the user may open.
spec fn own_buckets_alike(db: State, other: State, user: User) -> Bool {
  every number: Int {
    identical(db.loads.row(number), other.loads.row(number))
      and truth.may_open_bucket(db, user, number) == truth.may_open_bucket(other, user, number)
      and if truth.may_open_bucket(db, user, number) and db.buckets.row(number) is some(bucket) {
        identical(db.buckets.row(number), other.buckets.row(number))
          and identical(db.glazes.row(bucket.glaze_id), other.glazes.row(bucket.glaze_id))
          and truth.bucket_standing_today(db, number) == truth.bucket_standing_today(other, number)
      }
  }
}

// A batch's list and its totals are fixed by the buckets that the user may open.
proof fn trails_alike(a: Trail, b: Trail, db: State, other: State, user: User, material_id: Str) {
  require a.is_true(db) and a.is_complete(db, user, material_id)
  require b.is_true(other) and b.is_complete(other, user, material_id)
  require a.batch_number == b.batch_number and own_buckets_alike(db, other, user)
  claim identical(a, b)

  prove every x in a.buckets {
    every y in b.buckets {
      if x.number == y.number { identical(x, y) }
    }
  } by {
    if x.number == y.number { buckets_alike(x, y, db, other, user) }
  }

  prove every x in a.buckets {
    any y in b.buckets { y.number == x.number }
  }

  prove every y in b.buckets {
    any x in a.buckets { y.number == x.number }
  }

  prove every it in a.buckets { b.buckets.has(it) }
  prove every it in b.buckets { a.buckets.has(it) }

  same_members_sorted(a.buckets, b.buckets, (x, y) => x.number < y.number)
  prove every it in a.loads { b.loads.has(it) }
  prove every it in b.loads { a.loads.has(it) }
  same_members_sorted(a.loads, b.loads, (x, y) => x < y)
}

proof fn buckets_alike(a: MixedBucket, b: MixedBucket, db: State, other: State, user: User) {
  require a.is_true(db) and b.is_true(other) and a.number == b.number
  require truth.may_open_bucket(db, user, a.number) and own_buckets_alike(db, other, user)
  claim identical(a, b)

  prove every it in a.loads { b.loads.has(it) }
  prove every it in b.loads { a.loads.has(it) }

  same_members_sorted(a.loads, b.loads, (x, y) => x < y)
}

// These mutations compare what they're sent with the private rows, so each could confirm a guess.
pub type Guess =
  | update(Edit<Written>)
  | delete(Seen<Written>)
  | hand_in(Seen<Mix>)
  | take_back(Seen<Tile>)
  | record_bucket(List<Line>)

fn Guess.send(self, user: User, edit db: State, edit tx: Tx, id: Text) {
  match self {
    :update(change) => { _ = recipes.update(user, edit db, id, change) }
    :delete(seen) => recipes.delete(user, edit db, id, seen)
    :hand_in(seen) => firings.hand_in(user, edit db, edit tx, id, seen)
    :take_back(seen) => firings.take_back(user, edit db, id, seen)
    :record_bucket(lines) => { _ = buckets.record(user, edit db, edit tx, id, lines) }
  }
}

pub fn a_guess_is_never_confirmed(
  edit db: State,
  edit tx: Tx,
  user: User,
  swap: Swap,
  guess: Guess,
) -> ProofOnly<Bool> fails nothing {
  proved require db.is_valid() and swap.is_hidden_from(user, db)
  claim result

  var swapped = copy db

  // allow(lost-edit): Only the answer matters.
  swap.apply(edit swapped)
  before = answer(() => guess.send(user, edit db, edit tx, swap.glaze_id))
  after = answer(() => guess.send(user, edit swapped, edit tx, swap.glaze_id))
  proof_only(identical(before, after))
}
