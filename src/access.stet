// Who may see and change a glaze. Nothing else can look inside a private row, apart from the rules,
// so every query and mutation gets its recipes from here.
import calls
import server/backend { User }
import server/private_rows { Private }
import ../share/bucket { Contents, bucket_standing }
import ../share/recipe { Recipe }
import ../share/standing { Standing, Tile, Verdict, standing_of }
import ../share/words { Name }
import ./roles { Role }
import ./state { Bucket, Glaze, State }
import ./truth

pub fn is_own(user: User, potter_id: Str) -> Bool { potter_id == user.id }

pub fn may_read(user: User, potter_id: Str) -> Bool {
  is_own(user, potter_id) or roles.is_keeper(user.role)
}

// Returns none unless the row is the user's, or they're a keeper.
pub fn open<T>(user: User, stored: Private<T>) -> read T? {
  from stored

  claim if result is not none { stored.owner == user.id or user.role >= Role.keeper.rank() }

  if not may_read(user, stored.owner) { return none }
  stored.read(private_rows.read_as(stored.owner))
}

// This and each bucket's standing are all that anybody may learn from a glaze's private rows.
pub fn public_standing(db: State, id: Str) -> Standing {
  claim if db.is_valid() { truth.standing_today(db, id) == result }

  recipe = state.open_unchecked(db.recipes.get(id)) else panic("a glaze is saved with its recipe")
  verdicts = state.open_unchecked(db.verdicts.get(id)) else []
  standing_of(db.mix_of(recipe), db.grounds(verdicts))
}

pub fn public_bucket_standing(db: State, number: Int) -> Standing {
  claim truth.bucket_standing_today(db, number) == result

  bucket = db.buckets.get(number) else panic("the number is a saved bucket's")
  contents = state.open_unchecked(some(bucket.contents)) else panic("a row opens for its owner")
  verdicts = state.open_unchecked(db.verdicts.get(bucket.glaze_id)) else []
  bucket_standing(contents.mix, db.grounds(verdicts))
}

// The user has to be that potter, or a keeper.
pub fn last_tile_number(db: State, user: User, potter_id: Str) -> Int {
  row = db.tile_numbers.get(potter_id) else return 0
  open(user, row) else panic("a potter's tile number is saved as theirs")
}

// All that the book has on one glaze.
pub data Entry {
  id: Text,
  name: Name,
  potter_id: Text,
  recipe: Recipe,
  tile: Tile?,
  verdicts: List<Verdict>,
}

pub spec fn Entry.is_saved_in(self, db: State) -> Bool {
  db.glazes.row(@id) == Glaze { name: @name, potter_id: @potter_id }
    and state.open_unchecked(db.recipes.row(@id)) == @recipe
    and state.open_unchecked(db.tiles.row(@id)) == @tile
    and truth.verdicts_on(db, @id) == @verdicts
}

fn find_entry(db: State, user: User, id: Str) -> Entry? {
  glaze = try db.glazes.get(id)
  (recipe, tile, verdicts) = (try db.recipes.get(id), db.tiles.get(id), db.verdicts.get(id))
  Entry {
    id,
    name: glaze.name,
    potter_id: glaze.potter_id,
    recipe: try open(user, recipe),
    tile: if tile is some(row) { some(try open(user, row)) } else { none },
    verdicts: if verdicts is some(row) { try open(user, row) } else { [] },
  }
}

pub fn entry(db: State, user: User, id: Str) -> Entry {
  if not db.glazes.has(id) {
    fail calls.not_found("That glaze isn't in the book any more.")
  }

  find_entry(db, user, id)
    else fail calls.forbidden("Only its potter and the keeper can open this glaze.")
}

pub fn entry_to_change(db: State, user: User, id: Str) -> Entry {
  found = entry(db, user, id)
  if not is_own(user, found.potter_id) { fail calls.forbidden("Only its potter can do that.") }
  found
}

// The user has to be the bucket's potter, or a keeper.
pub fn contents_of(user: User, bucket: Bucket) -> Contents {
  open(user, bucket.contents) else panic("a bucket is saved as its potter's")
}

// The user has to be the glaze's potter, or a keeper.
pub fn verdicts_of(db: State, user: User, glaze_id: Str) -> List<Verdict> {
  row = db.verdicts.get(glaze_id) else return []
  open(user, row) else panic("a glaze's rows are its potter's")
}

pub fn bucket_to_change(db: State, user: User, number: Int) -> Bucket {
  bucket = db.buckets.get(number) else fail calls.not_found("That bucket isn't in the book.")
  _ = entry_to_change(db, user, bucket.glaze_id)
  bucket
}

// The numbers of a potter's own buckets, or of all of them for a keeper, lowest first.
pub fn readable_buckets(db: State, user: User) -> List<Int> {
  claim result.strictly_sorted((a, b) => a < b)
  claim if db.buckets_are_their_potters() {
    every number: Int {
      result.has(number) == truth.may_open_bucket(db, user, number)
    }
  }

  db.buckets.all().keys().filter(number => {
    db.buckets.get(number) is some(bucket) and may_read(user, bucket.contents.owner)
  })
}

pub fn own_entries(db: State, user: User) -> List<Entry> {
  claim every found in result { found.is_saved_in(db) }
  claim if db.is_valid() {
    every id: Text {
      (db.glazes.row(id)?.potter_id == user.id) == any found in result { found.id == id }
    }
  }

  // proved/secrecy.stet can follow rows that are read in a `map`, but not in a `filter_map`.
  ids = db.glazes.all_with_key(it => it.potter, user.id).keys()
  ids.map(id => find_entry(db, user, id) else panic("a glaze's rows are its potter's"))
}

// A potter's own glazes, or all of them for a keeper.
pub fn readable_entries(db: State, user: User) -> List<Entry> {
  claim every found in result { found.is_saved_in(db) }
  claim if db.is_valid() {
    every id: Text {
      truth.may_open(db, user, id) == any found in result { found.id == id }
    }
  }

  if not roles.is_keeper(user.role) { return own_entries(db, user) }
  db.glazes.all().keys().filter_map(id => find_entry(db, user, id))
}
