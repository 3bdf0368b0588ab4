// What the server saves. Rows are held in memory, and each change is synced to a log on disk before
// the reply is sent. rules.stet has the rules that every change has to follow.
part consistency
part rules
part rules/buckets
part rules/glazes
part rules/loads
part rules/materials
part rules/names
part rules/people
part rules/tiles
part rules/verdicts

import json { Json }
import time
import server/members
import server/private_rows { Private }
import server/saved_state
import server/store
import ../share/bucket { Contents, bucket_standing }
import ../share/components { Tolerance, usual_tolerance }
import ../share/material { Material }
import ../share/mix { BatchKey, Mix }
import ../share/recipe { Recipe }
import ../share/standing { Grounds, Tile, Verdict, pass_to_withdraw }
import ../share/words { Name, name_key }
import ./roles { Role }
import ./truth

// A rule keeps names apart. A unique index would stop the server from starting on a book where an
// earlier release let in two that now count as the same.
pub data MaterialIndexes { name: store.Index<Text> }

pub MaterialIndexes is store.Indexes<Text, Material> {
  fn add_keys(edit self, _id: Text, row: Material) { @name.add(name_key(row.name)) }
}

// The part of a glaze that isn't secret.
pub data Glaze { name: Name, potter_id: Text }
pub data GlazeIndexes { name: store.Index<Text>, potter: store.Index<Text> }

pub GlazeIndexes is store.Indexes<Text, Glaze> {
  fn add_keys(edit self, _id: Text, glaze: Glaze) {
    @name.add(name_key(glaze.name))
    @potter.add(glaze.potter_id)
  }
}

pub data PastNameIndexes { name: store.Index<Text> }

pub PastNameIndexes is store.Indexes<(Text, Text), ()> {
  fn add_keys(edit self, key: (Text, Text), _row: ()) { @name.add(name_key(key.1)) }
}

// The owner of `contents` is the glaze's potter.
pub data Bucket { glaze_id: Text, contents: Private<Contents>, is_empty: Bool = false }

// Both are by the glaze's id. Empty buckets pile up, so `in_use` leaves them out.
pub data BucketIndexes { glaze: store.Index<Text>, in_use: store.Index<Text> }

pub BucketIndexes is store.Indexes<Int, Bucket> {
  fn add_keys(edit self, _number: Int, bucket: Bucket) {
    @glaze.add(bucket.glaze_id)
    if not bucket.is_empty { @in_use.add(bucket.glaze_id) }
  }
}

// The names are as they were when the load was saved. The lines are in their buckets' order.
pub data LoadLine { key bucket: Int, glaze_name: Text }
pub data Load { key number: Int, date: time.Date, keeper: Text, lines: List<LoadLine> }

// All of a load is meant for the page.
pub Load is Json

pub data LoadIndexes { bucket: store.Index<Int> }

pub LoadIndexes is store.Indexes<Int, Load> {
  fn add_keys(edit self, _number: Int, load: Load) {
    claim every number: Int {
      @bucket.has(number)
        == ((old @bucket).has(number) or any line in load.lines { line.bucket == number })
    }

    for line in load.lines { @bucket.add(line.bucket) }
  }
}

pub type State {
  pub names: store.Table<Text, Name> = store.Table(),  // by user id
  pub materials: store.Table<Text, Material, store.InMemory, MaterialIndexes> = store.Table(),
  pub tolerance: Tolerance = usual_tolerance,

  // The batches that are marked as mistyped. There are few, and every standing reads them all.
  pub marks: List<BatchKey> = [],

  // By user id, the keeper who last sent their invitation. They may have accepted it since.
  pub inviters: store.Table<Text, Text> = store.Table(),

  // By user id, the highest number that a tile of theirs has had. It outlasts the tile and its
  // glaze.
  pub tile_numbers: store.Table<Text, Private<Int>> = store.Table(),

  // The names that glazes have given up since their first verdicts, by the glaze's id and the name.
  // These outlast the glaze.
  pub past_names: store.Table<(Text, Text), (), store.InMemory, PastNameIndexes> = store.Table(),

  // By number. The last number outlasts its bucket.
  pub buckets: store.Table<Int, Bucket, store.InMemory, BucketIndexes> = store.Table(),
  pub last_bucket_number: Int = 0,

  // By number. These outlast their buckets.
  pub loads: store.Table<Int, Load, store.InMemory, LoadIndexes> = store.Table(),

  // The rest are by the glaze's id. A private row's owner is the glaze's potter.
  pub glazes: store.Table<Text, Glaze, store.InMemory, GlazeIndexes> = store.Table(),
  pub recipes: store.Table<Text, Private<Recipe>> = store.Table(),
  pub tiles: store.Table<Text, Private<Tile>> = store.Table(),              // waiting for a verdict
  pub verdicts: store.Table<Text, Private<List<Verdict>>> = store.Table(),  // oldest first
}

pub State is store.Tables { marks as "mistyped" }

// Opens a private row, whoever's it is and whoever is asking. It's for the rules, the public
// standings and the claims, and a claim in main.stet keeps it to those. A route uses `access.open`.
pub fn open_unchecked<T: Copy + Owned>(row: Private<T>?) -> T? {
  stored = try row
  copy try stored.read(private_rows.read_as(stored.owner))
}

pub const database = saved_state.Database<State>.new()

// Users sign in with an email address that they've shown is theirs. Their session is in a cookie.
pub const store_options: saved_state.Options = saved_state.Options {
  members: members.Options {
    token_transport: :cookie,
    names: :confirmed_emails,
    top_role: Role.keeper.rank(),  // This lets a new keeper demote the one who has handed over.
  },
}

pub fn State.is_anothers_past_name(self, name: Str, glaze_id: Str) -> Bool {
  claim result == any key: (Text, Text) {
    @past_names.row(key) is not none and key.0 != glaze_id and name_key(key.1) == name_key(name)
  }

  @past_names.all_with_key(it => it.name, name_key(name)).keys().any(key => key.0 != glaze_id)
}

// Their numbers, lowest first.
pub fn State.buckets_of(self, glaze_id: Str) -> List<Int> {
  claim every number: Int {
    result.has(number) == (@buckets.row(number)?.glaze_id == glaze_id)
  }

  @buckets.all_with_key(it => it.glaze, glaze_id).keys()
}

// The numbers of the loads that this bucket went into, lowest first.
pub fn State.loads_of(self, bucket_number: Int) -> List<Int> {
  claim truth.are_loads_of(result, self, bucket_number)

  @loads.all_with_key(it => it.bucket, bucket_number).keys()
}

pub fn State.remove_buckets_of(edit self, glaze_id: Str) {
  claim every number: Int { @buckets.row(number)?.glaze_id != glaze_id }

  numbers = @buckets_of(glaze_id)
  for done, number in numbers {
    invariant every i in 0..done { @buckets.row(numbers[i]) is none }

    @buckets.remove(number)
  }
}

// The recipe as it would be mixed today, from the batches that are in use.
pub fn State.mix_of(self, recipe: Recipe) -> Mix {
  claim result.size == recipe.ingredients.size
  claim every i, ingredient in recipe.ingredients {
    result[i].grams == ingredient.grams
      and @materials.row(ingredient.material_id)?.batches.last()?.analysis == result[i].analysis
  }

  claim if @is_valid() { result == truth.mixed_today(self, recipe) }

  recipe.ingredients.map(ingredient => {
    stocked = @materials.get(ingredient.material_id) else panic("a material is never removed")
    stocked.weigh_out(ingredient.grams)
  })
}

// What a glaze that has these verdicts is judged by today.
pub fn State.grounds(self, verdicts: [Verdict]) -> Grounds {
  Grounds { verdicts, tolerance: @tolerance, marks: @marks }
}
