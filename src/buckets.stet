// The buckets that a potter has mixed of a glaze.
import calls
import server/backend { Tx, User }
import server/private_rows { Private }
import ../share/bucket { Basis, Contents, basis_of, bucket_standing }
import ../share/mix { Grams, Mix }
import ../share/recipe { Recipe }
import ../share/standing { Standing }
import ../share/village_time { village_date }
import ./access { Entry }
import ./state { Bucket, State }
import ./truth

// A bucket as a list shows it. None of this is secret.
pub data Label { key number: Int, glaze_name: Text, standing: Standing, is_empty: Bool }

// This is none if there's no such bucket.
pub fn label_of(db: State, number: Int) -> Label? {
  claim (result is none) == (db.buckets.row(number) is none)
  claim if result is some(label) {
    label.number == number
      and db.buckets.row(number) is some(bucket)
      and label.is_empty == bucket.is_empty
      and db.glazes.row(bucket.glaze_id)?.name == label.glaze_name
      and truth.bucket_standing_today(db, number) == label.standing
  }

  bucket = try db.buckets.get(number)
  glaze = db.glazes.get(bucket.glaze_id) else panic("a bucket goes when its glaze does")
  standing = access.public_bucket_standing(db, number)
  Label { number, glaze_name: glaze.name, standing, is_empty: bucket.is_empty }
}

// What a bucket's potter and the keeper are shown of it.
pub data BucketSheet {
  key number: Int,
  contents: Contents,
  is_empty: Bool,
  standing: Standing,
  basis: Basis,
  loads: List<Int>,  // their numbers, lowest first
}

// Newest first, with the empty ones.
export query of_glaze(user: User, db: State, id: Text) -> List<BucketSheet> {
  claim if db.is_valid() { succeeds == truth.may_open(db, user, id) }
  claim if succeeds {
    every sheet in result { sheet.is_true(db) }
  }

  claim if succeeds {
    every number: Int {
      (db.buckets.row(number)?.glaze_id == id) == any sheet in result { sheet.number == number }
    }
  }

  entry = access.entry(db, user, id)
  db.buckets_of(id).reversed().map(number => BucketSheet(db, user, entry, number))
}

fn BucketSheet.new(db: State, user: User, entry: Entry, number: Int) -> BucketSheet {
  claim result.number == number
  claim if entry.is_saved_in(db) and db.buckets.row(number)?.glaze_id == entry.id {
    result.is_true(db)
  }

  bucket = db.buckets.get(number) else panic("the number is a saved bucket's")
  (contents, grounds) = (access.contents_of(user, bucket), db.grounds(entry.verdicts))
  BucketSheet {
    number,
    contents,
    is_empty: bucket.is_empty,
    standing: bucket_standing(contents.mix, grounds),
    basis: basis_of(contents.mix, grounds),
    loads: db.loads_of(number),
  }
}

spec fn BucketSheet.is_true(self, db: State) -> Bool {
  bucket = db.buckets.row(@number) else return false
  state.open_unchecked(some(bucket.contents)) == @contents
    and @is_empty == bucket.is_empty
    and truth.bucket_standing_today(db, @number) == @standing
    and truth.are_loads_of(@loads, db, @number)
}

// One ingredient, as the potter's form showed it.
pub data Line { material_id: Text, grams: Grams, batch_number: Int }

// Returns the bucket's number.
export mutation record(
  user: User,
  edit db: State,
  edit tx: Tx,
  id: Text,
  lines: List<Line>,
) -> Int {
  entry = access.entry_to_change(db, user, id)
  contents = Contents { recorded_on: village_date(tx.now), mix: mix_from(db, entry.recipe, lines) }
  db.last_bucket_number += 1
  number = db.last_bucket_number
  db.buckets.insert(number, Bucket { glaze_id: id, contents: Private(user.id, contents) })
  number
}

// The weights come from the recipe, and the batches from the form. A recipe has no material twice,
// so if each of its ingredients is among as many lines, the form showed just those.
fn mix_from(db: State, recipe: Recipe, lines: [Line]) -> Mix {
  claim if succeeds {
    result.size == recipe.ingredients.size and every i, ingredient in recipe.ingredients {
      db.materials.row(ingredient.material_id) is some(stocked)
        and stocked.weigh_out_batch(result[i].batch_number, ingredient.grams) == result[i]
    }
  }

  if lines.size != recipe.ingredients.size { fail recipe_has_changed() }
  recipe.ingredients.map(ingredient => {
    line = lines.first_where(it => it.material_id == ingredient.material_id)
      else fail recipe_has_changed()
    if line.grams != ingredient.grams { fail recipe_has_changed() }
    stocked = db.materials.get(ingredient.material_id) else panic("a material is never removed")
    stocked.weigh_out_batch(line.batch_number, ingredient.grams)
      else fail calls.invalid("There's no such batch.")
  })
}

fn recipe_has_changed() -> calls.CallError {
  calls.invalid("The recipe has changed since this form was opened. Cancel, and start again.")
}

export mutation set_empty(user: User, edit db: State, number: Int, is_empty: Bool) {
  bucket = access.bucket_to_change(db, user, number)
  db.buckets.put(number, Bucket { ..bucket, is_empty })
}
