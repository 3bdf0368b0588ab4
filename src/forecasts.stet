// What a batch or a tolerance would do to the approvals, before it's saved. These are for keepers
// only, since trying made-up batches would give away what's in each recipe.
import server/backend { Staff, User }
import ../share/bucket { bucket_standing }
import ../share/components { Analysis, Tolerance }
import ../share/mix { Mix, Portion }
import ../share/standing { Grounds, standing_of }
import ./access { Entry }
import ./buckets { Label, label_of }
import ./glazes { Summary }
import ./state { State }
import ./truth

// allow(mass-assignment): Nothing is saved.
export query of_batch(
  staff: Staff,
  db: State,
  material_id: Text,
  analysis: Analysis,
) -> List<Summary> {
  claim succeeds
    and if db.is_valid() {
      is_forecast(result, staff, db, db.tolerance, portion => {
        if portion.material_id == material_id { Portion { ..portion, analysis } } else { portion }
      })
    }

  changed_standings(staff, db, db.tolerance, portion => {
    if portion.material_id == material_id { Portion { ..portion, analysis } } else { portion }
  })
}

// No batch changes a bucket's standing, but a tolerance can.
pub data Shifts { glazes: List<Summary>, buckets: List<Label> }

// allow(mass-assignment): Nothing is saved.
export query of_tolerance(staff: Staff, db: State, tolerance: Tolerance) -> Shifts {
  claim succeeds
    and if db.is_valid() {
      is_forecast(result.glazes, staff, db, tolerance, portion => portion)
    }

  claim if succeeds { is_bucket_forecast(result.buckets, db, tolerance) }

  Shifts {
    glazes: changed_standings(staff, db, tolerance, portion => portion),
    buckets: changed_buckets(staff, db, tolerance),
  }
}

// The buckets in use whose standing would change, lowest first, each with the one that it would
// have.
fn changed_buckets(staff: Staff, db: State, tolerance: Tolerance) -> List<Label> {
  claim is_bucket_forecast(result, db, tolerance)

  keeper = User.of_staff(staff)
  db.buckets.all().keys().filter_map(number => {
    bucket = try db.buckets.get(number)
    if bucket.is_empty { return none }
    label = try label_of(db, number)
    verdicts = access.verdicts_of(db, keeper, bucket.glaze_id)
    grounds = Grounds { ..db.grounds(verdicts), tolerance }
    standing = bucket_standing(access.contents_of(keeper, bucket).mix, grounds)
    if standing != label.standing { some(Label { ..label, standing }) } else { none }
  })
}

// The glazes whose standing would change, each with the one that it would have.
fn changed_standings(
  staff: Staff,
  db: State,
  tolerance: Tolerance,
  imagined: fn(Portion) -> Portion,
) -> List<Summary> {
  claim if db.is_valid() { is_forecast(result, staff, db, tolerance, imagined) }

  access.readable_entries(db, User.of_staff(staff))
    .filter_map(entry => changed_standing(db, entry, tolerance, imagined))
}

fn changed_standing(
  db: State,
  entry: Entry,
  tolerance: Tolerance,
  imagined: fn(Portion) -> Portion,
) -> Summary? {
  claim if db.is_valid() and entry.is_saved_in(db) {
    forecast = truth.standing_if(db, entry.id, tolerance, imagined)
    (result is none) == (forecast == truth.standing_today(db, entry.id))
      and if result is some(summary) { summary.id == entry.id and forecast == summary.standing }
  }

  summary = Summary(db, entry)
  mix: Mix = db.mix_of(entry.recipe).map(imagined)
  standing = standing_of(mix, Grounds { ..db.grounds(entry.verdicts), tolerance })
  if standing != summary.standing { some(Summary { ..summary, standing }) } else { none }
}

spec fn is_forecast(
  forecast: [Summary],
  staff: Staff,
  db: State,
  tolerance: Tolerance,
  imagined: fn(Portion) -> Portion,
) -> Bool {
  is_right = every summary in forecast {
    truth.standing_if(db, summary.id, tolerance, imagined) == summary.standing
  }

  is_complete = every id: Text {
    would_change = truth.standing_if(db, id, tolerance, imagined) != truth.standing_today(db, id)
    (would_change and truth.may_open(db, User.of_staff(staff), id))
      == any summary in forecast { summary.id == id }
  }

  is_right and is_complete
}

spec fn is_bucket_forecast(forecast: [Label], db: State, tolerance: Tolerance) -> Bool {
  is_right = every label in forecast {
    truth.bucket_standing_if(db, label.number, tolerance) == label.standing
  }

  is_complete = every number: Int {
    would_change =
      truth.bucket_standing_if(db, number, tolerance) != truth.bucket_standing_today(db, number)
    (would_change and db.buckets.row(number)?.is_empty == false)
      == any label in forecast { label.number == number }
  }

  is_right and is_complete
}
