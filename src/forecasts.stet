// What a batch or a tolerance would do to the approvals, before it's saved. These are for keepers
// only, since trying made-up batches would give away what's in each recipe.
import server/backend { Staff, User }
import ../share/components { Analysis, Tolerance }
import ../share/mix { Mix, Portion }
import ../share/standing { standing_of }
import ./access
import ./glazes { Summary }
import ./state { State }

// allow(mass-assignment): Nothing is saved.
export query of_batch(
  staff: Staff,
  db: State,
  material_id: Text,
  analysis: Analysis,
) -> List<Summary> {
  changed_standings(staff, db, db.tolerance, portion => {
    if portion.material_id == material_id { Portion { ..portion, analysis } } else { portion }
  })
}

// allow(mass-assignment): Nothing is saved.
export query of_tolerance(staff: Staff, db: State, tolerance: Tolerance) -> List<Summary> {
  changed_standings(staff, db, tolerance, portion => portion)
}

// The glazes whose standing would change, each with the one that it would have.
fn changed_standings(
  staff: Staff,
  db: State,
  tolerance: Tolerance,
  imagined: fn(Portion) -> Portion,
) -> List<Summary> {
  access.readable_entries(db, User.of_staff(staff)).filter_map(entry => {
    summary = Summary(db, entry)
    mix: Mix = db.mix_of(entry.recipe).map(imagined)
    standing = standing_of(mix, entry.verdicts, tolerance)
    if standing != summary.standing { some(Summary { ..summary, standing }) } else { none }
  })
}
