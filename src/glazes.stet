// What a glaze's potter and the keeper are shown of it.
import server/backend { Staff, User }
import ../share/components { Tolerance }
import ../share/mix { Mix }
import ../share/standing { Standing, Tile, Verdict, standing_of }
import ./access { Entry }
import ./account
import ./recipes { Written }
import ./state { State }

// `mix` is the recipe as it would be mixed today.
pub data Sheet {
  key id: Text,
  potter: Text,
  is_mine: Bool,
  written: Written,
  mix: Mix,
  tolerance: Tolerance,
  standing: Standing,
  tile: Tile?,
  verdicts: List<Verdict>,
}

fn Sheet.new(db: State, user: User, entry: Entry) -> Sheet {
  mix = db.mix_of(entry.recipe)
  Sheet {
    id: entry.id,
    potter: account.name_of(db, entry.potter_id),
    is_mine: access.is_own(user, entry.potter_id),
    written: Written(entry),
    mix,
    tolerance: db.tolerance,
    standing: standing_of(mix, entry.verdicts, db.tolerance),
    tile: entry.tile,
    verdicts: entry.verdicts,
  }
}

export query one(user: User, db: State, id: Text) -> Sheet {
  Sheet(db, user, access.entry(db, user, id))
}

export query mine(user: User, db: State) -> List<Sheet> {
  access.own_entries(db, user).map(entry => Sheet(db, user, entry))
}

// The glazes that have a tile waiting for a verdict, oldest first.
export query waiting(staff: Staff, db: State) -> List<Sheet> {
  keeper = User.of_staff(staff)
  access.readable_entries(db, keeper)
    .filter(entry => entry.tile is not none)
    .sorted_by(entry => entry.tile?.handed_in_at else never)
    .map(entry => Sheet(db, keeper, entry))
}

pub data Summary { key id: Text, name: Text, potter: Text, standing: Standing }

pub fn Summary.new(db: State, entry: Entry) -> Summary {
  Summary {
    id: entry.id,
    name: entry.name,
    potter: account.name_of(db, entry.potter_id),
    standing: standing_of(db.mix_of(entry.recipe), entry.verdicts, db.tolerance),
  }
}

// The glazes that the user may open, or just those of them that have this material.
export query summaries(user: User, db: State, material_id: Text?) -> List<Summary> {
  var entries = access.readable_entries(db, user)
  if material_id is some(id) { entries.retain(entry => entry.recipe.uses(id)) }
  entries.map(entry => Summary(db, entry))
}
