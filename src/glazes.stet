// What a glaze's potter and the keeper are shown of it.
import json { Json }
import server/backend { Staff, User }
import ../share/components { Tolerance }
import ../share/mix { BatchKey, Mix }
import ../share/standing { Standing, Tile, Verdict, standing_of }
import ./access { Entry }
import ./account
import ./recipes { Written }
import ./state { State }
import ./truth

// `mix` is the recipe as it would be mixed today. `marks` has every marked batch in the book.
pub data Sheet {
  key id: Text,
  potter: Text,
  is_mine: Bool,
  written: Written,
  mix: Mix,
  tolerance: Tolerance,
  marks: List<BatchKey>,
  standing: Standing,
  tile: Tile?,
  verdicts: List<Verdict>,
}

pub Sheet is Json { marks as "mistyped" }  // Open pages know it by this name.

fn Sheet.new(db: State, user: User, entry: Entry) -> Sheet {
  claim result.id == entry.id
  claim if db.is_valid() and entry.is_saved_in(db) { result.is_true(db) }

  mix = db.mix_of(entry.recipe)
  Sheet {
    id: entry.id,
    potter: account.name_of(db, entry.potter_id),
    is_mine: access.is_own(user, entry.potter_id),
    written: Written(entry),
    mix,
    tolerance: db.tolerance,
    marks: db.marks,
    standing: standing_of(mix, db.grounds(entry.verdicts)),
    tile: entry.tile,
    verdicts: entry.verdicts,
  }
}

// All that's on the sheet is from the rows of the glaze that it names, and from today's tolerance
// and marks.
spec fn Sheet.is_true(self, db: State) -> Bool {
  glaze = db.glazes.row(@id) else return false
  recipe = state.open_unchecked(db.recipes.row(@id)) else return false
  @written == Written { name: glaze.name, ingredients: recipe.ingredients, notes: recipe.notes }
    and db.names.row(glaze.potter_id) == @potter
    and @mix == truth.mixed_today(db, recipe)
    and @tolerance == db.tolerance
    and @marks == db.marks
    and truth.standing_today(db, @id) == @standing
    and @tile == state.open_unchecked(db.tiles.row(@id))
    and @verdicts == truth.verdicts_on(db, @id)
}

export query one(user: User, db: State, id: Text) -> Sheet {
  claim if db.is_valid() { succeeds == truth.may_open(db, user, id) }
  claim if succeeds and db.is_valid() { result.id == id and result.is_true(db) }

  Sheet(db, user, access.entry(db, user, id))
}

export query mine(user: User, db: State) -> List<Sheet> {
  claim succeeds
    and if db.is_valid() {
      every sheet in result { sheet.is_true(db) }
    }

  claim if succeeds and db.is_valid() {
    every id: Text {
      (db.glazes.row(id)?.potter_id == user.id) == any sheet in result { sheet.id == id }
    }
  }

  access.own_entries(db, user).map(entry => Sheet(db, user, entry))
}

// The glazes that have a tile waiting for a verdict, oldest first.
export query waiting(staff: Staff, db: State) -> List<Sheet> {
  claim succeeds
    and if db.is_valid() {
      every sheet in result { sheet.is_true(db) }
    }

  claim if succeeds and db.is_valid() {
    every id: Text {
      is_due = truth.may_open(db, User.of_staff(staff), id) and db.tiles.row(id) is not none
      is_due == any sheet in result { sheet.id == id }
    }
  }

  keeper = User.of_staff(staff)
  access.readable_entries(db, keeper)
    .filter(entry => entry.tile is not none)
    .sorted_by(entry => entry.tile?.handed_in_at else never)
    .map(entry => Sheet(db, keeper, entry))
}

pub data Summary { key id: Text, name: Text, potter: Text, standing: Standing }

pub fn Summary.new(db: State, entry: Entry) -> Summary {
  Summary {
    id: entry.id,
    name: entry.name,
    potter: account.name_of(db, entry.potter_id),
    standing: standing_of(db.mix_of(entry.recipe), db.grounds(entry.verdicts)),
  }
}

spec fn Summary.is_true(self, db: State) -> Bool {
  db.glazes.row(@id)?.name == @name and truth.standing_today(db, @id) == @standing
}

// The glazes that the user may open, or just those of them that have this material.
export query summaries(user: User, db: State, material_id: Text?) -> List<Summary> {
  claim succeeds
    and if db.is_valid() {
      every summary in result { summary.is_true(db) }
    }

  claim if succeeds and db.is_valid() and material_id is none {
    every id: Text {
      truth.may_open(db, user, id) == any summary in result { summary.id == id }
    }
  }

  access.readable_entries(db, user)
    .filter(entry => if material_id is some(id) { entry.recipe.uses(id) } else { true })
    .map(entry => Summary(db, entry))
}
