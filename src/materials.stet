// The materials and their batches. Everyone may read them, and only a keeper records them.
import calls { Edit, Seen }
import server/backend { Staff, Tx, User }
import ../share/components { Analysis }
import ../share/material { Batch, Material }
import ../share/mix { BatchKey }
import ../share/words { Name, Note }
import ./names
import ./state { State }

pub data NewBatch { analysis: Analysis, source: Note = "" }
pub data Details { name: Name, is_retired: Bool }

fn NewBatch.recorded(self, now: Moment) -> Batch {
  Batch { analysis: @analysis, source: @source, recorded_at: now }
}

export query list(_: User, db: State) -> List<Material> { db.materials.all().values() }

export query one(_: User, db: State, id: Text) -> Material { find(db, id) }

// allow(mass-assignment): The keeper sets every percentage.
export mutation add(_: Staff, edit db: State, edit tx: Tx, name: Name, batch: NewBatch) -> Text {
  id = tx.new_id()
  names.check_for_material(db, name, id)
  db.materials.insert(id, Material { id, name, batches: [batch.recorded(tx.now)] })
  id
}

// `seen` is how many batches the keeper was shown, so that one which arrives late can't take the
// place of a newer one.
// allow(mass-assignment): The keeper sets every percentage.
export mutation add_batch(
  _: Staff,
  edit db: State,
  edit tx: Tx,
  id: Text,
  seen: Seen<Int>,
  batch: NewBatch,
) {
  var row = find(db, id)
  seen.check_unchanged(
    row.batches.size,
    message: "Another batch has just been recorded. Check that this one is newer.",
  )
  row.batches.push(batch.recorded(tx.now))
  db.materials.put(id, row)
}

export mutation update(_: Staff, edit db: State, id: Text, change: Edit<Details>) -> Details {
  saved = find(db, id)
  details = change.over(Details { name: saved.name, is_retired: saved.is_retired })
  names.check_for_material(db, details.name, id)
  db.materials.put(id, Material { ..saved, name: details.name, is_retired: details.is_retired })
  details
}

// The numbers of the material's marked batches, lowest first. This and `set_mistyped` have the
// page's word for a mark, since an export's name is its address.
export query mistyped(_: User, db: State, id: Text) -> List<Int> {
  db.marks.filter(key => key.material_id() == id).map(key => key.number()).sorted()
}

export mutation set_mistyped(
  _: Staff,
  edit db: State,
  id: Text,
  batch_number: Int,
  is_mistyped: Bool,
) {
  in_use = find(db, id).batches.size
  if not 1 <= batch_number <= in_use { fail calls.invalid("There's no such batch.") }
  if is_mistyped and batch_number == in_use {
    fail calls.invalid("This batch is in use. Record the right figures as a new batch first.")
  }

  key = BatchKey((id, batch_number))
  db.marks.retain(other => other != key)
  if is_mistyped { db.marks.push(key) }
}

pub fn find(db: State, id: Str) -> Material {
  db.materials.get(id) else fail calls.not_found("There's no such material.")
}
