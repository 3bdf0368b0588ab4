// The materials and their batches. Everyone may read them, and only a keeper records them.
import calls
import unicode
import server/backend { Staff, Tx, User }
import ../share/components { Analysis }
import ../share/material { Batch, Material }
import ../share/words { Name, Note }
import ./state { State }

pub data NewBatch { analysis: Analysis, source: Note = "" }

fn NewBatch.recorded(self, now: Moment) -> Batch {
  Batch { analysis: @analysis, source: @source, recorded_at: now }
}

export query list(_: User, db: State) -> List<Material> { db.materials.all().values() }

export mutation add(_: Staff, edit db: State, edit tx: Tx, name: Name, batch: NewBatch) -> Text {
  id = tx.new_id()
  check_name_is_free(db, name, id)
  db.materials.insert(id, Material { id, name, batches: [batch.recorded(tx.now)] })
  id
}

fn check_name_is_free(db: State, name: Str, own_id: Str) {
  if db.materials.find(it => it.name, unicode.name_key(name)) is some((id, _)) and id != own_id {
    fail calls.invalid("There's already a material with that name.", field: "name")
  }
}
