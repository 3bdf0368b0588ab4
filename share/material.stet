// The village's materials, which everyone who is signed in may read.
import json { Json }
import ./components { Analysis }
import ./mix { Grams, Portion }
import ./words { Name, Note }

// One delivery of a material. `source` says where it came from.
pub data Batch { analysis: Analysis, source: Note, recorded_at: Moment }

// The batches are oldest first, and are numbered from 1.
pub data Material { key id: Text, name: Name, batches: List<Batch>, is_retired: Bool = false }
  where batches.size >= 1

// All of a material is meant for the page.
pub Material is Json

// The newest batch is the one that everybody mixes from.
pub fn Material.current(self) -> read Batch { @batches[@batches.size - 1] }

pub fn Material.weigh_out(self, grams: Grams) -> Portion {
  claim result.analysis == @batches[@batches.size - 1].analysis and result.grams == grams
  claim result.material_id == @id and result.batch_number == @batches.size

  Portion { material_id: @id, batch_number: @batches.size, analysis: @current().analysis, grams }
}

// The same from any batch. This is none if there's no batch of that number.
pub fn Material.weigh_out_batch(self, batch_number: Int, grams: Grams) -> Portion? {
  claim (result is not none) == (1 <= batch_number <= @batches.size)
  claim if result is some(portion) {
    portion == Portion {
      material_id: @id,
      batch_number,
      analysis: @batches[batch_number - 1].analysis,
      grams,
    }
  }

  if batch_number < 1 { return none }
  batch = try @batches.get(batch_number - 1)
  Portion { material_id: @id, batch_number, analysis: batch.analysis, grams }
}

// A page may hear of a recipe just before it hears of a new material in it.
pub fn material_name(stock: [Material], id: Str) -> Text {
  stock.first_where(it => it.id == id)?.name else "…"
}
