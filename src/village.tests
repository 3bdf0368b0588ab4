// The village that most scenes start in. Its figures are round, so that a test's answers can be
// worked out by hand.
import calls { Seen }
import test_tabs { BrowserTab, css }
import server/scenarios { TestClient }
import ../share/components { Analysis, Percent, Percentages }
import ./account { joined, signed_in }
import ./materials { NewBatch }

pub const ash_analysis = Percentages {
  silica: 20,
  alumina: 5,
  lime: 40,
  magnesia: 4,
  alkalis: 10,
  iron: 1,
}

pub const clay_analysis = Percentages { silica: 60, alumina: 25, alkalis: 2, iron: 3 }

// `ash` and `clay` are the materials' ids.
pub data Village { keeper: TestClient, lan: TestClient, ash: Text, clay: Text }

pub fn Village.new() -> Village {
  keeper = signed_in("keeper")
  ash = add_material(keeper, "Ash", ash_analysis)
  clay = add_material(keeper, "Clay", clay_analysis)
  Village { keeper, lan: joined("lan"), ash, clay }
}

pub fn add_material(keeper: TestClient, name: Str, analysis: Analysis) -> Text {
  keeper.send(Server.materials.add(name, NewBatch { analysis }))
}

// Records a batch of ash that differs from the first only in its lime.
pub fn Village.deliver_ash(self, lime: Percent) {
  seen: Int = @keeper.send(Server.materials.one(@ash)).batches.size
  batch = NewBatch { analysis: Percentages { ..ash_analysis, lime } }
  @keeper.send(Server.materials.add_batch(@ash, Seen.of(seen), batch))
}

// Reads back the table that has this label, as one text for each row.
pub fn rows_of(tab: BrowserTab, label: Str) -> List<Text> {
  rows = "table[aria-label='{label}'] tbody tr"
  cells = tab.texts(css("{rows} > *"))
  cells.chunks(cells.size / tab.count(css(rows))).map(row => row.join(" | "))
}
