// The village that most scenes start in. Its figures are round, so that a test's answers can be
// worked out by hand.
import test_tabs { BrowserTab, css }
import server/scenarios { TestClient }
import ../share/components { Analysis, Percentages }
import ./account { joined, signed_in }
import ./materials { NewBatch }

pub const ash_analysis = Percentages {
  silica: 20,
  alumina: 5,
  lime: 40,
  magnesia: 4,
  alkalis: 10,
  iron: 1,
}

pub const clay_analysis = Percentages { silica: 60, alumina: 25, alkalis: 2, iron: 3 }

// `ash` and `clay` are the materials' ids.
pub data Village { keeper: TestClient, lan: TestClient, ash: Text, clay: Text }

pub fn Village.new() -> Village {
  keeper = signed_in("keeper")
  ash = add_material(keeper, "Ash", ash_analysis)
  clay = add_material(keeper, "Clay", clay_analysis)
  Village { keeper, lan: joined("lan"), ash, clay }
}

pub fn add_material(keeper: TestClient, name: Str, analysis: Analysis) -> Text {
  keeper.send(Server.materials.add(name, NewBatch { analysis }))
}

// Reads back the table that has this label, as one text for each row.
pub fn rows_of(tab: BrowserTab, label: Str) -> List<Text> {
  rows = "table[aria-label='{label}'] tbody tr"
  cells = tab.texts(css("{rows} > *"))
  cells.chunks(cells.size / tab.count(css(rows))).map(row => row.join(" | "))
}
