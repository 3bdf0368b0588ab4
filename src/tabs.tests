// Helpers for working the page in a scene.
import test_tabs { BrowserTab, css }

// Reads back the table that has this label, as one text for each row.
pub fn rows_of(tab: BrowserTab, label: Str) -> List<Text> {
  rows = "table[aria-label='{label}'] tbody tr"
  cells = tab.texts(css("{rows} > *"))
  cells.chunks(cells.size / tab.count(css(rows))).map(row => row.join(" | "))
}

pub fn add_ingredient(tab: BrowserTab, name: Str, grams: Str) {
  tab.type("Add a material", name)
  tab.press("enter")
  expect tab.is_focused("Grams of {name}")
  tab.type("Grams of {name}", grams)
}
