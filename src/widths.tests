// What a potter weighs from has to show whole on any screen. These run in Chromium, for its layout.
import test_tabs { BrowserTab, css, open_blank_tab }
import server/scenarios
import ../share/components { Percentages }
import ./main { play }
import ./village { Village, add_material }

with scenarios, test_tabs

table Language | wanted: Str       | over: Str      | half: Str | scaled: Str {
  en           | "Grams to mix"    | "Over by 2.00" | "500 g"   | "12,500 g"
  vi           | "Số gam muốn pha" | "Vượt 2,00"    | "500 g"   | "12.500 g"
}

// There are `count` matches, and each is inside the screen and the box that's around its table.
fn shows_whole(tab: BrowserTab, width: Int, target: Str, count: Int) -> Bool {
  boxes = tab.bounding_boxes(target)
  boxes.size == count
    and boxes.all(box => box.x >= 0 and box.x + box.width <= F64(width))
    and not tab.overflows_horizontally(css("html, .data-table"))
}

test "a recipe's weights and its makeup's result show whole" {
  set_time_limit(5m)
  play(() => {
    (here, language) = (Village.three_components(), each(Language.en, :vi))
    jade = here.approved_glaze("Jade")
    here.deliver_ash(46)
    tab = here.potter.open_tab("/glazes/{jade}?lang={language.name}")
    for width in [360, 390, 412, 640, 820, 900, 1024, 1200] {
      tab.resize(width, 800)
      tab.type(language.wanted, "")
      expect shows_whole(tab, width, css(".reading", text: language.over), 1)
      expect shows_whole(tab, width, css("td", text: language.half), 2)
      tab.type(language.wanted, "25000")
      expect shows_whole(tab, width, css("td", text: language.scaled), 2)
    }
  })
}

// Every 20 px, and on both sides of the widths at which the layout changes.
fn widths() -> List<Int> {
  List.filled_by(48, i => 360 + 20 * i) + [641, 768, 769, 1920]
}

// Nothing has to be scrolled to sideways, and no cell or field is cut off.
fn expect_whole_at_any_width(tab: BrowserTab) {
  // A header's sort button is meant to reach a little past its cell.
  cells = "td, th button, th:not(:has(button))"
  boxes = css("html, .data-table, {cells}, .portions, .changes, .ingredient input, dialog")
  var too_narrow = List<Int>()
  for width in widths() {
    tab.resize(width, 800)
    if tab.overflows_horizontally(boxes) { too_narrow.push(width) }
  }

  expect too_narrow == []
}

test "the longest names, weights and shifts show whole wherever a recipe does" {
  set_time_limit(10m)
  play(() => {
    (here, language) = (Village.three_components(), each(Language.en, :vi))
    one_word = add_material(here.keeper, "W".repeat(60), Percentages { magnesia: 100 })
    words = add_material(here.keeper, "Tro nghiêng ".repeat(5), Percentages { alkalis: 100 })
    jade = here.add_glaze("Jade")
    here.remix(jade, [(one_word, 0.1), (words, 100_000), (here.ash, 0.1)])
    here.fire(jade)
    here.remix(jade, [(one_word, 99_999.9), (words, 0.1), (here.ash, 0.1)])
    _ = here.record_bucket(jade)
    for _ in 2..=100 { here.deliver_ash(40) }

    // Lan's browser is signed in by its first tab. A touch screen gets larger controls.
    here.potter.open_tab("/").close()
    tab = open_blank_tab(browser: "lan")
    if each(false, true) { tab.add_touch_screen() }
    tab.visit("/glazes/{jade}?lang={language.name}")
    tab.click(css("summary"))
    expect tab.count(css(".over")) == 2
    for wanted in ["", "100000"] {
      tab.type(language.wanted, wanted)
      expect_whole_at_any_width(tab)
    }

    tab.click(css("section > header > button"))
    expect tab.count(css("dialog select")) == 3
    expect_whole_at_any_width(tab)
    tab.visit("/glazes/{jade}/edit?lang={language.name}")
    tab.type(css("#grams-0"), "100000.0")
    expect tab.count(css(".over")) == 2
    expect_whole_at_any_width(tab)
  })
}
