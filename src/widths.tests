// What a potter weighs from has to show whole on any screen. These run in Chromium, for its layout.
import test_tabs { BrowserTab, css }
import server/scenarios
import ./main { play }
import ./village { Village }

with scenarios, test_tabs

table Language | wanted: Str       | over: Str      | half: Str | scaled: Str {
  en           | "Grams to mix"    | "Over by 2.00" | "500 g"   | "12,500 g"
  vi           | "Số gam muốn pha" | "Vượt 2,00"    | "500 g"   | "12.500 g"
}

// There are `count` matches, and each is inside the screen and the box that's around its table.
fn shows_whole(tab: BrowserTab, width: Int, target: Str, count: Int) -> Bool {
  boxes = tab.bounding_boxes(target)
  boxes.size == count
    and boxes.all(box => box.x >= 0 and box.x + box.width <= F64(width))
    and not tab.overflows_horizontally(css("html, .data-table"))
}

test "a recipe's weights and its makeup's result show whole" {
  set_time_limit(5m)
  play(() => {
    (here, language) = (Village.plain(), each(Language.en, :vi))
    jade = here.approved_glaze("Jade", ash: 500, clay: 500)
    here.deliver_ash(46)
    tab = here.lan.open_tab("/glazes/{jade}?lang={language.name}")
    for width in [360, 390, 412, 640, 820, 900, 1024, 1200] {
      tab.resize(width, 800)
      tab.type(language.wanted, "")
      expect shows_whole(tab, width, css(".reading", text: language.over), 1)
      expect shows_whole(tab, width, css("td", text: language.half), 2)
      tab.type(language.wanted, "25000")
      expect shows_whole(tab, width, css("td", text: language.scaled), 2)
    }
  })
}
