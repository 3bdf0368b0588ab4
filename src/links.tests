// These tests find the screens by following links, so they also cover one that's added later.
import test_tabs { BrowserTab, css, open_tab }
import server/scenarios
import ./main { play }
import ./village { Village }

with scenarios, test_tabs

// `screens` is how many they can reach, in a village with two materials and one glaze.
table Reader | screens: Int {
  visitor    | 2
  potter     | 10
  keeper     | 16
}

fn first_screen(reader: Reader) -> BrowserTab {
  here = Village.six_components()
  _ = here.hand_in(here.approved_glaze("Celadon"))
  match reader {
    :visitor => open_tab("/")
    :potter => here.potter.open_tab("/")
    :keeper => here.keeper.open_tab("/")
  }
}

// Adds the path of the tab's screen to `seen`, and then follows each link to one that isn't there.
fn explore(tab: BrowserTab, edit seen: List<Text>) {
  max_depth 20

  expect tab.count(css("h1")) == 1 and tab.count(css(".refusal")) == 0
  seen.push(tab.address())
  loop {
    unseen = "a:not(.language)" + seen.map(path => ":not([href='{path}'])").join("")
    labels = tab.texts(css(unseen))

    // A screen's own links go before the menu's, so Celadon is seen before it's listed twice.
    label = labels.last() else break
    tab.click(css(unseen, text: label))
    expect not seen.has(tab.address())
    explore(tab, edit seen)
    tab.back()
  }
}

test "every link opens a screen that its reader may see" {
  set_time_limit(2m)
  play(() => {
    reader = each(Reader.visitor, :potter, :keeper)
    var seen = List<Text>()
    explore(first_screen(reader), edit seen)
    expect seen.size == reader.screens
  })
}

test "changing the language keeps the rest of the address" {
  set_time_limit(2m)
  play(() => {
    tab = first_screen(each(Reader.visitor, :keeper))
    var paths: List<Text> = ["/reset"]  // Only a mail links to this one.
    explore(tab, edit paths)
    for path in paths {
      tab.visit("{path}?search=men#a-code")
      for (label, language) in [("Tiếng Việt", "vi"), ("English", "en")] {
        tab.click(label)
        (before_code, code) = tab.address().cut('#')
        (new_path, query) = before_code.cut('?')
        expect new_path == path and code == "a-code"
        expect (query else "").split('&').list().sorted() == ["lang={language}", "search=men"]
      }
    }
  })
}
