// The search over a table of glazes, on a material's page and under Firings.
import test_tabs { BrowserTab, css }
import text_search
import server/scenarios { wait }
import ./main { play }
import ./village { Village }

with scenarios, test_tabs

const others: List<Text> = [
  "Amber", "Bone", "Coal", "Dew", "Fog", "Gold", "Honey", "Ink", "Milk", "Pine",
]

// Lan has eleven glazes. Jade needs a retest, and the others are untested. Returns their ids, with
// Jade's last.
fn eleven_glazes() -> (Village, List<Text>) {
  here = Village.three_components()
  var ids = others.map(name => here.add_glaze(name))
  ids.push(here.approved_glaze("Jade"))
  here.deliver_ash(46)
  (here, ids)
}

const search_box = css(".search input")

fn listed(tab: BrowserTab) -> List<Text> { tab.texts(css("td .row-link")) }

fn search(tab: BrowserTab, words: Str) -> List<Text> {
  tab.type(search_box, words)
  wait(1s)
  listed(tab)
}

test "a search for a standing goes by the words on the screen" {
  play(() => {
    (here, _) = eleven_glazes()
    tab = here.keeper.open_tab(each("/materials/{here.ash}", "/firings"))
    expect search(tab, "Needs retest") == ["Jade"]
    tab.click("Tiếng Việt")
    expect search(tab, "Cần thử lại") == ["Jade"]
    expect search(tab, "Chưa thử") == others
    expect search(tab, "Needs retest") == []
  })
}

// Each row's cells, as they read.
fn rows(tab: BrowserTab) -> List<List<Text>> {
  tab.texts(css("tr:has(.row-link) > td")).chunks(3).map(cells => cells.map(cell => cell))
}

test "any cell's words, in either language, find just the rows that show them" {
  set_time_limit(2m)
  play(() => {
    (here, ids) = eleven_glazes()
    here.fire(ids[0])
    here.fire(ids[1], has_passed: false)
    _ = here.neighbor("minh").add_glaze("Men đỏ")
    address = each("/materials/{here.ash}", "/firings")
    tabs = ["en", "vi"].map(it => here.keeper.open_tab("{address}?lang={it}", browser: it))
    cells = Set.of(tabs.flat_map(tab => rows(tab).flat_map(row => row)))
    for tab in tabs {
      shown = rows(tab)
      expect shown.size == 12
      for cell in cells {
        matching = shown.filter(row => {
          cell.words().list().all(word => text_search.contains(row.join(" "), word))
        })

        expect search(tab, cell) == matching.map(row => row[0])
      }
    }
  })
}

test "a search stays in view when the list shrinks under it" {
  play(() => {
    (here, ids) = eleven_glazes()
    (tab, milk) = (here.keeper.open_tab("/materials/{here.ash}"), ids[8])
    expect search(tab, "Jade") == ["Jade"]
    if each(true, false) { here.remix(milk, [(here.clay, 500)]) } else { here.delete(milk) }
    wait(15s)
    expect listed(tab) == ["Jade"] and tab.is_visible(search_box)
    expect tab.value(search_box) == "Jade"
    expect search(tab, "") == ["Jade"] + others.filter(name => name != "Milk")
    expect not tab.is_visible(search_box)
  })
}

// The list is long enough for a search box at 11, and for a second page at 26.
type Length = Int where 0 <= it <= 27

table Typed  | text: Str {
  nothing    | ""
  one_name   | "Glaze 07"
  some_names | "Glaze 1"
  no_name    | "Jade"
}

type Steps = List<(Typed, Length)> where 2 <= it.size <= 4

test "a glaze is left out only by a search or a page that's in view" (
  steps: Steps,
  is_firings: Bool,
) {
  set_time_limit(5m)
  play(() => {
    here = Village.three_components()
    var ids = List<Text>(), typed = ""
    tab = here.keeper.open_tab(if is_firings { "/firings" } else { "/materials/{here.ash}" })
    opening: [(Typed, Length)] = [(:nothing, 11)]
    for (next, length) in opening + steps {
      if tab.is_visible(search_box) {
        typed = next.text
        _ = search(tab, typed)
      }

      while ids.size > length { here.delete(ids.pop() else never) }
      while ids.size < length { ids.push(here.add_glaze("Glaze {ids.size.zero_pad(2)}")) }
      wait(15s)
      if listed(tab).size < length {
        is_searching = tab.is_visible(search_box) and not typed.is_empty()
        expect if is_searching {
          tab.value(search_box) == typed
        } else {
          tab.is_visible("Next page")
        }
      }
    }
  })
}
